// The rules by which a player reads a printed page. Only claims use them. They look back from each
// note as a person would, where the code keeps track as it goes, so don't merge the two.
import ./key { Key }
import ./pitch { Alteration, Pitch, Position }
import ./score { Note, Notehead, Symbol }

// The latest key signature, or C major if there's been none.
pub spec fn key_in_force(page: [Symbol<Notehead>]) -> Key {
  last = page.last() else return key.c_major
  if last is :key(signature) { signature } else { key_in_force(page[..page.size - 1]) }
}

// The latest accidental at this position since the last barline, whatever keys have come since.
pub spec fn printed_in_bar(page: [Symbol<Notehead>], position: Position) -> Alteration? {
  last = page.last() else return none
  if last is :sign(:barline(_)) { return none }
  if last is :note(note) and note.pitch.position == position {
    if note.pitch.accidental is some(alteration) { return alteration }
  }

  printed_in_bar(page[..page.size - 1], position)
}

// The pitch that a tie is still holding. Barlines and keys don't end a tie.
pub spec fn tie_after(music: [Symbol<Pitch>]) -> Pitch? {
  last = music.last() else return none
  match last {
    :note(note) => if note.is_tied { note.pitch } else { none }
    :sign(:rest(_)) => none
    else => tie_after(music[..music.size - 1])
  }
}

// What a notehead means after this page: its own accidental, the tie's, the bar's or the key's.
pub spec fn pitch_after(page: [Symbol<Notehead>], tie: Pitch?, head: Notehead) -> Pitch {
  if head.accidental is some(alteration) { return Pitch { position: head.position, alteration } }
  if tie is some(held) and held.position == head.position { return held }

  alteration = printed_in_bar(page, head.position) else key_in_force(page).alteration(head.position)
  Pitch { position: head.position, alteration }
}

// The page with each notehead replaced by the pitch that's played.
pub spec fn played(page: [Symbol<Notehead>]) -> [Symbol<Pitch>] {
  claim result.size == page.size
  claim every at, symbol in result {
    match symbol {
      :note(note) => page[at] is :note(head)
        and head.pitch.position == note.pitch.position
        and head.rhythm == note.rhythm
        and head.is_tied == note.is_tied
        and if head.pitch.accidental is some(alteration) { alteration == note.pitch.alteration }
      :key(signature) => page[at] == :key(signature)
      :sign(sign) => page[at] == :sign(sign)
    }
  }

  last = page.last() else return []
  before = page[..page.size - 1]
  music = played(before)
  symbol: Symbol<Pitch> = match last {
    :note(note) => :note(Note {
      pitch: pitch_after(before, tie_after(music), note.pitch),
      rhythm: note.rhythm,
      is_tied: note.is_tied,
    })
    :key(signature) => :key(signature)
    :sign(sign) => :sign(sign)
  }

  music + [symbol]
}

// The bar's latest accidental at this position, unless a key has come since.
pub spec fn printed_since_key(page: [Symbol<Notehead>], position: Position) -> Alteration? {
  last = page.last() else return none
  if last is :key(_) | :sign(:barline(_)) { return none }
  if last is :note(note) and note.pitch.position == position {
    if note.pitch.accidental is some(alteration) { return alteration }
  }

  printed_since_key(page[..page.size - 1], position)
}

// What a notehead means to a player who takes a new key to cancel the bar's accidentals.
spec fn pitch_if_keys_cancel(page: [Symbol<Notehead>], tie: Pitch?, head: Notehead) -> Pitch {
  if head.accidental is some(alteration) { return Pitch { position: head.position, alteration } }
  if tie is some(held) and held.position == head.position { return held }

  alteration =
    printed_since_key(page, head.position) else key_in_force(page).alteration(head.position)
  Pitch { position: head.position, alteration }
}

// That player plays the same notes as one who keeps to the rules above.
pub spec fn reads_the_same_if_keys_cancel(page: [Symbol<Notehead>]) -> Bool {
  last = page.last() else return true
  before = page[..page.size - 1]
  if last is :note(note) {
    tie = tie_after(played(before))
    if pitch_if_keys_cancel(before, tie, note.pitch) != pitch_after(before, tie, note.pitch) {
      return false
    }
  }

  reads_the_same_if_keys_cancel(before)
}

// How the bar's latest note at this position sounded.
pub spec fn last_heard(music: [Symbol<Pitch>], position: Position) -> Alteration? {
  last = music.last() else return none
  if last is :sign(:barline(_)) { return none }
  if last is :note(note) and note.pitch.position == position { return note.pitch.alteration }

  last_heard(music[..music.size - 1], position)
}

// Whether a note that follows this page, whose pitches are `music`, must have an accidental. It
// must if either player would misread it without one, or if it differs from the last note at its
// position.
pub spec fn needs_accidental(
  page: [Symbol<Notehead>],
  music: [Symbol<Pitch>],
  note: Pitch,
) -> Bool {
  plain = Notehead { position: note.position, accidental: none }
  pitch_after(page, tie_after(music), plain) != note
    or pitch_if_keys_cancel(page, tie_after(music), plain) != note
    or (last_heard(music, note.position) is some(heard) and heard != note.alteration)
}

// The page has a note at `at`, which needs one.
pub spec fn needs_accidental_at(page: [Symbol<Notehead>], at: Int) -> Bool {
  if not (0 <= at < page.size) { return false }
  :note(note) = page[at] else return false

  before = page[..at]
  sound = pitch_after(before, tie_after(played(before)), note.pitch)
  needs_accidental(before, played(before), sound)
}

// Whatever the rules above say, a player who keeps each accidental until the barline plays no wrong
// note by doing so.
pub spec fn accidentals_last_the_bar(page: [Symbol<Notehead>]) -> Bool {
  last = page.last() else return true
  before = page[..page.size - 1]
  if last is :note(note) and printed_in_bar(page, note.pitch.position) is some(kept) {
    if pitch_after(before, tie_after(played(before)), note.pitch).alteration != kept {
      return false
    }
  }

  accidentals_last_the_bar(before)
}
