// What a player hears on going back to repeat a passage. It starts a bar, in the key that it had
// before, so all that can differ is the tie that leads to its first note.
import ./accidentals
import ./key { Key }
import ./pitch { Pitch }
import ./score { Note, Notehead, Symbol }

// A jump back from the end of a passage.
pub data Return {
  opening: Int,  // The index of the passage's first note or rest.
  key: Key,      // The key there.
  tie: Pitch?,   // What the passage's last note is still holding.
  tied_at: Int,  // That note's index, if there's a tie.
}

// Each is under the index of its sign. A passage with no note or rest has none.
pub type Returns = Map<Int, Return>

pub fn find(music: [Symbol<Pitch>]) -> Returns {
  var returns = Map<Int, Return>(), opening: (Int, Key)? = none
  var latest_key = key.c_major, tie: Pitch? = none, tied_at = 0
  for at, symbol in music {
    if opening is none and symbol is :note(_) | :sign(:rest(_)) { opening = (at, latest_key) }

    match symbol {
      :note(note) => {
        tie = if note.is_tied { note.pitch } else { none }
        tied_at = at
      }
      :key(signature) => latest_key = signature
      :sign(:rest(_)) => tie = none
      :sign(:barline(barline)) => {
        if barline.ends_passage and opening is some((first, signature)) {
          returns[at] = Return { opening: first, key: signature, tie, tied_at }
        }

        if barline.starts_passage { opening = none }
      }
      :sign(:time(_, _) | :text(_) | :line_end) => {}
    }
  }

  returns
}

// What the player makes of this notehead, if the passage opens with it.
fn Return.pitch_of(self, head: Notehead) -> Pitch {
  if head.accidental is none and @tie is some(held) and held.position == head.position {
    return held
  }

  alteration = head.accidental else @key.alteration(head.position)
  Pitch { position: head.position, alteration }
}

// The passage's first note as it's played this time, or none if it opens with a rest.
fn Return.reprise(self, page: [Symbol<Notehead>]) -> Note<Pitch>? {
  :note(note) = page[@opening] else return none
  note.with_pitch(@pitch_of(note.pitch))
}

// The page as it's first played, followed by the note that each repeat goes back to. So it has
// every pitch that's heard.
pub fn play(page: [Symbol<Notehead>]) -> List<Symbol<Pitch>> {
  var heard = accidentals.play(page)
  returns = find(heard)
  for end in 0..page.size {
    if returns.get(end) is some(back) and back.reprise(page) is some(note) {
      heard.push(:note(note))
    }
  }

  heard
}

// The notes that are tied on from `opening` only follow a change in its pitch while they're plain
// and on its line or space. Finds the tie that leads to the first that isn't.
fn find_fixed_tie(page: [Symbol<Notehead>], opening: Int) -> Int? {
  :note(first) = page[opening] else return none
  if not first.is_tied { return none }

  plain = Notehead { position: first.pitch.position, accidental: none }
  var tied_at = opening
  for at in opening + 1..page.size {
    if page[at] is :sign(:rest(_)) { return none }
    if page[at] is :note(note) {
      if note.pitch != plain { return tied_at }
      if not note.is_tied { return none }
      tied_at = at
    }
  }

  none
}

// Finds the first note that's tied to a different sound or to a rest when a passage is repeated.
pub fn find_broken_tie(page: [Symbol<Notehead>], music: [Symbol<Pitch>], returns: Returns) -> Int? {
  var broken = List<Int>(), changed = Set<Int>()
  for _, back in returns {
    reprise = back.reprise(page)
    if back.tie is some(held) and reprise?.pitch.semitone() != held.semitone() {
      broken.push(back.tied_at)
    }

    if reprise is some(note) and music[back.opening] != :note(note) { changed.add(back.opening) }
  }

  for opening in changed {
    if find_fixed_tie(page, opening) is some(at) { broken.push(at) }
  }

  broken.min()
}

// `at` is the index of a passage's first note. It has two pitches, and no notehead gives both.
pub data Unwritable { at: Int }

// Writes down `moved`, which is the page's music moved by that many semitones, so that it's right
// each time through.
pub fn engrave(
  page: [Symbol<Notehead>],
  returns: Returns,
  moved: [Symbol<Pitch>],
  semitones: Int,
) -> List<Symbol<Notehead>> {
  if returns.is_empty() { return accidentals.engrave(moved) }

  // A note that a tie leads to needs no accidental the first time, but it may on coming back.
  moved_returns = find(moved)
  var restated = Set<Int>()
  for end, back in moved_returns {
    was = returns[end].reprise(page) else continue
    :note(note) = moved[back.opening] else continue
    plain = Notehead { position: note.pitch.position, accidental: none }
    if back.pitch_of(plain).semitone() != was.pitch.semitone() + semitones {
      restated.add(back.opening)
    }
  }

  // An accidental gives a note the same pitch each time, which is wrong if it had two.
  engraved = accidentals.engrave(moved, restated)
  for end, back in moved_returns {
    was = returns[end].reprise(page) else continue
    now = back.reprise(engraved) else continue
    if now.pitch.semitone() != was.pitch.semitone() + semitones {
      fail Unwritable { at: back.opening }
    }
  }

  engraved
}
