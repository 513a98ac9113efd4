// What a player hears on going back to repeat a passage. It starts a bar, in the key that it had
// before, so all that can differ is the tie that leads to its first note.
import ./accidentals
import ./key { Key }
import ./pitch { Pitch }
import ./reading { played }
import ./replay
import ./score { Note, Notehead, Symbol }
import ./spelling
import ./transposition

// A move back from the end of a passage to its start.
pub data Jump {
  opening: Int,  // The index of the passage's first note or rest.
  key: Key,      // The key there.
  tie: Pitch?,   // What the passage's last note is still holding.
  tied_at: Int,  // That note's index, if there's a tie.
}

// Each is under the index of its sign. A passage with no note or rest has none.
pub type Jumps = Map<Int, Jump>

// They're the jumps from the signs among the first `count` symbols.
pub spec fn are_found(jumps: Jumps, music: [Symbol<Pitch>], count: Int) -> Bool {
  every end: Int {
    match jumps.get(end) {
      some(back) => end < count
        and replay.goes_back_to(music, end) == back.opening
        and back.key == (spelling.key_after(music[..back.opening]) else key.c_major)
        and back.tie == reading.tie_after(music[..end])
        and 0 <= back.tied_at < end
      none => end >= count or replay.goes_back_to(music, end) is none
    }
  }
}

pub fn find(music: [Symbol<Pitch>]) -> Jumps {
  claim are_found(result, music, music.size)

  // Most exercises have no repeats, and this is quicker than following their ties.
  if not music.any(symbol => symbol is :sign(:barline(barline)) and barline.ends_passage) {
    return Map()
  }

  var jumps = Map<Int, Jump>(), opening: (Int, Key)? = none
  var latest_key = key.c_major, tie: Pitch? = none, tied_at = 0
  for at, symbol in music {
    invariant are_found(jumps, music, at)
    invariant latest_key == (spelling.key_after(music[..at]) else key.c_major)
    invariant tie == reading.tie_after(music[..at])
    invariant 0 <= tied_at and (tied_at == 0 or tied_at < at)
    invariant match opening {
      some((first, signature)) => replay.opening(music[..at]) == first
        and signature == (spelling.key_after(music[..first]) else key.c_major)
      none => replay.opening(music[..at]) is none
    }

    if opening is none and symbol is :note(_) | :sign(:rest(_)) { opening = (at, latest_key) }

    match symbol {
      :note(note) => {
        tie = if note.is_tied { note.pitch } else { none }
        tied_at = at
      }
      :key(signature) => latest_key = signature
      :sign(:rest(_)) => tie = none
      :sign(:barline(barline)) => {
        if barline.ends_passage and opening is some((first, signature)) {
          jumps[at] = Jump { opening: first, key: signature, tie, tied_at }
        }

        if barline.starts_passage { opening = none }
      }
      :sign(:time(_, _) | :text(_) | :line_end) => {}
    }
  }

  jumps
}

// What the player makes of this notehead, if the passage opens with it.
fn Jump.pitch_of(self, head: Notehead) -> Pitch {
  if head.accidental is none and @tie is some(held) and held.position == head.position {
    return held
  }

  alteration = head.accidental else @key.alteration(head.position)
  Pitch { position: head.position, alteration }
}

// The passage's first note as it's played this time, or none if it opens with a rest.
fn Jump.reprise(self, page: [Symbol<Notehead>]) -> Note<Pitch>? {
  :note(note) = page[@opening] else return none
  note.with_pitch(@pitch_of(note.pitch))
}

spec fn reads_by_the_rules(page: [Symbol<Notehead>], jumps: Jumps, end: Int) -> Bool {
  if jumps.get(end) is some(back) {
    every head: Notehead {
      replay.pitch_from(page, end, back.opening, head) == back.pitch_of(head)
    }
  }
}

// Each jump reads a notehead by the same rules as any other place on the page.
proof fn read_by_the_rules(page: [Symbol<Notehead>], jumps: Jumps, end: Int) {
  require are_found(jumps, played(page), page.size)

  claim reads_by_the_rules(page, jumps, end)

  if jumps.has(end) { replay.opens_a_bar(page, end) }
}

// The page as it's first played, followed by the note that each repeat goes back to. So it has
// every pitch that's heard.
pub fn play(page: [Symbol<Notehead>]) -> List<Symbol<Pitch>> {
  claim result == replay.heard(page)
  claim reading.accidentals_last_the_bar(page)

  var heard = accidentals.play(page)
  jumps = find(heard)
  if jumps.is_empty() { return heard }

  for end in 0..page.size {
    invariant heard == played(page) + replay.reprises(page, end)

    proof read_by_the_rules(page, jumps, end)
    if jumps.get(end) is some(back) and back.reprise(page) is some(note) { heard.push(:note(note)) }
  }

  heard
}

// The notes that are tied on from `opening` only follow a change in its pitch while they're plain
// and on its line or space. Finds the tie that leads to the first that isn't.
fn find_fixed_tie(page: [Symbol<Notehead>], opening: Int) -> Int? {
  proved require 0 <= opening < page.size

  claim (result is not none) == replay.is_held_fast(page, opening)
  claim if result is some(at) { 0 <= at < page.size }

  :note(first) = page[opening] else return none
  if not first.is_tied { return none }

  plain = Notehead { position: first.pitch.position, accidental: none }
  var tied_at = opening
  for at in opening + 1..page.size {
    if page[at] is :sign(:rest(_)) { return none }
    if page[at] is :note(note) {
      if note.pitch != plain { return tied_at }
      if not note.is_tied { return none }
      tied_at = at
    }
  }

  none
}

// Finds the first note that's tied to a different sound or to a rest when a passage is repeated.
pub fn find_broken_tie(page: [Symbol<Notehead>], music: [Symbol<Pitch>], jumps: Jumps) -> Int? {
  proved require music == played(page) and are_found(jumps, music, music.size)

  claim (result is none) == replay.keeps_ties(page)
  claim if result is some(at) { 0 <= at < page.size }

  var broken = List<Int>(), changed = Set<Int>()
  for end, back in jumps {
    invariant every at in broken { 0 <= at < page.size }
    invariant broken.is_empty()
      == every done in 0..page.size { _rest.has(done) or not replay.breaks_tie_back(page, done) }
    invariant every at in changed { 0 <= at < page.size and replay.has_two_pitches(page, at) }
    invariant every done in 0..page.size {
      every at in 0..page.size {
        if not _rest.has(done) and replay.changes_pitch(page, done, at) { changed.has(at) }
      }
    }

    proof read_by_the_rules(page, jumps, end)
    reprise = back.reprise(page)
    if back.tie is some(held) and reprise?.pitch.semitone() != held.semitone() {
      broken.push(back.tied_at)
    }

    if reprise is some(note) and music[back.opening] != :note(note) { changed.add(back.opening) }
  }

  for opening in changed {
    invariant if not broken.is_empty() { not replay.keeps_ties(page) }
    invariant if broken.is_empty() {
      (every end in 0..page.size { not replay.breaks_tie_back(page, end) })
        and every at in changed { _rest.has(at) or not replay.is_held_fast(page, at) }
    }

    if find_fixed_tie(page, opening) is some(at) { broken.push(at) }
  }

  broken.min()
}

// `at` is the index of a passage's first note. It has two pitches, and no notehead gives both.
pub data Unwritable { at: Int }

// After this jump, the moved note would come out wrong if it had no accidental.
spec fn is_misread(
  page: [Symbol<Notehead>],
  moved: [Symbol<Pitch>],
  semitones: Int,
  jump: Jump,
  end: Int,
) -> Bool {
  replay.reprise(page, end) is some(was)
    and moved.get(jump.opening) is some(:note(note))
    and jump.pitch_of(Notehead { position: note.pitch.position, accidental: none }).semitone()
      != was.pitch.semitone() + semitones
}

// Writes down `moved`, which is the page's music moved by that many semitones, so that it's right
// each time through.
pub fn engrave(
  page: [Symbol<Notehead>],
  jumps: Jumps,
  moved: [Symbol<Pitch>],
  semitones: Int,
) -> List<Symbol<Notehead>> {
  proved require are_found(jumps, played(page), page.size)
  proved require transposition.is_moved(played(page), moved, semitones)

  claim if succeeds { played(result) == moved }
  claim if succeeds {
    transposition.is_moved(replay.heard(page), replay.heard(result), semitones)
  }

  claim if succeeds { replay.has_just_the_needed_accidentals(result) }
  claim if succeeds { reading.accidentals_last_the_bar(result) }
  claim if succeeds { reading.reads_the_same_if_keys_cancel(result) }
  claim if jumps.is_empty() { succeeds }
  claim if fails Unwritable { at } { 0 <= at < page.size and replay.has_two_pitches(page, at) }

  proof replay.same_openings(played(page), moved, semitones, page.size)
  if jumps.is_empty() {
    plain_page = accidentals.engrave(moved)
    proof replay.reprises_move(page, plain_page, semitones, page.size)
    return plain_page
  }

  // A note that a tie leads to needs no accidental the first time, but it may on coming back.
  moved_jumps = find(moved)
  var restated = Set<Int>()
  for end, back in moved_jumps {
    invariant every at in restated {
      any done in 0..page.size {
        moved_jumps.get(done) is some(jump)
          and jump.opening == at
          and is_misread(page, moved, semitones, jump, done)
      }
    }

    invariant every done, jump in moved_jumps {
      if not _rest.has(done) and is_misread(page, moved, semitones, jump, done) {
        restated.has(jump.opening)
      }
    }

    proof read_by_the_rules(page, jumps, end)
    was = jumps[end].reprise(page) else continue
    :note(note) = moved[back.opening] else continue
    plain = Notehead { position: note.pitch.position, accidental: none }
    if back.pitch_of(plain).semitone() != was.pitch.semitone() + semitones {
      restated.add(back.opening)
    }
  }

  // An accidental gives a note the same pitch each time, which is wrong if it had two.
  engraved = accidentals.engrave(moved, restated)
  prove every end in 0..page.size { reads_by_the_rules(page, jumps, end) } by {
    read_by_the_rules(page, jumps, end)
  }

  prove every end in 0..page.size { reads_by_the_rules(engraved, moved_jumps, end) } by {
    read_by_the_rules(engraved, moved_jumps, end)
  }

  for end, back in moved_jumps {
    invariant every done in 0..page.size {
      _rest.has(done) or replay.is_reprise_moved(page, engraved, semitones, done)
    }

    was = jumps[end].reprise(page) else continue
    now = back.reprise(engraved) else continue
    if now.pitch.semitone() != was.pitch.semitone() + semitones {
      prove engraved[back.opening] is :note(head) and head.pitch.accidental is not none
      prove moved[back.opening] == :note(now)
      prove replay.changes_pitch(page, end, back.opening)
      fail Unwritable { at: back.opening }
    }
  }

  proof replay.reprises_move(page, engraved, semitones, page.size)
  prove every end, jump in moved_jumps {
    if is_misread(page, moved, semitones, jump, end) {
      replay.needs_restating(engraved, jump.opening)
    }
  } by {
    prove replay.is_reprise_moved(page, engraved, semitones, end)
    prove reads_by_the_rules(engraved, moved_jumps, end)
  }

  prove every at in restated { replay.needs_restating(engraved, at) }
  prove every at in 0..page.size {
    if replay.needs_restating(engraved, at) and engraved[at] is :note(note) {
      note.pitch.accidental is not none
    }
  }

  engraved
}
