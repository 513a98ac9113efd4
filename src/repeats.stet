// What a player hears on going back to repeat a passage. It starts a bar, in the key that it had
// before, so all that can differ is the tie that leads to its first note.
import ./accidentals
import ./key { Key }
import ./pitch { Pitch }
import ./reading { played }
import ./replay
import ./score { Note, Notehead, Symbol }
import ./spelling
import ./ties { HeldTie }

// A move back from the end of a passage to its start.
pub data Jump {
  opening: Int,   // The index of the passage's first note or rest.
  key: Key,       // The key there.
  tie: HeldTie?,  // What the passage's last note is still holding.
}

// Each is under the index of its sign. A passage with no note or rest has none.
pub type Jumps = Map<Int, Jump>

// They're the jumps from the signs among the first `count` symbols.
pub spec fn are_found(jumps: Jumps, music: [Symbol<Pitch>], count: Int) -> Bool {
  every end: Int {
    match jumps.get(end) {
      some(back) => end < count
        and replay.goes_back_to(music, end) == back.opening
        and back.key == (spelling.latest_key(music[..back.opening]) else key.c_major)
        and back.tie?.pitch == reading.tie_after(music[..end])
        and if back.tie is some(held) { 0 <= held.at < end }
      none => end >= count or replay.goes_back_to(music, end) is none
    }
  }
}

pub fn find(music: [Symbol<Pitch>]) -> Jumps {
  claim are_found(result, music, music.size)

  // Most exercises have no repeats, and this is quicker than following their ties.
  if not music.any(symbol => symbol is :sign(:barline(barline)) and barline.ends_passage) {
    return Map()
  }

  var jumps = Map<Int, Jump>(), opening: (Int, Key)? = none
  var key_in_force = key.c_major, tie: HeldTie? = none
  for at, symbol in music {
    invariant are_found(jumps, music, at)
    invariant key_in_force == (spelling.latest_key(music[..at]) else key.c_major)
    invariant tie?.pitch == reading.tie_after(music[..at])
    invariant if tie is some(held) { 0 <= held.at < at }
    invariant match opening {
      some((first, signature)) => replay.opening(music[..at]) == first
        and signature == (spelling.latest_key(music[..first]) else key.c_major)
      none => replay.opening(music[..at]) is none
    }

    if opening is none and symbol is :note(_) | :sign(:rest(_)) { opening = (at, key_in_force) }

    match symbol {
      :note(note) => tie = ties.held_after(note, at)
      :key(signature) => key_in_force = signature
      :sign(:rest(_)) => tie = none
      :sign(:barline(barline)) => {
        if barline.ends_passage and opening is some((first, signature)) {
          jumps[at] = Jump { opening: first, key: signature, tie }
        }

        if barline.starts_passage { opening = none }
      }
      :sign(:time(_, _) | :text(_) | :line_end) => {}
    }
  }

  jumps
}

// What the player makes of this notehead, if the passage opens with it.
fn Jump.pitch_of(self, head: Notehead) -> Pitch {
  accidentals.pitch_at_bar_start(@key, @tie?.pitch, head)
}

// The passage's first note as it's played this time, or none if it opens with a rest.
fn Jump.reprise(self, page: [Symbol<Notehead>]) -> Note<Pitch>? {
  :note(note) = page[@opening] else return none
  note.with_pitch(@pitch_of(note.pitch))
}

spec fn reads_by_the_rules(page: [Symbol<Notehead>], jumps: Jumps, end: Int) -> Bool {
  if jumps.get(end) is some(back) {
    every head: Notehead {
      replay.pitch_from(page, end, back.opening, head) == back.pitch_of(head)
    }
  }
}

// Each jump reads a notehead by the same rules as any other place on the page.
proof fn read_by_the_rules(page: [Symbol<Notehead>], jumps: Jumps, end: Int) {
  require are_found(jumps, played(page), page.size)

  claim reads_by_the_rules(page, jumps, end)

  if jumps.has(end) { replay.opens_a_bar(page, end) }
}

// Finds the first note whose tie leads back to a different sound or to a rest.
pub fn find_broken_tie_back(page: [Symbol<Notehead>], jumps: Jumps) -> Int? {
  proved require are_found(jumps, played(page), page.size)

  claim (result is none) == replay.keeps_ties_back(page)
  claim if result is some(at) { 0 <= at < page.size }

  for end, back in jumps {
    invariant every done in 0..page.size {
      _rest.has(done) or not replay.breaks_tie_back(page, done)
    }

    proof read_by_the_rules(page, jumps, end)
    if back.tie is some(held) and back.reprise(page)?.pitch.semitone() != held.pitch.semitone() {
      return held.at
    }
  }

  none
}

// Finds the first note that has another pitch when its passage is repeated.
pub fn find_two_pitches(page: [Symbol<Notehead>], music: [Symbol<Pitch>], jumps: Jumps) -> Int? {
  proved require music == played(page) and are_found(jumps, music, music.size)

  claim match result {
    some(at) => 0 <= at < page.size and replay.has_two_pitches(page, at)
    none => every at in 0..page.size { not replay.has_two_pitches(page, at) }
  }

  for end, back in jumps {
    invariant every done in 0..page.size {
      every at in 0..page.size { _rest.has(done) or not replay.changes_pitch(page, done, at) }
    }

    proof read_by_the_rules(page, jumps, end)
    if back.reprise(page) is some(note) and music[back.opening] != :note(note) {
      return back.opening
    }
  }

  none
}

// After this jump, the passage's first note would come out wrong if it had no accidental.
fn Jump.misreads(self, music: [Symbol<Pitch>]) -> Bool {
  music.get(@opening) is some(:note(note))
    and @pitch_of(Notehead { position: note.pitch.position, accidental: none }) != note.pitch
}

// Writes the music down so that it's right each time through.
pub fn engrave(music: [Symbol<Pitch>]) -> List<Symbol<Notehead>> {
  claim played(result) == music
  claim every at in 0..result.size { not replay.has_two_pitches(result, at) }
  claim replay.has_just_the_needed_accidentals(result)
  claim reading.accidentals_last_the_bar(result)
  claim reading.reads_the_same_if_keys_cancel(result)

  // A note that a tie leads to needs no accidental the first time, but it may on coming back.
  jumps = find(music)
  var restated = Set<Int>()
  for _, back in jumps {
    invariant every at in restated {
      any done in 0..music.size {
        jumps.get(done) is some(jump) and jump.opening == at and jump.misreads(music)
      }
    }

    invariant every done, jump in jumps {
      if not _rest.has(done) and jump.misreads(music) { restated.has(jump.opening) }
    }

    if back.misreads(music) { restated.add(back.opening) }
  }

  page = accidentals.notate_straight_through(music, restated)
  prove every end in 0..page.size { reads_by_the_rules(page, jumps, end) } by {
    read_by_the_rules(page, jumps, end)
  }

  prove every end, jump in jumps {
    if music[jump.opening] is :note(note) { replay.reprise(page, end) == note }
  }

  prove every _, jump in jumps {
    if jump.misreads(music) { replay.needs_restating(page, jump.opening) }
  }

  prove every at in restated { replay.needs_restating(page, at) }
  prove every at in 0..page.size {
    if replay.needs_restating(page, at) { restated.has(at) }
  }

  page
}
