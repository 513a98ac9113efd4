// The rules by which a player goes back to repeat a passage. Only claims use them, so don't merge
// them with the code. `end` is the index of the sign that they go back from.
import ./key
import ./pitch { Pitch, Position }
import ./reading { played }
import ./score { Note, Notehead, Symbol }
import ./spelling

// The index of the first note or rest since the latest sign that starts a passage, or else of all.
pub spec fn opening(music: [Symbol<Pitch>]) -> Int? {
  claim if result is some(at) {
    0 <= at < music.size and music[at] is :note(_) | :sign(:rest(_))
  }

  last = music.last() else return none
  if last is :sign(:barline(:repeat_start | :repeat_both)) { return none }
  if opening(music[..music.size - 1]) is some(earlier) { return earlier }
  if last is :note(_) | :sign(:rest(_)) { music.size - 1 } else { none }
}

// The index of the note or rest that the player goes back to, if they do.
pub spec fn goes_back_to(music: [Symbol<Pitch>], end: Int) -> Int? {
  if 0 <= end < music.size and music[end] is :sign(:barline(:repeat_end | :repeat_both)) {
    opening(music[..end])
  } else {
    none
  }
}

// What a notehead at `at` means to a player who comes there with the tie that they had at `end`.
pub spec fn pitch_from(page: [Symbol<Notehead>], end: Int, at: Int, head: Notehead) -> Pitch? {
  if not (0 <= at <= end <= page.size) { return none }
  reading.pitch_after(page[..at], reading.tie_after(played(page)[..end]), head)
}

// The note that the player goes back to, as they play it then.
pub spec fn reprise(page: [Symbol<Notehead>], end: Int) -> Note<Pitch>? {
  at = try goes_back_to(played(page), end)
  :note(note) = page[at] else return none
  sound = try pitch_from(page, end, at, note.pitch)
  Note { pitch: sound, rhythm: note.rhythm, is_tied: note.is_tied }
}

// The player goes back to the note at `at`, and plays another pitch than they did at first.
pub spec fn changes_pitch(page: [Symbol<Notehead>], end: Int, at: Int) -> Bool {
  goes_back_to(played(page), end) == at
    and reprise(page, end) is some(again)
    and played(page)[at] is :note(first)
    and again.pitch != first.pitch
}

pub spec fn has_two_pitches(page: [Symbol<Notehead>], at: Int) -> Bool {
  any end in 0..page.size { changes_pitch(page, end, at) }
}

// The tie that's held on coming to `at` again, by a player who went back from `end` to `first`.
spec fn tie_again(page: [Symbol<Notehead>], end: Int, first: Int, at: Int) -> Pitch? {
  if not (0 <= first <= at <= end <= page.size) { return none }
  if at == first { return reading.tie_after(played(page)[..end]) }

  earlier = tie_again(page, end, first, at - 1)
  match page[at - 1] {
    :note(note) if note.is_tied => reading.pitch_after(page[..at - 1], earlier, note.pitch)
    :note(_) | :sign(:rest(_)) => none
    else => earlier
  }
}

// If there's a note at `at`, that player gives it the pitch that it had the first time.
spec fn is_played_alike(page: [Symbol<Notehead>], end: Int, first: Int, at: Int) -> Bool {
  if page.get(at) is some(:note(head)) and played(page)[at] is :note(note) {
    reading.pitch_after(page[..at], tie_again(page, end, first, at), head.pitch) == note.pitch
  }
}

// Whatever the rules above say, a player who reads each passage again, all the way to its sign,
// plays every note as they did at first.
pub spec fn sounds_the_same_each_time(page: [Symbol<Notehead>]) -> Bool {
  every end in 0..page.size {
    if goes_back_to(played(page), end) is some(first) {
      every at in first..end { is_played_alike(page, end, first, at) }
    }
  }
}

// A tie leads back to a rest, or to a different sound.
pub spec fn breaks_tie_back(page: [Symbol<Notehead>], end: Int) -> Bool {
  goes_back_to(played(page), end) is not none
    and reading.tie_after(played(page)[..end]) is some(held)
    and not (reprise(page, end) is some(note) and note.pitch.semitone() == held.semitone())
}

// No tie that leads back is broken.
pub spec fn keeps_ties_back(page: [Symbol<Notehead>]) -> Bool {
  every end in 0..page.size { not breaks_tie_back(page, end) }
}

// A player who goes back to the note at `at` would misread it if it had no accidental.
pub spec fn needs_restating(page: [Symbol<Notehead>], at: Int) -> Bool {
  any end in 0..page.size {
    goes_back_to(played(page), end) == at
      and reprise(page, end) is some(note)
      and pitch_from(page, end, at, Notehead { position: note.pitch.position, accidental: none })
        != note.pitch
  }
}

// The page has an accidental wherever one is needed, at first or on going back, and nowhere else.
pub spec fn has_just_the_needed_accidentals(page: [Symbol<Notehead>]) -> Bool {
  every at in 0..page.size {
    if page[at] is :note(note) {
      (note.pitch.accidental is not none)
        == (reading.needs_accidental_at(page, at) or needs_restating(page, at))
    }
  }
}

// No accidental is in force at a passage's first note, so that goes by its key.
pub proof fn opens_a_bar(page: [Symbol<Notehead>], count: Int) {
  require 0 <= count <= page.size

  spec music = played(page)
  claim reading.key_in_force(page[..count])
    == (spelling.latest_key(music[..count]) else key.c_major)
  claim if opening(music[..count]) is none {
    every position: Position { reading.printed_in_bar(page[..count], position) is none }
  }

  claim if opening(music[..count]) is some(at) {
    reading.key_in_force(page[..at]) == (spelling.latest_key(music[..at]) else key.c_major)
      and every position: Position { reading.printed_in_bar(page[..at], position) is none }
  }

  if count > 0 { opens_a_bar(page, count - 1) }
}

// A note is first played by the tie that leads to it on the page.
proof fn first_time(page: [Symbol<Notehead>], at: Int) {
  require 0 <= at < page.size

  claim if page[at] is :note(head) and played(page)[at] is :note(note) {
    note.pitch == reading.pitch_after(page[..at], reading.tie_after(played(page)[..at]), head.pitch)
  }
}

// Once a passage's first note is as it was, so is each tie after it.
proof fn ties_follow(page: [Symbol<Notehead>], end: Int, first: Int, at: Int) {
  require goes_back_to(played(page), end) == first and first <= at < end
  require not changes_pitch(page, end, first)

  claim is_played_alike(page, end, first, at)
  claim tie_again(page, end, first, at + 1) == reading.tie_after(played(page)[..at + 1])

  if at > first { ties_follow(page, end, first, at - 1) }
  first_time(page, at)
}

// So no other note can change on a repeat unless a passage's first does.
pub proof fn first_notes_decide(page: [Symbol<Notehead>]) {
  spec none_changes = every at in 0..page.size { not has_two_pitches(page, at) }
  claim sounds_the_same_each_time(page) == none_changes

  prove every end in 0..page.size {
    every first in 0..end {
      every at in first..end {
        if goes_back_to(played(page), end) == first and not changes_pitch(page, end, first) {
          is_played_alike(page, end, first, at)
        }
      }
    }
  } by {
    ties_follow(page, end, first, at)
  }
}

// These rules add nothing for a page that has no sign to go back from.
pub proof fn add_nothing_without_repeats(page: [Symbol<Notehead>]) {
  require every symbol in page { symbol is not :sign(:barline(:repeat_end | :repeat_both)) }

  claim sounds_the_same_each_time(page) and keeps_ties_back(page)
  claim every at in 0..page.size {
    not has_two_pitches(page, at) and not needs_restating(page, at)
  }
}
