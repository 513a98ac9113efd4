// What it takes for a tie to make sense.
import ./pitch { Pitch }
import ./reading
import ./score { Note, Symbol }

// A tie that hasn't reached its next note yet. `at` is the index of the note that it starts on.
pub data HeldTie { at: Int, pitch: Pitch }

// The tie that's held after the note at `at`, if any.
pub fn held_after(note: Note<Pitch>, at: Int) -> HeldTie? {
  if note.is_tied { HeldTie { at, pitch: note.pitch } } else { none }
}

// Each note that a tie leads to sounds like the one that it came from.
pub spec fn keep_their_sound(music: [Symbol<Pitch>]) -> Bool {
  every at in 0..music.size {
    if music[at] is :note(note) and reading.tie_after(music[..at]) is some(held) {
      note.pitch.semitone() == held.semitone()
    }
  }
}

// It's spelled the same way too.
pub spec fn keep_their_spelling(music: [Symbol<Pitch>]) -> Bool {
  every at in 0..music.size {
    if music[at] is :note(note) and reading.tie_after(music[..at]) is some(held) {
      note.pitch == held
    }
  }
}

// There's no note or rest from `from` up to `to`.
spec fn takes_no_time(music: [Symbol<Pitch>], from: Int, to: Int) -> Bool {
  every at in 0..music.size {
    if from <= at < to { music[at] is not :note(_) | :sign(:rest(_)) }
  }
}

// The note at `at` is tied, but to a different sound, to a rest or to nothing. This looks forward
// from the tie, where the rules above and the code look back at it.
pub spec fn is_broken(music: [Symbol<Pitch>], at: Int) -> Bool {
  if not (0 <= at < music.size) { return false }

  music[at] is :note(note) and note.is_tied and not any next in at + 1..music.size {
    takes_no_time(music, at + 1, next)
      and music[next] is :note(other)
      and other.pitch.semitone() == note.pitch.semitone()
  }
}

pub spec fn none_is_broken(music: [Symbol<Pitch>]) -> Bool {
  every at in 0..music.size { not is_broken(music, at) }
}

pub spec fn is_first_broken(music: [Symbol<Pitch>], at: Int) -> Bool {
  is_broken(music, at) and every earlier in 0..at { not is_broken(music, earlier) }
}

// Finds the first note that's tied to a different sound, to a rest or to nothing.
pub fn find_broken(music: [Symbol<Pitch>]) -> Int? {
  claim match result {
    some(at) => is_first_broken(music, at)
    none => none_is_broken(music)
  }

  claim if result is none { keep_their_sound(music) }

  var tie: HeldTie? = none
  for at, symbol in music {
    invariant tie?.pitch == reading.tie_after(music[..at])
    invariant if tie is some(held) {
      0 <= held.at < at
        and takes_no_time(music, held.at + 1, at)
        and music[held.at] is :note(note)
        and note.is_tied
        and note.pitch == held.pitch
    }

    invariant every earlier in 0..at {
      if tie?.at != earlier { not is_broken(music, earlier) }
    }

    if symbol is :sign(:rest(_)) and tie is some(held) { return held.at }
    if symbol is :note(note) {
      if tie is some(held) and held.pitch.semitone() != note.pitch.semitone() { return held.at }
      tie = held_after(note, at)
    }
  }

  tie?.at
}
