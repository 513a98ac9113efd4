// What it takes for a tie to make sense.
import ./pitch { Pitch }
import ./reading
import ./score { Symbol }

// Each note that a tie leads to sounds like the one that it came from.
pub spec fn keep_their_sound(music: [Symbol<Pitch>]) -> Bool {
  every at in 0..music.size {
    if music[at] is :note(note) and reading.tie_after(music[..at]) is some(held) {
      note.pitch.semitone() == held.semitone()
    }
  }
}

// It's spelled the same way too.
pub spec fn keep_their_spelling(music: [Symbol<Pitch>]) -> Bool {
  every at in 0..music.size {
    if music[at] is :note(note) and reading.tie_after(music[..at]) is some(held) {
      note.pitch == held
    }
  }
}

// Finds the first note that's tied to a different sound, to a rest or to nothing.
pub fn find_broken(music: [Symbol<Pitch>]) -> Int? {
  claim if result is none { keep_their_sound(music) }

  var tie: Pitch? = none, tied_at = 0
  for at, symbol in music {
    invariant tie == reading.tie_after(music[..at])

    if symbol is :sign(:rest(_)) and tie is not none { return tied_at }
    if symbol is :note(note) {
      if tie is some(held) and held.semitone() != note.pitch.semitone() { return tied_at }
      tie = if note.is_tied { note.pitch } else { none }
      tied_at = at
    }
  }

  if tie is none { none } else { tied_at }
}
