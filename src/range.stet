// Ranges of pitch, and the choice of an octave that fits one.
import ./pitch { Pitch }
import ./score { Symbol }

// Both ends are included, and notes are compared by sound.
pub data Range { lowest: Pitch, highest: Pitch }

pub spec fn Range.is_written(self) -> Bool {
  pitch.is_written(@lowest.position) and pitch.is_written(@highest.position)
}

// Every note would be in the range, if it were moved by that many semitones.
pub spec fn Range.holds(self, music: [Symbol<Pitch>], semitones: Int) -> Bool {
  every symbol in music {
    if symbol is :note(note) {
      @lowest.semitone() <= note.pitch.semitone() + semitones <= @highest.semitone()
    }
  }
}

spec fn has_note(music: [Symbol<Pitch>], sound: Pitch) -> Bool {
  any symbol in music { symbol is :note(note) and note.pitch == sound }
}

// The lowest and highest notes, or none if there are only rests.
pub fn span(music: [Symbol<Pitch>]) -> Range? {
  claim match result {
    some(ends) =>
      ends.holds(music, 0) and has_note(music, ends.lowest) and has_note(music, ends.highest)
    none => every symbol in music { symbol is not :note(_) }
  }

  notes = music.filter_map(symbol => if symbol is :note(note) { note.pitch } else { none })
  Range {
    lowest: try notes.min_by(note => note.semitone()),
    highest: try notes.max_by(note => note.semitone()),
  }
}

// The fewest octaves, up or down, to add to `semitones` so that the music is in range.
pub fn Range.pick_octaves(self, music: [Symbol<Pitch>], semitones: Int) -> Int? {
  claim if result is some(octaves) { @holds(music, semitones + 12 * octaves) }
  claim every other: Int {
    if @holds(music, semitones + 12 * other) {
      result is some(octaves) and octaves.abs() <= other.abs()
    }
  }

  ends = span(music) else return 0
  least = (@lowest.semitone() - ends.lowest.semitone() - semitones).ceil_div(12)
  most = (@highest.semitone() - ends.highest.semitone() - semitones).floor_div(12)
  if least > most { return none }

  if least > 0 { least } else { min(most, 0) }
}
