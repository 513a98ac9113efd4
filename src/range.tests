import ./samples

fn octaves(words: Str, semitones: Int, lowest: Str, highest: Str) -> Int? {
  samples.range_of(lowest, highest).pick_octaves(samples.music(words), semitones)
}

test "music that fits stays where it is, even on both ends of the range" {
  expect octaves("C4 G4", 2, "C1", "C8") == 0
  expect octaves("G4 C4", 2, "D4", "A4") == 0
}

test "the nearest octave that fits is picked" {
  expect octaves("C4 G4", 0, "C#4", "C8") == 1
  expect octaves("C4 G4", 0, "C0", "F#3") == -2
}

test "music may be narrower than the range and still fit in no octave" {
  expect octaves("G4 D5", 0, "C4", "C5") is none
}

test "notes are compared by sound" { expect octaves("B#3 Dbb5", 0, "C4", "C5") == 0 }

test "rests fit any range" { expect octaves("r | r", 7, "C4", "C4") == 0 }
