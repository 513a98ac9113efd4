const middle_c = Pitch { position: 28, alteration: 0 }

test "the white keys are a major scale, in every octave" {
  octave = each(-2..12)
  semitones = [0, 1, 2, 3, 4, 5, 6].map(step => natural_semitone(7 * octave + step) - 12 * octave)
  expect semitones == [0, 2, 4, 5, 7, 9, 11]
}

test "a move keeps the spelling that it's asked for" {
  expect middle_c.moved(1, 3) == Pitch { position: 29, alteration: 1 }   // D sharp
  expect middle_c.moved(2, 3) == Pitch { position: 30, alteration: -1 }  // E flat
  expect middle_c.moved(-1, 0) == Pitch { position: 27, alteration: 1 }  // B sharp
}

test "a triple sharp or flat goes to the next letter" {
  expect middle_c.moved(0, 3) == Pitch { position: 29, alteration: 1 }    // D sharp
  expect middle_c.moved(0, -3) == Pitch { position: 27, alteration: -2 }  // B double flat
}
