import ./key_list { KeyList }
import ./samples

// The named interval is a unison, and the range is from C4 to C6 unless it's given.
fn fit(
  words: Str,
  keys: KeyList,
  reach: Reach = 6,
  lowest: Str = "C4",
  highest: Str = "C6",
) -> Fit? {
  grade = Grade { range: samples.range_of(lowest, highest), keys }
  best_fit(samples.music(words), Interval { steps: 0, semitones: 0 }, grade, reach)
}

test "music that fits at the named interval stays there, however many octaves that takes" {
  expect fit("C#:major C0", samples.keys("Db C D")) == Fit { nudge: 0, octaves: 4 }
}

test "no try goes beyond the reach" {
  expect fit("C:major G4", samples.keys("Eb"), each(0, 1, 2)) is none
  expect fit("C:major G4", samples.keys("Eb"), each(3, 6)) == Fit { nudge: 3, octaves: 0 }
}

test "fewer semitones come before fewer octaves" {
  expect fit("C:major C6", samples.keys("Db Bb")) == Fit { nudge: 1, octaves: -1 }
}

test "fewer octaves come before a plainer key" {
  expect fit("B:major C4", samples.keys("A Db")) == Fit { nudge: 2, octaves: 0 }
  expect fit("C:major C4", samples.keys("F#")) == Fit { nudge: 6, octaves: 0 }
}

test "the plainer first key wins, as it's printed, and then down" {
  expect fit("B:major G4", samples.keys("Bb C")) == Fit { nudge: 1, octaves: 0 }
  expect fit("B:major Db:major G4", samples.keys("Bb C D")) == Fit { nudge: 1, octaves: 0 }
  expect fit("C:major G4", samples.keys("Cb Db")) == Fit { nudge: 1, octaves: 0 }
  expect fit("C:major G4", samples.keys("B Db")) == Fit { nudge: -1, octaves: 0 }
  expect fit("C:major G4", samples.keys("F#")) == Fit { nudge: -6, octaves: 0 }
}

test "every key has to be allowed in the same try" {
  expect fit("C:major G4 C:minor", samples.keys("C Db Bm D Dm")) == Fit { nudge: 2, octaves: 0 }
  expect fit("C:major G4 C:minor", samples.keys("C Db Bm")) is none
}

test "a grade with no list may still need a nearby key for its range" {
  expect fit("C:major D4 D5", :unlimited, 2, "C4", "C5") == Fit { nudge: -2, octaves: 0 }
  expect fit("C:major D4 Eb5", :unlimited, 6, "C4", "C5") is none
}

test "keys alone can be moved to fit" {
  expect fit("C:major r", samples.keys("G")) == Fit { nudge: -5, octaves: 0 }
}
