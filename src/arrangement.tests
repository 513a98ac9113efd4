import ./repeats { Unwritable }
import ./samples

fn up(name: Str, words: Str, lowest: Str, highest: Str) -> Arrangement {
  by = interval.parse(name) else panic("not an interval")
  arrange(samples.page(words), by, Grade { range: samples.range_of(lowest, highest) }, 0)
}

test "accidentals are worked out again for the new key" {
  expect up("M2", "F:major Bn4 B4 Eb5~ | E5 En5", "C4", "C6")
    == Arrangement { page: samples.page("G:major C#5 C5 Fn5~ | F5 F#5"), octaves: 0 }
}

test "the whole page drops an octave to fit" {
  expect up("M6", "C:major C5 G5", "C4", "C6")
    == Arrangement { page: samples.page("A:major A4 E5"), octaves: -1 }
}

test "a page that can't fit stays at the named interval" {
  expect up("P5", "C:major C4 D5", "C4", "C5")
    == Arrangement { page: samples.page("G:major G4 A5"), octaves: none }
}

test "a broken tie is refused" {
  expect up("P1", "C:major C4~ D4", "C4", "C5") fails BrokenTie { at: 1, is_on_repeat: false }
  expect up("P1", "C:major C4~ r C4", "C4", "C5") fails BrokenTie { at: 1, is_on_repeat: false }
  expect up("P1", "C:major C4~ C4~ |", "C4", "C5") fails BrokenTie { at: 2, is_on_repeat: false }
}

test "so is one that a repeat breaks, and the earlier of the two kinds is named" {
  expect up("P1", "C4 D4~ :| D4~ E4", "C4", "C5") fails BrokenTie { at: 1, is_on_repeat: true }
  expect up("P1", "C4~ D4~ :| D4", "C4", "C5") fails BrokenTie { at: 0, is_on_repeat: false }
  expect up("P1", "C4 C4~ :|", "C4", "C5") fails BrokenTie { at: 1, is_on_repeat: false }
}

fn expect_up_a_tone(words: Str, expected: Str) {
  expect up("M2", words, "C3", "C6").page == samples.page(expected)
}

test "a note that's tied into a passage has the accidental that it needs the second time" {
  expect_up_a_tone("C:major F#4~ |: F#4 F4 :|", "D:major G#4~ |: G#4 G4 :|")
  expect_up_a_tone("C:major F#4~ :|: F#4~ | F4 :|", "D:major G#4~ :|: G#4~ | G4 :|")
}

test "it has none if the key, or a tie that leads back, does as well" {
  expect_up_a_tone("G:major F4~ |: F#4 A4 :|", "A:major G4~ |: G4 B4 :|")
  expect_up_a_tone("C:major F#4~ |: F#4 F4~ :| F4", "D:major G#4~ |: G4 G#4~ :| G4")
  expect_up_a_tone("C:major F#4~ |: F#4 A4", "D:major G#4~ |: G4 B4")
}

test "it has one if any of the signs that lead back calls for it" {
  expect_up_a_tone("C:major F#4~ |: F#4 F4~ :| F4 :|", "D:major G#4~ |: G#4 G4~ :| G4 :|")
}

test "a tie into a respelled key can call for one that the input didn't need" {
  expect_up_a_tone("B:major F4~ F#:major |: F4 :|", "C#:major G4~ Ab:major |: G#4 :|")
}

test "a note with two pitches keeps both" {
  expect_up_a_tone("C:major F#4~ |: F4 A4 :|", "D:major G#4~ |: G4 B4 :|")
  expect_up_a_tone("C:major |: F4 F#4~ :| F4", "D:major |: G4 G#4~ :| G4")
  expect_up_a_tone("G:major F4~ C:major |: F4 :|", "A:major G4~ D:major |: G4 :|")
}

test "or it's refused, if the tie and the key no longer put it on one line" {
  expect up("A1", "C:major F##4~ |: F4 :|", "C3", "C6") fails Unwritable { at: 3 }
  expect up("M2", "B:major Fn4~ F#:major |: F4 :|", "C3", "C6") fails Unwritable { at: 4 }
}
