import ./notation
import ./samples

fn heard(words: Str) -> Text { samples.pitch_names(play(samples.page(words))) }

test "the key signature applies in every octave" {
  expect heard("D:major F4 C5 F2 G4") == "F#4 C#5 F#2 G4"
}

test "an accidental lasts until the bar ends, in its own octave" {
  expect heard("C:major F4 F#4 r F4 F5 | F4") == "F4 F#4 F#4 F5 F4"
  expect heard("G:major Fn4 F4 F##4 F4 || F4") == "F4 F4 F##4 F##4 F#4"
}

test "an accidental lasts through new keys, which other notes follow at once" {
  expect heard("C:major F#4 B4 F:major F4 B4 F5 | F4") == "F#4 B4 F#4 Bb4 F5 F4"
  expect heard("C:major Fn4 G:major D:major F4 F5 Fb4 C:major F4") == "F4 F4 F#5 Fb4 Fb4"
}

test "a tie carries its pitch into the next bar, for the tied notes alone" {
  expect heard("C:major F#4~ | F4~ | F4 F4") == "F#4 F#4 F#4 F4"
  expect heard("G:major F4~ | C:major F4 F4") == "F#4 F#4 F4"
}

test "an accidental that's repeated on a tied note lasts as any other does" {
  expect heard("C:major F#4~ | F#4 F4") == "F#4 F#4 F#4"
}

fn expect_engraved(words: Str, expected: Str) {
  expect notation.page_text(notate_straight_through(samples.music(words)))
    == notation.page_text(samples.page(expected))
}

test "an accidental is printed once in a bar, and again in the next" {
  expect_engraved("C:major F#4 F#4 F#5 | F#4", "C:major F#4 F4 F#5 | F#4")
}

test "a natural is printed only to cancel something" {
  expect_engraved("G:major Cn4 Fn4 F#4 Fn4 | F#4", "G:major C4 Fn4 F#4 Fn4 | F4")
}

test "a tied note has no accidental, but the next at its position does" {
  expect_engraved("C:major F#4~ | F#4 F#4", "C:major F#4~ | F4 F#4")
  expect_engraved("C:major F#4~ | F4 G4 F4 F4", "C:major F#4~ | F4 G4 Fn4 F4")
  expect_engraved("G:major F4~ | F4 F4", "G:major F4~ | F4 F4")
}

test "a note that a new key changes in mid-bar has an accidental, but not after a barline" {
  expect_engraved("C:major F#4 B4 F:major Fn4 B4 B4", "C:major F#4 B4 F:major Fn4 Bb4 B4")
  expect_engraved("C:major F#4 G:major F4", "C:major F#4 G:major F4")
  expect_engraved("C:major F#4 B4 | F:major F4 B4", "C:major F#4 B4 | F:major F4 B4")
}

test "an accidental that outlasts a key is printed again, once" {
  expect_engraved("C:major F#4 F:major F4 F4", "C:major F#4 F:major F#4 F4")
  expect_engraved("C:major F#4~ F:major F4 F4", "C:major F#4~ F:major F4 F#4")
}
