import ./samples

fn broken(words: Str) -> Int? {
  find_broken_tie_back(samples.page(words), find(samples.music(words)))
}

fn changed(words: Str) -> Int? {
  music = samples.music(words)
  find_two_pitches(samples.page(words), music, find(music))
}

test "the player goes back to the latest start, or else to the beginning" {
  jumps = find(samples.music("C4 :| D4 :| |: |: r E4 :|: F4 || G4 :| A4 :| |: :| |: B4"))
  expect jumps.map((end, back) => (end, back.opening)) == [(1, 0), (3, 0), (8, 6), (12, 9), (14, 9)]
}

test "a tie may lead back to the same sound, however that's spelled" {
  expect broken(each("C4 D4 C4~ :| C4", "D4 |: Gb4 F#4~ :|: F4", "C4~ :| C4", "C4~ |: :| C4"))
    is none
}

test "a tie back to another sound or to a rest is broken" {
  opening = each("G4", "F5", "Fn4", "r")
  expect broken("F#4 |: {opening} F#4~ {each(":|", ":|:", "| :|")} F4") == 3
}

test "the note that a tie leads back to is read in its own key" {
  expect broken("Db:major |: G4 C:major F#4~ :| F4") is none
  expect broken("C:major |: G4 Db:major F#4~ :| F4") == 4
}

test "the earliest broken tie is found, whichever sign breaks it" {
  expect broken("F#4~ |: F4~ F#4 C4~ :| C4 D4~ :| D4") == 4
}

test "a note has two pitches whether or not those that it's tied on to can follow it" {
  expect changed("F#4~ |: F4~ | F4~ F4 F#4 :|") == 2
  expect changed("F#4~ |: F4~ | F4~ {each("F#4", "Gb4", "Db:major G4")} :|") == 2
  expect changed("|: F4~ Fn4 F#4~ :| F4") == 1
  expect changed("F#4~ |: F#4~ F#4 :|") is none
}

test "any of the signs that lead back to a note can give it two pitches" {
  expect changed("F#4~ |: F4 F#4~ :| F4") is none
  expect changed("F#4~ |: F4 F#4~ :| F4 :|") == 2
  expect changed("F#4~ |: F4 :| F#4~ :| F4") == 2
}

test "the earliest note with two pitches is found, and only in a passage that's repeated" {
  expect changed("C#4~ |: C4 F#4~ |: F4 G#4~ |: G4 :| A#4~ |: A4 :|") == 8
}
