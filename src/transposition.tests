import ./samples

fn up(name: Str, words: Str, keys: KeyList = :unlimited, nudge: Nudge = 0) -> List<Symbol<Pitch>> {
  music = samples.music(words)
  if ties.find_broken(music) is not none { panic("a broken tie") }
  move(music, samples.interval_up(name), nudge, keys)
}

test "notes keep their place in the scale" {
  expect up("M2", "F:major F4 B4 Bn4 r | E5") == samples.music("G:major G4 C5 C#5 r | F5")
  expect up("m3", "A:minor A4 G#4 F4") == samples.music("C:minor C5 Bn4 A4")
}

test "each key of a piece is respelled or not by itself" {
  expect up("M2", "B:major F4 | F#:major F4 | B:major F4")
    == samples.music("C#:major G4 | Ab:major A4 | C#:major G4")
}

test "a tie into a respelled key keeps its spelling" {
  expect samples.pitch_names(up("M2", "B:major F4~ | F#:major F4~ F4 F4")) == "G#4 G#4 G#4 Ab4"
}

test "a tie between two spellings comes out with one" {
  expect samples.pitch_names(up("P1", "F#4~ | Gb4")) == "F#4 F#4"
}

test "a note that would be a triple sharp is respelled by itself" {
  expect samples.pitch_names(up("A1", "C:major F##4 G4")) == "G#4 G#4"
}

test "a key takes its other spelling if only that is listed, and its notes go with it" {
  words = "E:major E4 A#4"
  expect up("M6", words, samples.keys("Db")) == samples.music("Db:major D5 Gn5")
  expect up("M6", words, samples.keys(each("Db C#", "C#", "C", "Bbm")))
    == samples.music("C#:major C5 F##5")
  expect up("m2", "D:minor D4 C#4", samples.keys("D#m")) == samples.music("D#:minor D4 C##4")
  expect up("P1", "B:major C4", samples.keys("Cb")) == samples.music("Cb:major D4")
}

test "each key is judged against the list by itself, and a tie keeps its spelling" {
  expect up("M2", "B:major F4 | E:major F4~ | A:major F4 F4", samples.keys("Db F# Cb"))
    == samples.music("Db:major A4 | F#:major G4~ | Cb:major G#4 Ab4")
}

test "a nearby key has the fewest sharps or flats, and six flats before six sharps" {
  expect up("P1", "C:major C4 F#4", nudge: 1) == samples.music("Db:major D4 Gn4")
  expect up("P1", "C:major C4 F#4", nudge: -1) == samples.music("B:major B3 E#4")
  expect up("P1", "C:major C4 F#4", nudge: 6) == samples.music("Gb:major G4 Cn5")
  expect up("A4", "C:minor C4", nudge: -3) == samples.music("Eb:minor E4")
  expect up("P1", "C:major C4", samples.keys("F# Gb"), -6) == samples.music("Gb:major G3")
}

test "a nearby key takes its other spelling if only that is listed" {
  expect up("P1", "C:major C4 F#4", samples.keys("C#"), 1) == samples.music("C#:major C4 F##4")
  expect up("P1", "C:major C4 | F:major F4", samples.keys("F# Cb"), 6)
    == samples.music("F#:major F4 | Cb:major C5")
}

test "a note that would be a triple flat in a nearby key is respelled by itself" {
  expect samples.pitch_names(up("P1", "C:major Abb4~ A4 G4", nudge: 1)) == "Ab4 Ab4 Ab4"
}
