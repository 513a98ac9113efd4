import ./samples

test "a tie may join two spellings of one sound" {
  expect find_broken(samples.music(each("", "F#4~ | F4~ F4", "F#4~ | Db:major G4"))) is none
}

test "a tie to another sound, to a rest or to nothing is found" {
  ending = each("G4", "F#5", "| Fn4", "r F4", "", "|")
  expect find_broken(samples.music("C4~ C4 F#4~ {ending}")) == 2
}
