import ./samples

test "each grade has its own range" {
  grades = parse(samples.lines("# Clarinet\n\ngrade initial G3 G4\n  grade 1  F#3\tBb4"))
  expect grades.get("initial")?.range == samples.range_of("G3", "G4")
  expect grades.get("1")?.range == samples.range_of("F#3", "Bb4")
  expect grades.get("2") is none
}

fn major(sharps: key.Sharps) -> Key { Key { sharps, mode: :major } }
fn minor(sharps: key.Sharps) -> Key { Key { sharps, mode: :minor } }

test "a grade may list its keys, and repeats are harmless" {
  grades = parse(
    samples.lines(
      "grade 1 G3 A4 keys C Bb Am F#m C Bnm\ngrade keys G3 A4\ngrade 3 G3 A4\tkeys  C# Cb A#m Abm "
    )
  )
  expect grades.get("1") == Grade {
    range: samples.range_of("G3", "A4"),
    keys: :only(Set.of([major(0), major(-2), minor(0), minor(3), minor(2)])),
  }

  expect grades.get("keys")?.keys == :unlimited
  expect grades.get("3")?.keys == :only(Set.of([major(7), major(-7), minor(7), minor(-7)]))
}

test "a word of the list has to be a key" {
  word = each("H", "c", "m", "am", "Amm", "AM", "C4", "C,", "minor", "keys", "#", "F♯", "é", "B##")
  expect parse(samples.lines("\ngrade 1 C4 C5 keys C {word} G")) fails Mistake {
    line_number: 2,
    message: "'{word}' isn't a key such as Bb or F#m",
  }
}

test "a bad line is refused, with its number" {
  (line, message) = each(
    ("grade 2 C4", "expected a range such as 'grade 1 E3 C5'"),
    ("grade 2 C4 H5", "expected a range such as 'grade 1 E3 C5'"),
    ("grade 2 C4 C5 C6", "expected a range such as 'grade 1 E3 C5'"),
    ("grade 2 C4 C5 C G", "expected a range such as 'grade 1 E3 C5'"),
    ("grade 2 keys C G", "expected a range such as 'grade 1 E3 C5'"),
    ("grade 2 C4 C5 keys ", "expected keys such as 'keys C G Am'"),
    ("grade 2 C4 C5 keys C G#m G#", "'G#' has more than seven sharps or flats"),
    ("grade 2 C4 C5 keys Dbm", "'Dbm' has more than seven sharps or flats"),
    ("grade 2 C5 B4", "the lowest note has to come first"),
    ("grade 1 C4 C5", "grade 1 already has a range"),
  )
  expect parse(samples.lines("grade 1 C4 C4\n\n{line}")) fails Mistake { line_number: 3, message }
}

test "a comment can't hide a range behind a break that isn't LF" {
  text = "# Clarinet{each(samples.other_line_breaks)}grade 1 C4 C5"
  expect parse(samples.lines(text)) fails Mistake { line_number: 1, .. }
}

test "of a line's mistakes, its range is named first, then its grade, then its keys" {
  (line, message) = each(
    ("grade 1 C5 C4 H", "expected a range such as 'grade 1 E3 C5'"),
    ("grade 1 C5 C4 keys H", "the lowest note has to come first"),
    ("grade 1 C4 C5 keys H", "grade 1 already has a range"),
    ("grade 1 C4 C5 keys", "grade 1 already has a range"),
  )
  expect parse(samples.lines("grade 1 C4 C4\n{line}")) fails Mistake { line_number: 2, message }
}

test "a line of the ranges file is skipped if it has only spaces, of any kind" {
  expect parse(samples.lines("\u{a0} \ngrade 1 C4 C5")).get("1") is not none
}
