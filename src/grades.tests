import ./samples

test "each grade has its own range" {
  grades = parse(samples.lines("# Clarinet\n\ngrade initial G3 G4\n  grade 1  F#3\tBb4"))
  expect grades.range_for("initial") == samples.range_of("G3", "G4")
  expect grades.range_for("1") == samples.range_of("F#3", "Bb4")
  expect grades.range_for("2") is none
}

test "a bad line is refused, with its number" {
  (line, message) = each(
    ("grade 2 C4", "expected a range such as 'grade 1 E3 C5'"),
    ("grade 2 C4 H5", "expected a range such as 'grade 1 E3 C5'"),
    ("grade 2 C4 C5 C6", "expected a range such as 'grade 1 E3 C5'"),
    ("grade 2 C5 B4", "the lowest note has to come first"),
    ("grade 1 C4 C5", "grade 1 already has a range"),
  )
  expect parse(samples.lines("grade 1 C4 C4\n\n{line}")) fails Mistake { line_number: 3, message }
}

test "a comment can't hide a range behind a break that isn't LF" {
  text = "# Clarinet{each(samples.other_line_breaks)}grade 1 C4 C5"
  expect parse(samples.lines(text)) fails Mistake { line_number: 1, .. }
}
