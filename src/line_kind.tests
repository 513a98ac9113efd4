test "a heading starts with the whole word" {
  expect is_heading(each("exercise", "exercise 1", " exercise\tA b"))
  expect not is_heading(each("", "exercises", "# exercise"))
}

test "any other line's kind goes by its whole first word" {
  expect of(each("flag", " flag\ttoo wide")) == :flag
  expect of(each("", " \t", "#", " # key C major", "#F4 is sharp", "#r/4")) == :comment
  expect of(each("grade", "grade 2")) == :grade
  expect of(each("key", "key C major")) == :key
  expect of(each("time", "time 3/4")) == :time
  expect of(each("C4/4 |", "#F4/2", "flags", "Grade 2", "| key C major")) == :music
}
