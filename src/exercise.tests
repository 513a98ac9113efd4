import ./samples

fn parsed(text: Str) -> Exercise { parse(samples.lines(text), 10) }

test "a heading starts with the whole word" {
  expect is_heading(each("exercise", "exercise 1", " exercise\tA b"))
  expect not is_heading(each("", "exercises", "# exercise"))
}

test "lines, comments and times are kept" {
  body = "# Slowly\ngrade 2\nkey G major\ntime 6/8\n\nG4/4. F4/8~\nF4/4 ||\n"
  found = parsed("exercise A\n{body}")
  expect found.heading == "exercise A" and found.grade == "2" and found.grade_line_number == 12
  expect notation.page_text(found.page) == body
}

test "an old flag is dropped, but its line is counted" {
  found = parsed("exercise A\nflag too wide\ngrade 2\nr/4 |")
  expect notation.page_text(found.page) == "grade 2\nr/4 |\n"
  expect found.line_numbers == [12, 12, 13, 13, 13]
}

test "a bad line is refused, with its number" {
  (line, message) = each(
    ("C4/4", "there's no key before the first note"),
    ("r/4 C4", "'C4' isn't a note, a rest or a barline"),
    ("key H major", "expected a key such as 'key F# minor'"),
    ("key C major C4/4", "expected a key such as 'key F# minor'"),
    ("time 3/0", "expected a time such as 'time 3/4'"),
    ("time 3/4 C4/4", "expected a time such as 'time 3/4'"),
    ("grade", "expected a grade such as 'grade 2'"),
    ("grade 2 C4/4", "expected a grade such as 'grade 2'"),
    ("grade 2", "there's a second grade"),
  )
  expect parsed("exercise A\ngrade 1\n{line}") fails Mistake { line_number: 12, message }
}

test "an exercise needs a grade" {
  expect parsed("exercise A\nkey C major\nC4/4") fails Mistake {
    line_number: 10,
    message: "there's no grade",
  }
}

test "text has to be UTF-8" {
  expect parse([copy "exercise A".bytes, ['#', 0xff]], 1) fails Mistake {
    line_number: 2,
    message: "the line isn't UTF-8",
  }
}

test "a spare CR at the end of a line is only a space" {
  found = parse([copy "exercise A\r".bytes, copy "grade 1\r".bytes, copy "r/4\r".bytes], 1)
  expect found.grade == "1" and notation.page_text(found.page) == "grade 1\r\nr/4\n"
}
