import ./samples

fn up_a_tone(text: Str, keys: Str = "", reach: Reach = 0) -> Rewritten {
  all_grades = grades.parse(samples.lines("grade 1 C4 G5 {keys}"))
  section(samples.lines(text), 5, Interval { steps: 1, semitones: 2 }, all_grades, reach)
}

const top = "exercise A\ngrade 1\nkey F major\n"

test "an exercise in range is rewritten with no message" {
  expect up_a_tone("{top}F4/4. Bn4/8t r/2 |")
    == Rewritten { text: "exercise A\ngrade 1\nkey G major\nG4/4. C#5/8t r/2 |\n" }
}

test "a change of octave is mentioned" {
  expect up_a_tone("{top}F2/1") == Rewritten {
    text: "exercise A\ngrade 1\nkey G major\nG4/1\n",
    messages: ["line 5: put 'exercise A' up 2 octaves to fit grade 1"],
  }

  expect up_a_tone("{top}G5/1").messages
    == ["line 5: put 'exercise A' down 1 octave to fit grade 1"]
}

test "an exercise that can't fit is printed under a flag" {
  reason = "no octave of F#4 to A5 fits grade 1's range of C4 to G5"
  expect up_a_tone("{top}G5/2 E4/2") == Rewritten {
    text: "exercise A\nflag {reason}\ngrade 1\nkey G major\nA5/2 F4/2\n",
    outcome: :flagged,
    messages: ["line 5: flagged 'exercise A': {reason}"],
  }
}

test "the first key that isn't listed is flagged, even if no note is in it" {
  reason = "Ab major is not among grade 1's keys"
  expect up_a_tone("{top}F4/1\nkey F# major\nkey B major\nC5/1\nkey C major", "keys G Db G#m")
    == Rewritten {
      text: "exercise A\nflag {reason}\ngrade 1\nkey G major\nG4/1\n"
        + "key Ab major\nkey Db major\nE5/1\nkey D major\n",
      outcome: :flagged,
      messages: ["line 5: flagged 'exercise A': {reason}"],
    }
}

test "the range's flag comes before the key's, and each has a message" {
  wide = "no octave of F#4 to A5 fits grade 1's range of C4 to G5"
  unlisted = "G major is not among grade 1's keys"
  expect up_a_tone("{top}G5/2 E4/2", "keys Em Gm") == Rewritten {
    text: "exercise A\nflag {wide}\nflag {unlisted}\ngrade 1\nkey G major\nA5/2 F4/2\n",
    outcome: :flagged,
    messages: ["line 5: flagged 'exercise A': {wide}", "line 5: flagged 'exercise A': {unlisted}"],
  }
}

test "a nearby key saves an exercise, with one message for all that was added" {
  expect up_a_tone("{top}F2/1", "keys Ab", 1) == Rewritten {
    text: "exercise A\ngrade 1\nkey Ab major\nA4/1\n",
    messages: ["line 5: put 'exercise A' up 1 semitone and up 2 octaves to fit grade 1"],
  }
}

test "a nearby key doesn't save an exercise that has a mistake" {
  expect up_a_tone("{top}{each("F4/2~ G4/2", "time 2/4\nF4/1")}", "keys Ab", 1).outcome == :left_out
}

test "an exercise with no key needs none of the list's" {
  text = "exercise A\ngrade 1\nr/1\n"
  expect up_a_tone(text, "keys F#") == Rewritten { text }
}

test "an exercise with a mistake is left out" {
  (text, message) = each(
    (
      "{top}F4/2 |\nF4/2~ |\nG4/2",
      "line 9: left out 'exercise A': a tie doesn't lead to a note of the same pitch",
    ),
    ("exercise B\n\ngrade 2", "line 7: left out 'exercise B': the ranges file has no grade 2"),
    ("exercise C", "line 5: left out 'exercise C': there's no grade"),
  )
  expect up_a_tone(text) == Rewritten { text: "", outcome: :left_out, messages: [message] }
}

test "of a broken tie and a bar that's too long, the earlier is reported" {
  (music, message) = each(
    (
      "F4/2~ |\nG4/1",
      "line 9: left out 'exercise A': a tie doesn't lead to a note of the same pitch",
    ),
    ("F4/1 |\nF4/2~ | G4/2", "line 9: left out 'exercise A': the bar is too long for 2/4"),
    ("F#4/2\nF4/2~ | Fn4/2", "line 10: left out 'exercise A': the bar is too long for 2/4"),
  )
  expect up_a_tone("{top}time 2/4\n{music}")
    == Rewritten { text: "", outcome: :left_out, messages: [message] }
}

test "an exercise with a bar that's too long is left out, even if it would be flagged" {
  expect up_a_tone("{top}time 2/4\nC2/2 C7/2").outcome == :left_out
}

test "only comments and flags may come before the first exercise" {
  expect up_a_tone("") == Rewritten { text: "" }
  expect up_a_tone("# Book 1\n\n") == Rewritten { text: "# Book 1\n\n" }
  expect up_a_tone("{each("# Book 1", "flag old")}\n{each("C4/4", "flags")}") == Rewritten {
    text: "",
    outcome: :left_out,
    messages: [
      "line 6: left out all before the first exercise: expected a line such as 'exercise Minuet'",
    ],
  }
}

test "damaged input is rewritten or left out with a message" (position: u16, new_byte: u8?) {
  var input = copy "{top}time 4/2\n# x\nF#4/4.~ | F4/8t r/2 ||\nkey C# minor\nBbb4/breve".bytes
  index = Int(position) % input.size
  if new_byte is some(byte) { input[index] = byte } else { input.truncate(index) }

  all_grades = grades.parse(samples.lines("grade 1 C4 G5"))
  lines = input.split('\n').map(line => copy line)
  rewritten = section(lines, 1, Interval { steps: 1, semitones: 2 }, all_grades, 0)
  if rewritten.outcome == :left_out {
    expect rewritten.text == "" and rewritten.messages.size == 1
  } else if not input.is_empty() {
    expect rewritten.text != ""
  }
}

test "the ends of the notation can be moved by the widest intervals" {
  upward = samples.interval_up(each("A70", "d70", "A67", "d2", "A7", "d1"))
  by = each(upward, upward.reversed())
  key = each("F## major", "C## minor", "Cbb major", "Abb minor", "C major")
  (notes, outcome) = each(
    ("Cbb0/4 B##9/4", Outcome.flagged),
    ("Cbb0/4 F##0/4", Outcome.done),
    ("Fbb9/4 B##9/4", Outcome.done),
  )
  lines = samples.lines("exercise A\ngrade 1\nkey {key}\n{notes}")
  expect section(lines, 1, by, grades.parse(samples.lines("grade 1 C0 B9")), 0).outcome == outcome

  sharpest = grades.parse(samples.lines("grade 1 C0 B9 keys C# A#m"))
  flattest = grades.parse(samples.lines("grade 1 C0 B9 keys Cb Abm"))
  for all_grades in [sharpest, flattest] {
    expect section(lines, 1, by, all_grades, 6).outcome == outcome
  }
}

test "no kind of line hides the next behind a break that isn't LF" {
  lines = ["exercise A", "# x", "flag x", "grade 1", "key F major", "time 2/4", "F4/2 |", "G4/2"]
  at = each(1..lines.size)
  separator = each(samples.other_line_breaks)
  rewritten = up_a_tone("{lines[..at].join("\n")}{separator}{lines[at..].join("\n")}")
  expect rewritten.outcome == :left_out
  expect rewritten.messages is [message]
    and message.starts_with("line {4 + at}: ")
    and message.contains("a line has to end with LF or CR LF")
}

test "no comment or flag hides the first exercise behind a break that isn't LF" {
  line = each("# Book", "flag old")
  expect up_a_tone("{line}{each(samples.other_line_breaks)}exercise A").outcome == :left_out
}

test "a break that isn't LF is harmless at the end of a comment" {
  line = "# Book{each(samples.other_line_breaks)} \n"
  expect up_a_tone(line) == Rewritten { text: line }
}

test "a note with two pitches loses its exercise, whatever the grade's keys and the reach" {
  (tied, plain) = each(("E##4", "E4"), ("F##4", "F4"), ("A#3", "A3"))
  keys = each("", "keys F", "keys F#")
  expect up_a_tone("{top}{tied}/2~ |:\n{plain}/2 :|", keys, each(0..7)) == Rewritten {
    text: "",
    outcome: :left_out,
    messages: ["line 9: left out 'exercise A': a tie gives a repeated note two pitches"],
  }
}

test "a bar that's too long is reported before a note with two pitches" {
  expect up_a_tone("{top}time 2/4\nE##4/2~ |: E4/2 :|\nF4/1").messages
    == ["line 10: left out 'exercise A': the bar is too long for 2/4"]
}

test "a note that's tied into a passage is fitted to the range by its one pitch" {
  expect up_a_tone("{top}Bn3/2~ |: Bn3/2 :|").messages.is_empty()
  expect up_a_tone("{top}A#3/2~ |: A#3/2 :|").messages.is_empty()
  expect up_a_tone("{top}A#3/2~ |: A#3/2 E5/2 :|").messages.is_empty()
}
