test "names have their textbook sizes" {
  (short, long, steps, semitones) = each(
    ("P1", "perfect-unison", 0, 0),
    ("A1", "augmented-unison", 0, 1),
    ("d2", "diminished-second", 1, 0),
    ("m2", "minor-second", 1, 1),
    ("M2", "major-second", 1, 2),
    ("m3", "minor-third", 2, 3),
    ("M3", "major-third", 2, 4),
    ("P4", "perfect-fourth", 3, 5),
    ("A4", "augmented-fourth", 3, 6),
    ("d5", "diminished-fifth", 4, 6),
    ("P5", "perfect-fifth", 4, 7),
    ("M6", "major-sixth", 5, 9),
    ("m7", "minor-seventh", 6, 10),
    ("P8", "perfect-octave", 7, 12),
    ("M9", "major-ninth", 8, 14),
    ("m10", "minor-tenth", 9, 15),
    ("P11", "perfect-eleventh", 10, 17),
    ("P12", "perfect-twelfth", 11, 19),
    ("M13", "major-thirteenth", 12, 21),
    ("M14", "major-fourteenth", 13, 23),
    ("P15", "perfect-fifteenth", 14, 24),
  )
  expect parse(short) == Interval { steps, semitones }
  expect parse(long) == parse(short)
}

test "a name that isn't an interval is refused" {
  expect parse(each("", "M", "2", "P2", "M5", "m8", "M0", "P71", "M+2", "M-2", "é2")) is none
  expect parse(each("major-fifth", "perfect-third", "major-", "-third", "big-third")) is none
  expect parse("M99999999999999999999") is none
}

expect parse("M70") == Interval { steps: 69, semitones: 119 }
expect parse("m3")?.reversed() == Interval { steps: -2, semitones: -3 }
