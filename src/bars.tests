import ./exercise
import ./samples

// Says which line is overfilled, and in what time. Lines end with `;`, and the first is line 1.
fn overfilled(music: Str) -> Text? {
  lines = samples.lines("exercise A\ngrade 1\nkey C major\n{music.replace(";", "\n")}")
  source = exercise.parse(lines, -2)
  found = try find_overfill(source.page)
  "line {source.line_numbers[found.at]} in {found.time.beats}/{found.time.unit}"
}

test "a bar may be full or short, wherever it is" {
  expect overfilled("time 3/4; C4/4 | C4/2. | C4/8 | | r/2; C4/4 || C4/2") is none
}

test "the first note or rest that doesn't fit is found, with or without a last barline" {
  (word, ending) = (each("C4/64t", "r/64t"), each("", "|", "|| C4/breve"))
  expect overfilled("time 3/4; C4/4 | C4/4~; C4/2; {word}; C4/4 {ending}") == "line 4 in 3/4"
}

test "keys and comments don't end a bar" {
  expect overfilled("time 2/4; C4/2; key G major; # |;; C4/4") == "line 6 in 2/4"
}

test "every length fills just its own time" {
  (value, numerator, denominator) = each(
    ("breve", 2, 1),
    ("1", 1, 1),
    ("2", 1, 2),
    ("4", 1, 4),
    ("8", 1, 8),
    ("16", 1, 16),
    ("32", 1, 32),
    ("64", 1, 64),
  )
  (dots, eighths) = each(("", 8), (".", 12), ("..", 14), ("...", 15))
  (triplet, thirds) = each(("", 3), ("t", 2))
  (beats, unit) = (numerator * eighths * thirds * 1000, denominator * 8 * 3 * 1000)
  note = "C4/{value}{dots}{triplet}"
  expect overfilled("time {beats}/{unit}; {note}") is none
  expect overfilled("time {beats - 1}/{unit}; {note}") == "line 2 in {beats - 1}/{unit}"
}

test "the largest times are exact too" {
  most = Int.max_value()
  expect overfilled("time {most}/1; C4/breve... C4/breve...") is none
  expect overfilled("time 1/{most}; C4/64t") == "line 2 in 1/{most}"
  expect overfilled("time {most}/{most}; C4/1") is none
  expect overfilled("time {most - 1}/{most}; C4/1") == "line 2 in {most - 1}/{most}"
}

test "a bar is judged by the last time before its first note or rest" {
  expect overfilled("time 4/4; C4/1 |; time 3/4; time 2/4; C4/2.") == "line 5 in 2/4"
  expect overfilled("time 2/4; r/4; time 4/4; C4/2") == "line 4 in 2/4"
  expect overfilled("time 4/4; C4/2; time 2/4; C4/2 |; C4/2.") == "line 5 in 2/4"
  expect overfilled("C4/breve; time 2/4; C4/breve | C4/2") is none
}

test "a plain semibreve rest fits any time, if it's alone in its bar" {
  expect overfilled("time 3/4; r/1 |; key G major; r/1; time 1/8; || r/1") is none
  expect overfilled("time 2/4; {each("r/1.", "r/1t", "r/breve", "C4/1")}") == "line 2 in 2/4"
  expect overfilled("time 3/4; r/1; {each("C4/4", "r/1")}") == "line 2 in 3/4"
  expect overfilled("time 3/4; C4/4; r/1") == "line 3 in 3/4"
  expect overfilled("time 4/4; r/1; C4/4") == "line 3 in 4/4"
}

test "a repeat sign ends a bar, and the bars on either side may be short" {
  sign = each("|:", ":|", ":|:")
  expect overfilled("time 2/4; C4/2 {sign} C4/4 {sign} r/1 {sign} {sign} C4/2") is none
  expect overfilled("time 2/4; C4/2; C4/4 {sign} C4/4") == "line 3 in 2/4"
}
