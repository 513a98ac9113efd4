// One exercise as text: from its `exercise` line up to the next one.
import ./mistake { Mistake }
import ./notation
import ./score { Notehead, Symbol }

pub data Exercise {
  heading: Text,  // The `exercise` line.
  grade_name: Text,
  grade_line_number: Int,
  page: List<Symbol<Notehead>>,  // All that's below the heading.
  line_numbers: List<Int>,       // Where each symbol was in the input.
}

pub fn is_heading(line: [u8]) -> Bool { line.words().first() == "exercise".bytes }

// A flag is an earlier run's, about another instrument's grades, so it's dropped.
pub fn is_flag(line: [u8]) -> Bool { line.words().first() == "flag".bytes }

// The symbols of any line but a heading or a flag.
fn parse_line(line: Str, line_number: Int) -> List<Symbol<Notehead>> {
  claim if succeeds { score.is_written(result) }

  if notation.is_comment_or_blank(line) { return [:sign(:text(line))] }

  words = line.words().list()
  match words {
    ["grade", _] => [:sign(:text(line))]
    ["grade", ..] => fail Mistake { line_number, message: "expected a grade such as 'grade 2'" }
    ["time", meter] if notation.parse_time(meter) is some(time) => [
      :sign(:time(time, Frozen.of(line))),
    ]
    ["time", ..] => fail Mistake { line_number, message: "expected a time such as 'time 3/4'" }
    ["key", tonic, mode] if notation.parse_key(tonic, mode) is some(key) => [:key(key)]
    ["key", ..] => fail Mistake { line_number, message: "expected a key such as 'key F# minor'" }
    else => words.map(word => {
      notation.parse_symbol(word)
        else fail Mistake { line_number, message: "'{word}' isn't a note, a rest or a barline" }
    })
  }
}

// The line at `at` names this grade, and no other below the heading starts with the word `grade`.
spec fn is_only_grade_line(lines: [List<u8>], at: Int, grade_name: Str) -> Bool {
  1 <= at < lines.size
    and lines[at].word_list().get(1) == grade_name.bytes
    and every other in 1..lines.size {
      (lines[other].word_list().first() == "grade".bytes) == (other == at)
    }
}

// The first of the lines is the heading.
pub fn parse(lines: [List<u8>], first_line_number: Int) -> Exercise {
  require lines.size > 0

  claim if succeeds {
    result.heading.bytes == lines[0]
      and is_only_grade_line(lines, result.grade_line_number - first_line_number, result.grade_name)
      and result.line_numbers.size == result.page.size
      and score.is_written(result.page)
  }

  heading = mistake.line_text(lines[0], first_line_number)
  var page = List<Symbol<Notehead>>(), line_numbers = List<Int>()
  var found_grade: (Text, Int)? = none, has_key = false
  for index in 1..lines.size {
    invariant line_numbers.size == page.size
    invariant match found_grade {
      some((name, number)) => is_only_grade_line(lines[..index], number - first_line_number, name)
      none => every other in 1..index { lines[other].word_list().first() != "grade".bytes }
    }

    line_number = first_line_number + index
    line = mistake.line_text(lines[index], line_number)
    first_word = line.words().first()
    prove line.bytes == lines[index]
    prove (first_word == "grade") == (line.bytes.word_list().first() == "grade".bytes)
    prove (first_word == "grade") == (lines[index].word_list().first() == "grade".bytes)
    if is_flag(lines[index]) { continue }

    symbols = parse_line(line, line_number)
    prove if first_word == "grade" { line.words().get(1) is not none }
    if first_word == "key" { has_key = true }
    if not has_key and symbols.any(symbol => symbol is :note(_)) {
      fail Mistake { line_number, message: "there's no key before the first note" }
    }

    if first_word == "grade" and line.words().get(1) is some(name) {
      if found_grade is not none {
        fail Mistake { line_number, message: "there's a second grade" }
      }

      prove lines[index].word_list().get(1) == name.bytes
      found_grade = (name, line_number)
    }

    page.append(symbols)
    page.push(:sign(:line_end))
    line_numbers.grow_to(page.size, line_number)
  }

  (grade_name, grade_line_number) = found_grade
    else fail Mistake { line_number: first_line_number, message: "there's no grade" }
  Exercise { heading, grade_name, grade_line_number, page, line_numbers }
}
