// One exercise as text: from its `exercise` line up to the next one.
import ./key { Key }
import ./line_kind
import ./mistake { Mistake }
import ./notation
import ./score { Notehead, Symbol, Time }

pub data Exercise {
  heading: Text,  // The `exercise` line.
  grade_name: Text,
  grade_line_number: Int,
  page: List<Symbol<Notehead>>,  // All that's below the heading.
  line_numbers: List<Int>,       // Where each symbol was in the input.
}

fn parse_grade_line(line: Str, line_number: Int) -> Str {
  claim if succeeds { line.bytes.word_list().get(1) == result.bytes }

  [_, name] = line.words().list()
    else fail Mistake { line_number, message: "expected a grade such as 'grade 2'" }
  name
}

fn parse_key_line(line: Str, line_number: Int) -> Key {
  if line.words().list() is [_, tonic, mode]
      and notation.parse_key(tonic, mode) is some(signature) {
    return signature
  }

  fail Mistake { line_number, message: "expected a key such as 'key F# minor'" }
}

fn parse_time_line(line: Str, line_number: Int) -> Time {
  if line.words().list() is [_, meter] and notation.parse_time(meter) is some(time) { return time }

  fail Mistake { line_number, message: "expected a time such as 'time 3/4'" }
}

fn parse_music_line(line: Str, line_number: Int) -> List<Symbol<Notehead>> {
  claim if succeeds { score.is_written(result) }

  line.words().list().map(word => {
    notation.parse_symbol(word)
      else fail Mistake { line_number, message: "'{word}' isn't a note, a rest or a barline" }
  })
}

// The line at `at` names this grade, and no other below the heading starts with the word `grade`.
spec fn is_only_grade_line(lines: [List<u8>], at: Int, grade_name: Str) -> Bool {
  1 <= at < lines.size
    and lines[at].word_list().get(1) == grade_name.bytes
    and every other in 1..lines.size {
      line_kind.has_first_word(lines[other], "grade") == (other == at)
    }
}

// The first of the lines is the heading.
pub fn parse(lines: [List<u8>], first_line_number: Int) -> Exercise {
  require lines.size > 0

  claim if succeeds {
    result.heading.bytes == lines[0]
      and is_only_grade_line(lines, result.grade_line_number - first_line_number, result.grade_name)
      and result.line_numbers.size == result.page.size
      and score.is_written(result.page)
  }

  heading = mistake.line_text(lines[0], first_line_number)
  var page = List<Symbol<Notehead>>(), line_numbers = List<Int>()
  var found_grade: (Text, Int)? = none, has_key = false
  for index in 1..lines.size {
    invariant line_numbers.size == page.size
    invariant match found_grade {
      some((name, number)) => is_only_grade_line(lines[..index], number - first_line_number, name)
      none => every other in 1..index { not line_kind.has_first_word(lines[other], "grade") }
    }

    line_number = first_line_number + index
    line = mistake.line_text(lines[index], line_number)
    match line_kind.of(line) {
      :flag => continue
      :comment => page.push(:sign(:text(line)))
      :grade => {
        name = parse_grade_line(line, line_number)
        if found_grade is not none {
          fail Mistake { line_number, message: "there's a second grade" }
        }

        found_grade = (name, line_number)
        page.push(:sign(:text(line)))
      }
      :key => {
        page.push(:key(parse_key_line(line, line_number)))
        has_key = true
      }
      :time => page.push(:sign(:time(parse_time_line(line, line_number), Frozen.of(line))))
      :music => {
        symbols = parse_music_line(line, line_number)
        if not has_key and symbols.any(symbol => symbol is :note(_)) {
          fail Mistake { line_number, message: "there's no key before the first note" }
        }

        page.append(symbols)
      }
    }

    page.push(:sign(:line_end))
    line_numbers.grow_to(page.size, line_number)
  }

  (grade_name, grade_line_number) = found_grade
    else fail Mistake { line_number: first_line_number, message: "there's no grade" }
  Exercise { heading, grade_name, grade_line_number, page, line_numbers }
}
