// The file of ranges for one instrument, which has a line such as "grade 1 E3 C5" for each grade.
import ./mistake { Mistake }
import ./notation
import ./range { Range }

pub type Grades { ranges: Map<Text, Range> }
  claim every _, allowed in @ranges { allowed.is_written() }

fn parse_line(line: Str) -> (Text, Range)? {
  ["grade", grade, lowest, highest] = line.words().list() else return none
  (
    grade,
    Range { lowest: try notation.parse_pitch(lowest), highest: try notation.parse_pitch(highest) },
  )
}

// The line reads "grade", this grade, the range's lowest note and its highest.
spec fn gives(line: [u8], grade: Str, allowed: Range) -> Bool {
  line.utf8() is some(text)
    and not notation.is_comment_or_blank(text)
    and text.words().list() is ["grade", name, lowest, highest]
    and name == grade
    and notation.parse_pitch(lowest) == allowed.lowest
    and notation.parse_pitch(highest) == allowed.highest
}

pub fn parse(lines: [List<u8>]) -> Grades {
  // A grade has a range just if a line gives it that one.
  claim if succeeds {
    every grade: Text {
      every allowed: Range {
        (result.range_for(grade) == allowed) == any line in lines { gives(line, grade, allowed) }
      }
    }
  }

  var ranges = Map<Text, Range>()
  for index, bytes in lines {
    line_number = index + 1
    line = mistake.line_text(bytes, line_number)
    if notation.is_comment_or_blank(line) { continue }

    (grade, allowed) = parse_line(line)
      else fail Mistake { line_number, message: "expected a range such as 'grade 1 E3 C5'" }
    if allowed.lowest.semitone() > allowed.highest.semitone() {
      fail Mistake { line_number, message: "the lowest note has to come first" }
    }

    if ranges.has(grade) {
      fail Mistake { line_number, message: "grade {grade} already has a range" }
    }

    ranges[grade] = allowed
  }

  Grades { ranges }
}

pub fn Grades.range_for(self, grade: Str) -> Range? { @ranges.get(grade) }
