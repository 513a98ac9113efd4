// The file of ranges for one instrument, which has a line such as "grade 1 E3 C5" for each grade.
import ./mistake { Mistake }
import ./notation
import ./range { Range }

pub type Grades { ranges: Map<Text, Range> }

fn parse_line(line: Str) -> (Text, Range)? {
  ["grade", grade, lowest, highest] = line.words().list() else return none
  (
    grade,
    Range { lowest: try notation.parse_pitch(lowest), highest: try notation.parse_pitch(highest) },
  )
}

pub fn parse(lines: [List<u8>]) -> Grades {
  var ranges = Map<Text, Range>()
  for index, bytes in lines {
    line_number = index + 1
    line = mistake.line_text(bytes, line_number)
    if notation.is_comment_or_blank(line) { continue }

    (grade, allowed) = parse_line(line)
      else fail Mistake { line_number, message: "expected a range such as 'grade 1 E3 C5'" }
    if allowed.lowest.semitone() > allowed.highest.semitone() {
      fail Mistake { line_number, message: "the lowest note has to come first" }
    }

    if ranges.has(grade) {
      fail Mistake { line_number, message: "grade {grade} already has a range" }
    }

    ranges[grade] = allowed
  }

  Grades { ranges }
}

pub fn Grades.range_for(self, grade: Str) -> Range? { @ranges.get(grade) }
