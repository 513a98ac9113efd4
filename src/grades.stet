// The file of ranges for one instrument, which has a line such as "grade 1 E3 C5" for each grade.
// A line may end with the grade's keys, as in "keys C G Am".
import ./key { Key }
import ./key_list { KeyList }
import ./mistake { Mistake }
import ./notation
import ./range { Range }

pub data Grade { range: Range, keys: KeyList = :unlimited }

pub type Grades { by_name: Map<Text, Grade> }
  claim every _, grade in @by_name { grade.range.is_written() }

// Blank lines and comments are skipped. This file has no music, so anything may follow a #.
fn is_skipped(line: Str) -> Bool { line.is_blank() or line.trim_start().starts_with("#") }

// `key_words` are those that follow the word "keys", if the line has it.
data GradeLine { name: Str, range: Range, key_words: [Str]? }

// As in "grade 1 E3 C5".
const words_in_a_range = 4

fn parse_line(words: [Str]) -> GradeLine? {
  ["grade", name, lowest, highest, ..] = words else return none
  rest = words[words_in_a_range..]
  key_words: [Str]? = match rest {
    [] => none
    ["keys", ..] => rest[1..]
    else => return none
  }

  range = Range {
    lowest: try notation.parse_pitch(lowest),
    highest: try notation.parse_pitch(highest),
  }

  GradeLine { name, range, key_words }
}

// The keys are just those that the words name.
spec fn names(words: [Str], keys: KeyList) -> Bool {
  opaque
  every signature: Key {
    keys.allows(signature) == any word in words { notation.parse_listed_key(word) == signature }
  }
}

fn parse_keys(words: [Str], line_number: Int) -> KeyList {
  claim if succeeds { names(words, result) }

  if words.is_empty() {
    fail Mistake { line_number, message: "expected keys such as 'keys C G Am'" }
  }

  var listed = Set<Key>()
  for word in words {
    signature = notation.parse_listed_key(word)
      else fail Mistake { line_number, message: "'{word}' isn't a key such as Bb or F#m" }
    if not signature.is_printable() {
      fail Mistake { line_number, message: "'{word}' has more than seven sharps or flats" }
    }

    listed.add(signature)
  }

  :only(listed)
}

// The line starts with "grade", this grade, the range's lowest note and its highest.
spec fn gives(line: [u8], grade_name: Str, range: Range) -> Bool {
  line.utf8() is some(text)
    and not is_skipped(text)
    and text.words().list() is ["grade", name, lowest, highest, ..]
    and name == grade_name
    and notation.parse_pitch(lowest) == range.lowest
    and notation.parse_pitch(highest) == range.highest
}

// The line is this grade's, and has these keys after its range and the word "keys", or no list.
spec fn lists(line: [u8], grade_name: Str, keys: KeyList) -> Bool {
  text = line.utf8() else return false
  words = text.words().list()
  not is_skipped(text)
    and words.get(1) == grade_name
    and if words.size > 4 { names(words[5..], keys) } else { keys is :unlimited }
}

pub fn parse(lines: [List<u8>]) -> Grades {
  // A grade has a range just if a line gives it that one.
  claim if succeeds {
    every name: Text {
      every range: Range {
        (result.get(name)?.range == range) == any line in lines { gives(line, name, range) }
      }
    }
  }

  // Its keys are those of its line.
  claim if succeeds {
    every name: Text {
      if result.get(name) is some(grade) {
        any line in lines { lists(line, name, grade.keys) }
      }
    }
  }

  var by_name = Map<Text, Grade>()
  for index, bytes in lines {
    line_number = index + 1
    line = mistake.line_text(bytes, line_number)
    if is_skipped(line) { continue }

    words = line.words().list()
    GradeLine { name, range, key_words } = parse_line(words)
      else fail Mistake { line_number, message: "expected a range such as 'grade 1 E3 C5'" }
    if range.lowest.semitone() > range.highest.semitone() {
      fail Mistake { line_number, message: "the lowest note has to come first" }
    }

    if by_name.has(name) {
      fail Mistake { line_number, message: "grade {name} already has a range" }
    }

    keys: KeyList = match key_words {
      some(listed) => parse_keys(listed, line_number)
      none => :unlimited
    }

    by_name[name] = Grade { range, keys }
  }

  Grades { by_name }
}

pub fn Grades.get(self, name: Str) -> read Grade? { @by_name.get(name) }
