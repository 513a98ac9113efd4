// Something wrong in what the user wrote.
import unicode

pub data Mistake { line_number: Int, message: Text }

// What to call a character other than LF that starts a new line in Unicode.
table line_break_name(character: Char) -> Str? {
  '\r'       => "CR alone"
  '\u{b}'    => "a vertical tab"
  '\u{c}'    => "a form feed"
  '\u{85}'   => "U+0085"
  '\u{2028}' => "U+2028"
  '\u{2029}' => "U+2029"
  else       => none
}

pub fn line_text(line: [u8], line_number: Int) -> Str {
  text = line.utf8() else fail Mistake { line_number, message: "the line isn't UTF-8" }

  // An editor shows what follows as more lines, but a comment or a flag would swallow them.
  for character in unicode.trim(text).chars {
    if line_break_name(character) is some(name) {
      fail Mistake { line_number, message: "a line has to end with LF or CR LF, and not {name}" }
    }
  }

  text
}
