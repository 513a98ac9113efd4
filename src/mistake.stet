// Something wrong in what the user wrote.

pub data Mistake { line_number: Int, message: Text }

pub fn line_text(line: [u8], line_number: Int) -> Str {
  text = line.utf8() else fail Mistake { line_number, message: "the line isn't UTF-8" }

  // An editor shows what follows as more lines, but a comment or a flag would swallow them.
  if line.trim().has('\r') {
    fail Mistake { line_number, message: "a line has to end with LF or CR LF, and not CR alone" }
  }

  text
}
