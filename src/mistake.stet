// Something wrong in what the user wrote.

pub data Mistake { line_number: Int, message: Text }

pub fn line_text(line: [u8], line_number: Int) -> Str {
  line.utf8() else fail Mistake { line_number, message: "the line isn't UTF-8" }
}
