// Tells the kinds of line in the input apart, by their first words.
import ./notation

// The input is cut at its headings before it's read as text, so they have no LineKind.
pub fn is_heading(line: [u8]) -> Bool { line.words().first() == "exercise".bytes }

pub type LineKind =
  | flag     // An earlier run's, about another instrument's grades, so it's dropped.
  | comment  // Or a blank line.
  | grade
  | key
  | time
  | music  // Anything else, which may turn out to be a mistake.

pub spec fn has_first_word(line: [u8], word: Str) -> Bool { line.word_list().first() == word.bytes }

// A line that starts with a word such as "#F4/2" may be music whose sharp is misplaced.
fn starts_comment(word: Str) -> Bool {
  word.starts_with("#") and notation.parse_symbol(word.trim_start_chars("#")) is not some(:note(_))
}

pub fn of(line: Str) -> LineKind {
  claim (result == :flag) == has_first_word(line.bytes, "flag")
  claim (result == :grade) == has_first_word(line.bytes, "grade")

  first_word = line.words().first() else return :comment
  match first_word {
    "flag" => :flag
    "grade" => :grade
    "key" => :key
    "time" => :time
    else => if starts_comment(first_word) { :comment } else { :music }
  }
}
