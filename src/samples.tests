// Helpers that let tests give music as text.
import ./accidentals
import ./interval { Interval }
import ./key_list { KeyList }
import ./notation
import ./pitch { Pitch }
import ./range { Range }
import ./score { Notehead, Symbol }

// Reads words such as "G:major F4~ | F4 r". Every note and rest is a quarter.
pub fn page(words: Str) -> List<Symbol<Notehead>> { words.words().map(word => symbol(word)) }

fn symbol(word: Str) -> Symbol<Notehead> {
  if not word.has('|') and word.cut(':') is (tonic, some(mode)) {
    return :key(notation.parse_key(tonic, mode) else panic("not a key"))
  }

  tie = if word.ends_with("~") { "~" } else { "" }
  notation.parse_symbol(word)
    else notation.parse_symbol("{word.trim_suffix("~")}/4{tie}")
    else panic("not a symbol")
}

pub fn music(words: Str) -> List<Symbol<Pitch>> { accidentals.play(page(words)) }

pub fn pitch_names(played: [Symbol<Pitch>]) -> Text {
  played
    .filter_map(each_symbol => {
      :note(note) = each_symbol else return none
      notation.pitch_text(note.pitch)
    })
    .join(" ")
}

// Reads a name such as "M2".
pub fn interval_up(name: Str) -> Interval { interval.parse(name) else panic("not an interval") }

pub fn range_of(lowest: Str, highest: Str) -> Range {
  Range {
    lowest: notation.parse_pitch(lowest) else panic("not a pitch"),
    highest: notation.parse_pitch(highest) else panic("not a pitch"),
  }
}

// Reads words such as "C G Am".
pub fn keys(words: Str) -> KeyList {
  :only(Set.of(words.words().map(word => notation.parse_listed_key(word) else panic("not a key"))))
}

pub fn lines(text: Str) -> List<List<u8>> { text.lines().map(line => copy line.bytes) }

// All but LF of the characters after which Unicode says that a new line must start (UAX #14).
pub const other_line_breaks: List<Text> = ["\r", "\u{b}", "\u{c}", "\u{85}", "\u{2028}", "\u{2029}"]
