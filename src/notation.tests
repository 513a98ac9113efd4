type WrittenPosition = Int where 0 <= it <= 69

test "each part of a note is read" {
  expect parse_symbol("Bb3/8.t~") == :note(Note {
    pitch: Notehead { position: 27, accidental: -1 },
    rhythm: Rhythm { value: :eighth, dots: 1, is_triplet: true },
    is_tied: true,
  })

  expect parse_symbol("r/2..") == :sign(:rest(Rhythm { value: :half, dots: 2 }))
  expect parse_symbol("||") == :sign(:barline(:double))
}

test "a repeat sign has just one spelling" {
  expect parse_symbol("|:") == :sign(:barline(:repeat_start))
  expect parse_symbol(":|") == :sign(:barline(:repeat_end))
  expect parse_symbol(":|:") == :sign(:barline(:repeat_both))
  expect parse_symbol(each(":", "::", "||:", ":||", ":||:", "|:|", "|::", "C4/4:|", "|:C4/4"))
    is none
}

test "each accidental is read" {
  expect ["Cbb4", "Cb4", "Cn4", "C4", "C#4", "C##4"]
      .filter_map(word => parse_pitch(word))
      .map(note => note.semitone())
    == [46, 47, 48, 48, 49, 50]
}

test "a malformed word is refused" {
  expect parse_symbol(each("", "/", "C4", "C/4", "4/4", "H4/4", "c4/4", "C10/4", "C-1/4")) is none
  expect parse_symbol(each("C###4/4", "C#b4/4", "C♯4/4", "é4/4", "Cé/4", "|||", "r/4~")) is none
  expect parse_symbol(each("C4/", "C4/3", "C4/4....", "C4/4t.", "C4/4~~", "C4/4tt", "C4/4.x"))
    is none
}

test "a note reads back as it was written" (
  position: WrittenPosition,
  accidental: Alteration?,
  rhythm: Rhythm,
  is_tied: Bool,
) {
  note: Symbol<Notehead> = :note(Note { pitch: Notehead { position, accidental }, rhythm, is_tied })
  expect parse_symbol(symbol_text(note)) == note
}

test "a word that's accepted is written as it was read" (word: Text) {
  if parse_symbol(word) is some(symbol) { expect symbol_text(symbol) == word }
}

test "every note and rest reads back as it was written" {
  rhythm = Rhythm { value: each(NoteValue.all), dots: each(0..4), is_triplet: each(false, true) }
  rest: Symbol<Notehead> = :sign(:rest(rhythm))
  expect parse_symbol(symbol_text(rest)) == rest

  accidentals: List<Alteration?> = [none, -2, -1, 0, 1, 2]
  for position in 0..70 {
    for accidental in accidentals {
      for is_tied in [false, true] {
        head = Notehead { position, accidental }
        note: Symbol<Notehead> = :note(Note { pitch: head, rhythm, is_tied })
        expect parse_symbol(symbol_text(note)) == note
      }
    }
  }
}

// Random text is seldom anything like a note, so this tries all that's one slip away from one.
test "a mistyped word is refused, or else written as it was read" {
  word = each("C4/4", "F##0/16..t~", "Bb9/breve.", "An3/1~", "r/8.t", "||", "|:", ":|", ":|:")
  for at in 0..=word.size {
    for typed in [
      "", "C", "H", "b", "n", "#", "0", "1", "6", "/", ".", "t", "~", "r", "|", ":", "-", "é",
    ] {
      for after in [word[at..], word[min(at + 1, word.size)..]] {
        mistyped = "{word[..at]}{typed}{after}"
        if parse_symbol(mistyped) is some(symbol) { expect symbol_text(symbol) == mistyped }
      }
    }
  }
}

test "every key reads back as it was written" {
  signature = Key { sharps: each(-14..=14), mode: each(Mode.all) }
  text = symbol_text(:key(signature))
  ["key", tonic, mode] = text.words().list() else panic("not a key line")
  expect parse_key(tonic, mode) == signature
}

test "a key is written as it was read" {
  tonic = each("C", "F#", "Bb", "Cb", "A#", "Fb", "B#")
  mode = each("major", "minor")
  expect parse_key(tonic, mode).map(found => symbol_text(:key(found))) == "key {tonic} {mode}"
}

expect parse_key("H", "major") is none and parse_key("C", "dorian") is none

test "a time is any two numbers above zero" {
  expect parse_time(each("6/8", "06/008")) == Time { beats: 6, unit: 8 }
  expect parse_time("{Int.max_value()}/7") == Time { beats: Int.max_value(), unit: 7 }
  expect parse_time(each("", "3", "3/", "0/4", "3/0", "-3/4", "3/4/4", "9223372036854775808/4"))
    is none
}

test "symbols on a line are spaced" {
  bar: Symbol<Notehead> = :sign(:barline(:single))
  expect page_text([bar, bar, :sign(:line_end), :sign(:line_end), bar]) == "| |\n\n|"
}
