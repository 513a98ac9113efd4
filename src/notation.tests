type WrittenPosition = Int where 0 <= it <= 69

test "each part of a note is read" {
  expect parse_symbol("Bb3/8.t~") == :note(Note {
    pitch: Notehead { position: 27, accidental: -1 },
    rhythm: Rhythm { value: :eighth, dots: 1, is_triplet: true },
    is_tied: true,
  })

  expect parse_symbol("r/2..") == :sign(:rest(Rhythm { value: :half, dots: 2 }))
  expect parse_symbol("||") == :sign(:barline(:double))
}

test "each accidental is read" {
  expect ["Cbb4", "Cb4", "Cn4", "C4", "C#4", "C##4"]
      .filter_map(word => parse_pitch(word))
      .map(note => note.semitone())
    == [46, 47, 48, 48, 49, 50]
}

test "a malformed word is refused" {
  expect parse_symbol(each("", "/", "C4", "C/4", "4/4", "H4/4", "c4/4", "C10/4", "C-1/4")) is none
  expect parse_symbol(each("C###4/4", "C#b4/4", "C♯4/4", "é4/4", "Cé/4", "|||", "r/4~")) is none
  expect parse_symbol(each("C4/", "C4/3", "C4/4....", "C4/4t.", "C4/4~~", "C4/4tt", "C4/4.x"))
    is none
}

test "a note reads back as it was written" (
  position: WrittenPosition,
  accidental: Alteration?,
  rhythm: Rhythm,
  is_tied: Bool,
) {
  note: Symbol<Notehead> = :note(Note { pitch: Notehead { position, accidental }, rhythm, is_tied })
  expect parse_symbol(symbol_text(note)) == note
}

test "a word that's accepted is written as it was read" (word: Text) {
  if parse_symbol(word) is some(symbol) { expect symbol_text(symbol) == word }
}

test "a key is written as it was read" {
  tonic = each("C", "F#", "Bb", "Cb", "A#", "Fb", "B#")
  mode = each("major", "minor")
  expect parse_key(tonic, mode).map(found => symbol_text(:key(found))) == "key {tonic} {mode}"
}

expect parse_key("H", "major") is none and parse_key("C", "dorian") is none

test "symbols on a line are spaced" {
  bar: Symbol<Notehead> = :sign(:barline(:single))
  expect page_text([bar, bar, :sign(:line_end), :sign(:line_end), bar]) == "| |\n\n|"
}
