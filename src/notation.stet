// Reads and writes the words of the text notation. README.md describes it.
import ./key { Key, Mode }
import ./pitch { Alteration, Letter, Pitch }
import ./score { Barline, Dots, Note, NoteValue, Notehead, Positive, Rhythm, Symbol, Time }

table accidental_text(alteration: Alteration) -> Str {
  -2 => "bb"
  -1 => "b"
  0  => "n"
  1  => "#"
  2  => "##"
}

const alterations: List<Alteration> = [-2, -1, 0, 1, 2]

// Reads a name with no octave, such as "F" or "F#".
fn parse_name(name: Str) -> (Letter, Alteration?)? {
  first = try name.get(0)
  letter = try Letter.all.first_where(letter => letter.symbol == Char(first))
  sign = name[1..]
  if sign.is_empty() { return (letter, none) }

  (letter, try alterations.first_where(alteration => accidental_text(alteration) == sign))
}

fn parse_notehead(word: Str) -> Notehead? {
  octave = try (try word.bytes.last()).to_digit(10)
  (letter, accidental) = try parse_name(word[..word.size - 1])
  Notehead { position: 7 * Int(octave) + Int(letter), accidental }
}

// Reads a pitch that stands alone, with no key signature, such as "Bb3".
pub fn parse_pitch(word: Str) -> Pitch? {
  claim if result is some(note) { pitch.is_written(note.position) }

  head = try parse_notehead(word)
  Pitch { position: head.position, alteration: head.accidental else 0 }
}

// Reads the two words of a key such as "F# minor".
pub fn parse_key(tonic: Str, mode: Str) -> Key? {
  (letter, accidental) = try parse_name(tonic)
  key.on_tonic(letter, accidental else 0, try Mode.from_name(mode))
}

// Reads a key of a grade's list, such as "Bb" or "F#m".
pub fn parse_listed_key(word: Str) -> Key? {
  if word.strip_suffix("m") is some(tonic) { return parse_key(tonic, "minor") }
  parse_key(word, "major")
}

// Reads a time signature such as "6/8".
pub fn parse_time(word: Str) -> Time? {
  (beats, some(unit)) = word.cut('/') else return none
  Time {
    beats: try Positive.of(try beats.parse_digits(10)),
    unit: try Positive.of(try unit.parse_digits(10)),
  }
}

fn parse_rhythm(word: Str) -> Rhythm? {
  dotted = word.trim_suffix("t")
  dots_at = dotted.find_or_end('.')
  value = try NoteValue.all.first_where(value => value.written == dotted[..dots_at])
  dots = try Dots.of(dotted.size - dots_at)
  if dotted[dots_at..] != ".".repeat(dots) { return none }

  Rhythm { value, dots, is_triplet: word.ends_with("t") }
}

// Reads a note, a rest or a barline.
pub fn parse_symbol(word: Str) -> Symbol<Notehead>? {
  claim if result is some(:note(note)) { pitch.is_written(note.pitch.position) }

  if Barline.all.first_where(barline => barline.written == word) is some(barline) {
    return :sign(:barline(barline))
  }

  (head, some(tail)) = word.cut('/') else return none
  if head == "r" { return :sign(:rest(try parse_rhythm(tail))) }

  rhythm = try parse_rhythm(tail.trim_suffix("~"))
  :note(Note { pitch: try parse_notehead(head), rhythm, is_tied: tail.ends_with("~") })
}

fn name_text(head: Notehead) -> Text {
  sign = if head.accidental is some(alteration) { accidental_text(alteration) } else { "" }
  "{pitch.letter_at(head.position).symbol}{sign}"
}

fn notehead_text(head: Notehead) -> Text { "{name_text(head)}{pitch.octave_at(head.position)}" }

// Outside the music, a natural needs no sign.
fn standing_alone(note: Pitch) -> Notehead {
  Notehead {
    position: note.position,
    accidental: if note.alteration == 0 { none } else { note.alteration },
  }
}

pub fn pitch_text(note: Pitch) -> Text { notehead_text(standing_alone(note)) }

pub fn key_text(signature: Key) -> Text {
  "{name_text(standing_alone(signature.tonic()))} {signature.mode.name}"
}

fn rhythm_text(rhythm: Rhythm) -> Text {
  triplet = if rhythm.is_triplet { "t" } else { "" }
  "{rhythm.value.written}{".".repeat(rhythm.dots)}{triplet}"
}

fn symbol_text(symbol: Symbol<Notehead>) -> Text {
  match symbol {
    :note(note) => {
      tie = if note.is_tied { "~" } else { "" }
      "{notehead_text(note.pitch)}/{rhythm_text(note.rhythm)}{tie}"
    }
    :key(signature) => "key {key_text(signature)}"
    :sign(:rest(rhythm)) => "r/{rhythm_text(rhythm)}"
    :sign(:barline(barline)) => barline.written
    :sign(:time(_, line)) => line
    :sign(:text(text)) => text
    :sign(:line_end) => "\n"
  }
}

// Writes the symbols out, with one space between those on a line.
pub fn page_text(page: [Symbol<Notehead>]) -> Text {
  var text = "", is_line_start = true
  for symbol in page {
    is_line_end = symbol is :sign(:line_end)
    if not is_line_start and not is_line_end { text.push(' ') }
    text.add(symbol_text(symbol))
    is_line_start = is_line_end
  }

  text
}
