import ./key { Key }
import ./pitch { Alteration }
import ./samples
import ./score { Barline, Note, Rhythm, Time }

fn parsed(text: Str) -> Exercise { parse(samples.lines(text), 10) }

test "lines, comments and times are kept" {
  body = "# Slowly\ngrade 2\nkey G major\ntime 6/8\n\nG4/4. F4/8~\nF4/4 ||\n"
  found = parsed("exercise A\n{body}")
  expect found.heading == "exercise A" and found.grade_name == "2" and found.grade_line_number == 12
  expect notation.page_text(found.page) == body
}

test "an old flag is dropped, but its line is counted" {
  found = parsed("exercise A\nflag too wide\ngrade 2\nr/4 |")
  expect notation.page_text(found.page) == "grade 2\nr/4 |\n"
  expect found.line_numbers == [12, 12, 13, 13, 13]
}

test "a bad line is refused, with its number" {
  (line, message) = each(
    ("C4/4", "there's no key before the first note"),
    ("r/4 C4", "'C4' isn't a note, a rest or a barline"),
    ("\u{a0}", "'\u{a0}' isn't a note, a rest or a barline"),
    ("key H major", "expected a key such as 'key F# minor'"),
    ("key C major C4/4", "expected a key such as 'key F# minor'"),
    ("time 3/0", "expected a time such as 'time 3/4'"),
    ("time 3/4 C4/4", "expected a time such as 'time 3/4'"),
    ("grade", "expected a grade such as 'grade 2'"),
    ("grade 2 C4/4", "expected a grade such as 'grade 2'"),
    ("grade 2", "there's a second grade"),
  )
  expect parsed("exercise A\ngrade 1\n{line}") fails Mistake { line_number: 12, message }
}

test "an exercise needs a grade" {
  expect parsed("exercise A\nkey C major\nC4/4") fails Mistake {
    line_number: 10,
    message: "there's no grade",
  }
}

test "text has to be UTF-8" {
  expect parse([copy "exercise A".bytes, ['#', 0xff]], 1) fails Mistake {
    line_number: 2,
    message: "the line isn't UTF-8",
  }
}

test "a CR among the spaces that end a line is only a space" {
  found = parsed("exercise A\r \ngrade 1\r \nr/4\r ")
  expect found.grade_name == "1" and notation.page_text(found.page) == "grade 1\r \nr/4\n"
}

type WrittenPosition = Int where 0 <= it <= 69
type Count = Int where 1 <= it <= 64

type Word = note(WrittenPosition, Alteration?, Rhythm, Bool) | rest(Rhythm) | barline(Barline)
type Line = music(Word, List<Word>) | key(Key) | time(Count, Count) | comment(Text) | blank

fn Word.symbol(self) -> Symbol<Notehead> {
  match self {
    :note(position, accidental, rhythm, is_tied) =>
      :note(Note { pitch: Notehead { position, accidental }, rhythm, is_tied })
    :rest(rhythm) => :sign(:rest(rhythm))
    :barline(barline) => :sign(:barline(barline))
  }
}

fn on_one_line(text: Str) -> Text {
  var line = text.replace("\n", "")
  for separator in samples.other_line_breaks { line = line.replace(separator, "") }
  line
}

// A note needs a space between it and the #.
fn commented(text: Str) -> Text {
  word = text.words().first() else ""
  is_note = notation.parse_symbol(word.trim_start_chars("#")) is some(:note(_))
  " #{if is_note { " " } else { "" }}{text}"
}

fn Line.symbols(self) -> List<Symbol<Notehead>> {
  match self {
    :music(first, others) => [first.symbol()] + others.map(word => word.symbol())
    :key(signature) => [:key(signature)]
    :time(beats, unit) => [:sign(:time(Time { beats, unit }, Frozen.of("time {beats}/{unit}")))]
    :comment(text) => [:sign(:text(commented(on_one_line(text))))]
    :blank => [:sign(:text(""))]
  }
}

test "a whole page reads back as the same symbols" (
  first_key: Key,
  above_grade: List<Line>,
  below_grade: List<Line>,
) {
  var lines = [Line.key(first_key).symbols()] + above_grade.map(line => line.symbols())
  lines.push([:sign(:text("grade 3"))])
  lines.append(below_grade.map(line => line.symbols()))

  var page = List<Symbol<Notehead>>(), line_numbers = List<Int>()
  for index, symbols in lines {
    page.append(symbols + [:sign(:line_end)])
    line_numbers.append(List.filled(symbols.size + 1, 11 + index))
  }

  expect parsed("exercise A\n{notation.page_text(page)}") == Exercise {
    heading: "exercise A",
    grade_name: "3",
    grade_line_number: 12 + above_grade.size,
    page,
    line_numbers,
  }
}

type SharpCount = Int where 1 <= it <= 4

// What makes a word less than exactly a note.
type Slip = space_before | no_length | stray_mark

fn Slip.applied(self, word: Str) -> Text {
  match self {
    :space_before => " {word}"
    :no_length => word.cut('/').0
    :stray_mark => "{word},"
  }
}

test "sharps before a note are a mistake anywhere, and before anything else start a comment" (
  count: SharpCount,
  word: Word,
  slip: Slip?,
  others: List<Word>,
) {
  written = notation.page_text([word.symbol()])
  first = "{"#".repeat(count)}{if slip is some(made) { made.applied(written) } else { written }}"
  rest = notation.page_text(others.map(other => other.symbol()))
  top = "exercise A\ngrade 1\nkey C major\n"
  for space in [" ", "\t", "  "] {
    for line in [first, "{first}{space}{rest}", "{space}{first}{space}{rest}"] {
      if word is :note(_, _, _, _) and slip is none {
        message = "'{first}' isn't a note, a rest or a barline"
        expect parsed("{top}{line}") fails Mistake { line_number: 13, message }
        expect parsed("{top}| {line}") fails Mistake { line_number: 13, message }
      } else {
        expect parsed("{top}{line}").page.has(:sign(:text(line)))
      }
    }
  }
}
