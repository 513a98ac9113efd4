// These tests run the real main on a simulated machine. They're grouped by subject.
import server/scenarios { CommandResult, becomes_true, run_command, start_command, write_file }

const narrow_ranges = "grade 1 C4 G5\n"
const wide_ranges = "grade 1 G3 C6\ngrade 2 E3 E6\n"
const clarinet_ranges = "grade 1 G3 A4\ngrade 2 F3 G5\ngrade 3 E3 C6\n"
const octave_ranges = "grade 1 G3 A4\ngrade 2 C4 C5\ngrade 3 E3 C6\n"
const keyed_ranges = """
  grade 1 G3 A4 keys C G F Am
  grade 2 F3 G5 keys C G F D Bb Am Em Dm
  grade 3 E3 C6
  grade 6 E3 G6 keys E Ab Db B F#m Bbm
  """

const minuet = "exercise Minuet\ngrade 1\nkey F major\nF4/4 Bn4/2~ | B4/4 B4/2 ||\n"
const minuet_in_g = "exercise Minuet\ngrade 1\nkey G major\nG4/4 C#5/2~ | C5/4 Cn5/2 ||\n"
const leap = "exercise Leap\ngrade 1\nkey C major\nC4/2 C6/2\n"
const leap_reason = "no octave of D4 to D6 fits grade 1's range of C4 to G5"
const leap_in_d = "exercise Leap\nflag {leap_reason}\ngrade 1\nkey D major\nD4/2 D6/2\n"
const glad = "exercise Glad\ngrade 1\nkey F major\nF3/4 A3/4 C4/2 ||\n"
const next_in_c = "exercise Next\ngrade 1\nkey C major\nC4/1 ||\n"
const next_in_d = "exercise Next\ngrade 1\nkey D major\nD4/1 ||\n"
const broken_tie = "a tie doesn't lead to a note of the same pitch"
const two_pitches = "a tie gives a repeated note two pitches"

// Sets up a machine with the files `ranges` and `minuet`. A test only calls this itself if it has
// to work the machine's disk or pipes.
fn on_machine(ranges: Str, scene: fn()) {
  files = [("ranges", ranges), ("minuet", minuet[..])]
  scenarios.run(main, autostart: false, files: files.map(x => (x.0, x.1.bytes)), scene)
}

// Runs the command to its end.
fn transpose(arguments: Str, input: Str = "", ranges: Str = narrow_ranges) -> CommandResult {
  var ended: CommandResult? = none
  on_machine(ranges, () => { ended = run_command(arguments, input: input) })
  ended else panic("the command didn't run")
}

// What standard error holds after these messages.
fn messages(texts: [Str]) -> Text { texts.map(text => "transpose: {text}\n").join("") }

// A file may start at any line of a joined one, and an empty file may be just its mark.
type MarkCount = Int where 0 <= it <= 2

fn with_marks(text: Str, counts: [MarkCount]) -> Text {
  var marked = ""
  for at, line in text.lines() { marked.add("{"\u{feff}".repeat(counts[at])}{line}\n") }
  marked
}

type ReturnCount = Int where 0 <= it <= 4

table OldFlag | line: Str {
  bare        | "flag\n"
  worded      | "flag too wide\n"
  indented    | " \tflag\tC4/4 # exercise\n"
}

// --- The command line ---

test "exercises come from a file or from standard input" with scenarios {
  expected = CommandResult { stdout: minuet_in_g }
  expect transpose("up M2 --ranges ranges minuet") == expected
  expect transpose("up major-second -r ranges -", minuet) == expected
  expect transpose("up M2 -r ranges", minuet.replace("\n", "\r\n")) == expected
  expect transpose("up M2 -r ranges", minuet.trim_end()) == expected
  expect transpose("up M2 -r ranges", "\u{feff}{minuet}") == expected
  expect transpose("up M2 -r ranges", "") == CommandResult {}
}

test "a wrong command line is refused" with scenarios {
  arguments = each("", "up M2 minuet", "sideways M2 -r ranges", "M2 -r ranges")
  ended = transpose(arguments)
  expect ended.exit_code == 2 and ended.stdout == "" and ended.stderr != ""
}

test "--nearby takes a whole number from 0 to 6" with scenarios {
  for number in 0..=6 {
    expect transpose("up M2 -r ranges minuet --nearby {number}")
      == CommandResult { stdout: minuet_in_g }
  }

  for word in ["7", "-1", "1.5", "two", "", "99999999999999999999"] {
    ended = transpose("up M2 -r ranges minuet --nearby {word}")
    expect ended.exit_code == 2 and ended.stdout == "" and ended.stderr.contains("--nearby")
  }
}

test "nothing is printed if the command can't start" with scenarios {
  (arguments, message) = each(
    ("up P3 -r ranges minuet", "'P3' isn't an interval such as M2, P5 or minor-third"),
    ("up M2 -r x minuet", "\"x\": no such file or folder"),
    ("up M2 -r ranges x", "\"x\": no such file or folder"),
    ("up M2 -r minuet minuet", "the ranges file, line 1: expected a range such as 'grade 1 E3 C5'"),
  )
  expect transpose(arguments) == CommandResult { exit_code: 2, stderr: messages([message]) }
}

test "a mistake in a list of keys stops the run" with scenarios {
  ranges = "grade 1 G3 A4 keys C G F Am\ngrade 2 F3 G5 keys C G#m G#\n"
  expect transpose("up M2 -r ranges", glad, ranges) == CommandResult {
    exit_code: 2,
    stderr: messages(["the ranges file, line 2: 'G#' has more than seven sharps or flats"]),
  }
}

// --- The stream of exercises, and exit codes ---

test "a flag gives exit code 1, and later exercises go on" with scenarios {
  expect transpose("up M2 -r ranges", "# Book\n{leap}{minuet}") == CommandResult {
    exit_code: 1,
    stdout: "# Book\n{leap_in_d}{minuet_in_g}",
    stderr: messages(["line 2: flagged 'exercise Leap': {leap_reason}"]),
  }
}

test "a mistake gives exit code 2, and loses only its own exercise" with scenarios {
  input = "{minuet}exercise Typo\nH4/4\n{leap}"
  expect transpose("up M2 -r ranges", input) == CommandResult {
    exit_code: 2,
    stdout: "{minuet_in_g}{leap_in_d}",
    stderr: messages([
      "line 6: left out 'exercise Typo': 'H4/4' isn't a note, a rest or a barline",
      "line 7: flagged 'exercise Leap': {leap_reason}",
    ]),
  }
}

test "an exercise is printed as soon as the next begins" with scenarios {
  on_machine(narrow_ranges, () => {
    process = start_command("up M2 -r ranges")
    process.type_text("{minuet}exercise Next\n")
    expect becomes_true(1s, () => process.stdout() == minuet_in_g)
    process.type_text("grade 1\n")
    process.close_input()
    expect process.wait_for_exit(1s) == 0
  })
}

test "a reader that goes away ends the tool quietly" with scenarios {
  on_machine(narrow_ranges, () => {
    process = start_command("up M2 -r ranges minuet")
    process.close_output()
    expect process.wait_for_exit(1m) == 141
    expect process.stderr() == ""
  })
}

test "if reading fails part way, only whole exercises are printed, and it says so" with scenarios {
  // The comments make the book too long for one read.
  padding = "# {"-".repeat(100_000)}\n"
  rewritten = "{minuet_in_g}{padding}"
  on_machine(narrow_ranges, () => {
    write_file("book", "{minuet}{padding}".repeat(3))
    var counts_printed = Set<Int>()
    for good_calls in 0..20 {
      scenarios.main_host().edit_disk(disk => { disk.failing_calls = [good_calls] })
      ended = run_command("up M2 -r ranges book")
      count = ended.stdout.count("exercise")
      expect ended.stdout == rewritten.repeat(count)
      expect ended.exit_code == if count == 3 { 0 } else { 2 }
      expect (ended.stderr == "") == (count == 3)
      counts_printed.add(count)
    }

    expect counts_printed == Set.of([0, 1, 2, 3])
  })
}

// --- Line ends and byte-order marks ---

test "lines that end with CR CR LF all come out with LF alone" with scenarios {
  top = "# Book one\n\nexercise Twice\ngrade 1\n# slowly\n"
  input = "{top}key C major\ntime 4/4\nC4/2 F#4/2 ||\n".replace("\n", "\r\r\n")
  expect transpose("up M2 -r ranges", input, wide_ranges)
    == CommandResult { stdout: "{top}key D major\ntime 4/4\nD4/2 G#4/2 ||\n" }
}

test "CRs that end lines change nothing, even with no LF after the last" (
  counts: [ReturnCount; 13],
  has_last_feed: Bool,
) with scenarios {
  lines = "# Book \n\n{leap}flag old\n\n{minuet}time 2/4\t".lines()
  var input = ""
  for at, line in lines { input.add("{line}{"\r".repeat(counts[at])}\n") }
  if not has_last_feed { _ = input.pop() }

  expect transpose("up M2 -r ranges", input) == CommandResult {
    exit_code: 1,
    stdout: "# Book \n\n{leap_in_d}\n{minuet_in_g}time 2/4\t\n",
    stderr: messages(["line 3: flagged 'exercise Leap': {leap_reason}"]),
  }
}

test "lines that end with CR alone can't hide an exercise in a comment or a flag" with scenarios {
  hidden = minuet.replace("\n", "\r")
  (input, place) = each(
    ("# Book\r{hidden}", "line 1: left out all before the first exercise"),
    ("{minuet}# Next\r{hidden}", "line 5: left out 'exercise Minuet'"),
    ("{minuet}flag old\r{hidden}", "line 5: left out 'exercise Minuet'"),
  )
  expect transpose("up M2 -r ranges", input) == CommandResult {
    exit_code: 2,
    stderr: messages(["{place}: a line has to end with LF or CR LF, and not CR alone"]),
  }
}

test "a word processor's line break can't hide notes in a comment or a flag" with scenarios {
  line = each("# Slowly", "flag old")
  problem = "a line has to end with LF or CR LF, and not U+2028"
  expect transpose("up M2 -r ranges", "{minuet}{line}\u{2028}A4/1 ||\n") == CommandResult {
    exit_code: 2,
    stderr: messages(["line 5: left out 'exercise Minuet': {problem}"]),
  }
}

test "books that each start with a byte-order mark can be joined" with scenarios {
  title = each("", "# Book\n")
  expect transpose("up M2 -r ranges", "\u{feff}{title}{minuet}".repeat(2))
    == CommandResult { stdout: "{title}{minuet_in_g}".repeat(2) }
}

test "byte-order marks that start lines change nothing" (
  in_book: [MarkCount; 12],
  in_ranges: [MarkCount; 3],
) with scenarios {
  ranges = with_marks("grade 2 C4 C6\n# Low\ngrade 1 C4 G5\n", in_ranges)
  input = with_marks("# Book\n{leap}flag old\n\n{minuet}time 2/4\n", in_book)
  expect transpose("up M2 -r ranges", input, ranges) == CommandResult {
    exit_code: 1,
    stdout: "# Book\n{leap_in_d}\n{minuet_in_g}time 2/4\n",
    stderr: messages(["line 2: flagged 'exercise Leap': {leap_reason}"]),
  }
}

test "both files may have byte-order marks and CR LF, and extra spaces are dropped" with scenarios {
  ranges = "\u{feff}#F4/2 is only a comment here\r\ngrade 3 E3 C6\r\n"
  input = "\u{feff}# Book one\r\nexercise One\r\ngrade 3\r\nkey D major\r\n  D6/2   F6/2 ||\r\n"
    + "\u{feff}exercise Two\r\ngrade 3\r\nkey E minor\r\nE5/2 D#5/2 ||"
  expect transpose("down M9 -r ranges", input, ranges) == CommandResult {
    stdout: "# Book one\nexercise One\ngrade 3\nkey C major\nC5/2 E5/2 ||\n"
      + "exercise Two\ngrade 3\nkey D minor\nD4/2 C#4/2 ||\n",
  }
}

// --- Comments and old flags ---

test "a line that starts with a sharp before its note is a mistake" with scenarios {
  top = "grade 1\nkey C major\n"
  problem = "isn't a note, a rest or a barline"
  input = "exercise Slip\n{top}time 4/4\nC4/1 |\n#F4/2 G4/2 |\nC4/1 ||\n"
    + "exercise Double\n{top}C4/1 |\n  ##F4/2.~ F4/4 ||\n{next_in_c}"
  expect transpose("up M2 -r ranges", input, wide_ranges) == CommandResult {
    exit_code: 2,
    stdout: next_in_d,
    stderr: messages([
      "line 6: left out 'exercise Slip': '#F4/2' {problem}",
      "line 12: left out 'exercise Double': '##F4/2.~' {problem}",
    ]),
  }
}

test "a misplaced sharp is a mistake before any exercise, but not in the ranges file"
    with scenarios {
  ranges = "#F4/2 is the lowest\ngrade 1 G3 C6\n"
  expect transpose("up M2 -r ranges", "#F4/2 G4/2 |\n{next_in_c}", ranges) == CommandResult {
    exit_code: 2,
    stdout: next_in_d,
    stderr: messages([
      "line 1: left out all before the first exercise: expected a line such as 'exercise Minuet'",
    ]),
  }
}

test "a flag before the first exercise is dropped, and the comments are kept" with scenarios {
  input = "# Book one\nflag check the ranges\n\n{next_in_c}"
  expect transpose("up M2 -r ranges", input, wide_ranges)
    == CommandResult { stdout: "# Book one\n\n{next_in_d}" }
}

test "flag lines change nothing but line numbers, wherever they are" (flags: [List<OldFlag>; 12])
    with scenarios {
  lines = "# Book\n\n# One\n{leap}{minuet}".lines()
  var input = "", leap_line = 0
  for at, above in flags {
    for flag in above { input.add(flag.line) }
    if lines.get(at) is some(line) { input.add("{line}\n") }
    if lines.get(at) == "exercise Leap" { leap_line = input.count("\n") }
  }

  expect transpose("up M2 -r ranges", input) == CommandResult {
    exit_code: 1,
    stdout: "# Book\n\n# One\n{leap_in_d}{minuet_in_g}",
    stderr: messages(["line {leap_line}: flagged 'exercise Leap': {leap_reason}"]),
  }
}

// --- Spelling and accidentals ---

test "the output can be moved back down" with scenarios {
  expect transpose("down M2 -r ranges", minuet_in_g)
    == CommandResult { stdout: minuet.replace("B4/2 ||", "Bb4/2 ||") }
}

test "an accidental is canceled in print, even after a change of key in its bar" with scenarios {
  top = "exercise A\ngrade 1\n"
  expect transpose("up M2 -r ranges", "{top}key C major\nF#4/2\nkey F major\nFn4/2 |\n")
    == CommandResult { stdout: "{top}key D major\nG#4/2\nkey G major\nGn4/2 |\n" }
}

test "a sharp in the input lasts through a change of key" with scenarios {
  top = "exercise Turn\ngrade 1\n"
  input = "{top}key C major\ntime 4/4\nF#4/2\nkey F major\nF4/2 | F4/1 ||\n"
  expect transpose("up M2 -r ranges", input, wide_ranges)
    == CommandResult { stdout: "{top}key D major\ntime 4/4\nG#4/2\nkey G major\nG#4/2 | G4/1 ||\n" }
}

test "a natural lasts through a change of key, which other notes follow at once" with scenarios {
  top = "exercise Natural\ngrade 2\n"
  input = "{top}key G major\ntime 4/4\nFn4/4\nkey D major\nF4/4 F5/4 C5/4 | F4/1 ||\n"
  expect transpose("up P5 -r ranges", input, wide_ranges) == CommandResult {
    stdout: "{top}key D major\ntime 4/4\nCn5/4\nkey A major\nCn5/4 C6/4 G5/4 | C5/1 ||\n",
  }
}

test "a book can go down an interval that's in words, and respell a key" with scenarios {
  book = "exercise Waltz\ngrade 3\nkey Eb major\ntime 3/4\n"
    + "E4/4 G4/4 An4/4~ | A4/4 A4/4 B4/4 | Db5/2. ||\n"
    + "exercise Bright\ngrade 3\nkey C# major\nC5/4 E5/4 F##5/4 G5/4 ||\n"
  expect transpose("down minor-third -r ranges", book, octave_ranges) == CommandResult {
    stdout: "exercise Waltz\ngrade 3\nkey C major\ntime 3/4\n"
      + "C4/4 E4/4 F#4/4~ | F4/4 Fn4/4 G4/4 | Bb4/2. ||\n"
      + "exercise Bright\ngrade 3\nkey Bb major\nB4/4 D5/4 En5/4 F5/4 ||\n",
  }
}

test "a triple sharp takes the next letter, and a tie keeps its first spelling" with scenarios {
  top = "exercise Sharps\ngrade 3\n"
  input = "{top}key C major\ntime 4/4\nF##4/4 G4/4 Bb4/4 B#4/4 | r/2 F#4/2~ | Gb4/1 ||\n"
  expect transpose("up A1 -r ranges", input, octave_ranges) == CommandResult {
    stdout: "{top}key C# major\ntime 4/4\nG4/4 G4/4 Bn4/4 B##4/4 | r/2 F##4/2~ | F4/1 ||\n",
  }
}

// --- Bars ---

test "bars that are short, exactly full or in no time are printed" with scenarios {
  (in_c, in_d) = each(
    (
      "time 3/4\nG4/4 | C5/8t B4/8t A4/8t G4/4.. F#4/16 | r/1 |\n"
        + "E4/4.t E4/4 r/8... D4/64~ | D4/4 C4/4 ||\n",
      "time 3/4\nA4/4 | D5/8t C5/8t B4/8t A4/4.. G#4/16 | r/1 |\n"
        + "F4/4.t F4/4 r/8... E4/64~ | E4/4 D4/4 ||\n",
    ),
    (
      "C4/breve D4/1 |\ntime 2/4\nE4/2 |\ntime 4/2\nF4/1\ntime 3/8\nG4/1 | C4/4. ||\n",
      "D4/breve E4/1 |\ntime 2/4\nF4/2 |\ntime 4/2\nG4/1\ntime 3/8\nA4/1 | D4/4. ||\n",
    ),
  )
  top = "exercise A\ngrade 1\n"
  expect transpose("up M2 -r ranges", "{top}key C major\n{in_c}", wide_ranges)
    == CommandResult { stdout: "{top}key D major\n{in_d}" }
}

test "a bar that's too long loses its own exercise, and the next has no time" with scenarios {
  (music, line_number, time) = each(
    ("key A minor\ntime 3/4\nA4/4 B4/4 G#4/4\nG#4/4 A4/2 ||", 6, "3/4"),
    ("key C major\ntime 2/4\nC4/2 | C4/8t D4/8t\nE4/8t r/4\nG4/64t\nA4/64t", 7, "2/4"),
    ("key C major\ntime 2/4\nC4/4 D4/4\ntime 4/4\nE4/2 ||", 7, "2/4"),
    ("key C major\ntime 3/4\nr/1 |\nr/1\nC4/4 ||", 6, "3/4"),
    ("key C major\ntime 3/4\nC4/1 ||", 5, "3/4"),
  )
  next = "exercise Next\ngrade 1\n"
  input = "exercise Slip\ngrade 1\n{music}\n{next}key C major\nC4/1 E4/1 ||\n"
  expect transpose("up M2 -r ranges", input, wide_ranges) == CommandResult {
    exit_code: 2,
    stdout: "{next}key D major\nD4/1 F4/1 ||\n",
    stderr: messages([
      "line {line_number}: left out 'exercise Slip': the bar is too long for {time}",
    ]),
  }
}

test "a bar between repeat signs can be too long" with scenarios {
  top = "grade 2\nkey C major\ntime 2/4\n"
  input = "exercise Full\n{top}|: C4/4 D4/4\nE4/2 :|\nexercise Next\n{top}C4/4 D4/4 :| E4/2 ||\n"
  expect transpose("up M2 -r ranges", input, clarinet_ranges) == CommandResult {
    exit_code: 2,
    stdout: "exercise Next\ngrade 2\nkey D major\ntime 2/4\nD4/4 E4/4 :| F4/2 ||\n",
    stderr: messages(["line 6: left out 'exercise Full': the bar is too long for 2/4"]),
  }
}

// --- A grade's range and keys ---

test "a key takes its listed spelling, and a grade with no list allows any" with scenarios {
  input = "exercise Sarabande\ngrade 6\nkey E major\ntime 3/4\n"
    + "E4/4 G4/4 A#4/4~ | A4/4 B4/4 An4/4 | G4/2. ||\n"
    + "exercise No list\ngrade 3\nkey E major\nE4/4 A#4/4 B4/4 ||\n"
  expect transpose("up M6 -r ranges", input, keyed_ranges) == CommandResult {
    stdout: "exercise Sarabande\ngrade 6\nkey Db major\ntime 3/4\n"
      + "D5/4 F5/4 Gn5/4~ | G5/4 A5/4 Gb5/4 | F5/2. ||\n"
      + "exercise No list\ngrade 3\nkey C# major\nC5/4 F##5/4 G5/4 ||\n",
  }
}

test "a key in the wrong mode is flagged, and its octave is still chosen" with scenarios {
  reason = "E minor is not among grade 1's keys"
  input = "exercise Sad\ngrade 1\nkey D minor\ntime 3/4\nD5/4 E5/4 F5/4 | C#5/4 D5/2 ||\n{glad}"
  expect transpose("up M2 -r ranges", input, keyed_ranges) == CommandResult {
    exit_code: 1,
    stdout: "exercise Sad\nflag {reason}\ngrade 1\nkey E minor\ntime 3/4\n"
      + "E4/4 F4/4 G4/4 | D#4/4 E4/2 ||\n"
      + "exercise Glad\ngrade 1\nkey G major\nG3/4 B3/4 D4/2 ||\n",
    stderr: messages([
      "line 1: put 'exercise Sad' down 1 octave to fit grade 1",
      "line 1: flagged 'exercise Sad': {reason}",
    ]),
  }
}

test "a range goes by sound, and a flagged note may be printed above octave 9" with scenarios {
  wide = "no octave of G4 to B5 fits grade 1's range of G3 to A4"
  ends = "no octave of G0 to F#10 fits grade 3's range of E3 to C6"
  input = "exercise Wide\nflag from an earlier run\ngrade 1\nkey C major\nC4/2 E5/2 ||\n"
    + "exercise Edge\ngrade 2\nkey F# major\nE3/2 F3/2 ||\n"
    + "exercise Ends\ngrade 3\nkey C major\nC0/2 B9/2 ||\n"
  expect transpose("up P5 -r ranges", input, octave_ranges) == CommandResult {
    exit_code: 1,
    stdout: "exercise Wide\nflag {wide}\ngrade 1\nkey G major\nG4/2 B5/2 ||\n"
      + "exercise Edge\ngrade 2\nkey C# major\nB3/2 C4/2 ||\n"
      + "exercise Ends\nflag {ends}\ngrade 3\nkey G major\nG0/2 F10/2 ||\n",
    stderr: messages([
      "line 1: flagged 'exercise Wide': {wide}",
      "line 10: flagged 'exercise Ends': {ends}",
    ]),
  }
}

// --- Nearby keys ---

test "a nearby key saves one exercise, and one that fits is left alone" with scenarios {
  input = "exercise Jig\ngrade 1\nkey C major\ntime 3/4\nC4/4 E4/4 F#4/4 | G4/2 Fn4/4 | E4/2. ||\n"
    + "exercise Fits already\ngrade 2\nkey Bb major\nB3/4 D4/4 F4/2 ||\n"
  expect transpose("up M6 --nearby 2 -r ranges", input, keyed_ranges) == CommandResult {
    stdout: "exercise Jig\ngrade 1\nkey G major\ntime 3/4\nG3/4 B3/4 C#4/4 | D4/2 C4/4 | B3/2. ||\n"
      + "exercise Fits already\ngrade 2\nkey G major\nG4/4 B4/4 D5/2 ||\n",
    stderr: messages([
      "line 1: put 'exercise Jig' down 2 semitones and down 1 octave to fit grade 1",
    ]),
  }
}

test "of two tries as near, fewer octaves win, then the plainer key, then down" with scenarios {
  input = "exercise Down before up\ngrade 2\nkey E major\nE4/4 G4/4 B4/4 Dn5/4 ||\n"
    + "exercise Plainer key\ngrade 2\nkey A major\nA4/4 C5/4 D#5/4 E5/4 ||\n"
    + "exercise Fewer octaves\ngrade 2\nkey E major\nE3/4 D3/4 E3/2 ||\n"
  expect transpose("up M2 --nearby 3 -r ranges", input, keyed_ranges) == CommandResult {
    stdout: "exercise Down before up\ngrade 2\nkey F major\nF4/4 A4/4 C5/4 Eb5/4 ||\n"
      + "exercise Plainer key\ngrade 2\nkey C major\nC5/4 E5/4 F#5/4 G5/4 ||\n"
      + "exercise Fewer octaves\ngrade 2\nkey G major\nG3/4 F3/4 G3/2 ||\n",
    stderr: messages([
      "line 1: put 'exercise Down before up' down 1 semitone to fit grade 2",
      "line 5: put 'exercise Plainer key' up 1 semitone to fit grade 2",
      "line 9: put 'exercise Fewer octaves' up 1 semitone to fit grade 2",
    ]),
  }
}

test "a nearby key can fit the range of a grade that lists no keys" with scenarios {
  ranges = "grade 1 G3 A4\n"
  input = "exercise Wide\ngrade 1\nkey F major\ntime 4/4\nG4/4 C5/4 F5/4 G#5/4 | G5/2 F5/2 ||\n"
  expect transpose("up M2 --nearby 6 -r ranges", input, ranges) == CommandResult {
    stdout: "exercise Wide\ngrade 1\nkey Gb major\ntime 4/4\nA3/4 D4/4 G4/4 An4/4 | A4/2 G4/2 ||\n",
    stderr: messages([
      "line 1: put 'exercise Wide' down 1 semitone and down 1 octave to fit grade 1",
    ]),
  }
}

test "all of an exercise's keys move together, with a tie between them" with scenarios {
  top = "exercise Shade\ngrade 2\n"
  input = "{top}key C major\ntime 2/4\nE4/4 G4/4~ |\nkey C minor\nG4/4 E4/4 | Bn3/4 C4/4 ||\n"
  expect transpose("up P5 --nearby 5 -r ranges", input, keyed_ranges) == CommandResult {
    stdout: "{top}key D major\ntime 2/4\nF4/4 A4/4~ |\nkey D minor\nA4/4 F4/4 | C#4/4 D4/4 ||\n",
    stderr: messages(["line 1: put 'exercise Shade' down 5 semitones to fit grade 2"]),
  }
}

test "a nearby key saves an exercise that repeats" with scenarios {
  top = "exercise Jig\ngrade 1\nkey G major\ntime 6/8\n"
  input = "{top}|: G4/4 A4/8 B4/4 C#5/8 | D5/4. G4/4. :|\n"
  expect transpose("up M2 --nearby 2 -r ranges", input, keyed_ranges) == CommandResult {
    stdout: "{top}|: G3/4 A3/8 B3/4 C#4/8 | D4/4. G3/4. :|\n",
    stderr: messages([
      "line 1: put 'exercise Jig' down 2 semitones and down 1 octave to fit grade 1",
    ]),
  }
}

test "if no nearby key fits, the flags are as they'd be without the option" with scenarios {
  wide = "no octave of D4 to F#5 fits grade 1's range of G3 to A4"
  in_d = "D major is not among grade 1's keys"
  in_a = "A major is not among grade 1's keys"
  arguments = each("up M2", "up M2 --nearby 0", "up M2 --nearby 1")
  input = "exercise Leaps\ngrade 1\nkey C major\ntime 2/4\nC4/4 G4/4 | E5/4 r/4 ||\n"
    + "exercise Too far\ngrade 1\nkey G major\nG3/4 B3/4 D4/2 ||\n"
  expect transpose("{arguments} -r ranges", input, keyed_ranges) == CommandResult {
    exit_code: 1,
    stdout: "exercise Leaps\nflag {wide}\nflag {in_d}\ngrade 1\nkey D major\ntime 2/4\n"
      + "D4/4 A4/4 | F5/4 r/4 ||\n"
      + "exercise Too far\nflag {in_a}\ngrade 1\nkey A major\nA3/4 C4/4 E4/2 ||\n",
    stderr: messages([
      "line 1: flagged 'exercise Leaps': {wide}",
      "line 1: flagged 'exercise Leaps': {in_d}",
      "line 6: flagged 'exercise Too far': {in_a}",
    ]),
  }
}

// --- Repeats ---

test "repeat signs come out where they were, and end a bar's accidentals" with scenarios {
  (before, after) = each(
    (
      "grade 2\nkey F major\ntime 4/4\n|: F4/2 Bn4/2 | C5/2 B4/2 :| A4/1 ||\n",
      "grade 2\nkey G major\ntime 4/4\n|: G4/2 C#5/2 | D5/2 C5/2 :| B4/1 ||\n",
    ),
    (
      "grade 2\nkey C major\ntime 2/4\nG4/4 F#4/4 |: F4/4 F#4/4 :|: F#4/4 G4/4 :| F4/4 F#4/4 ||\n",
      "grade 2\nkey D major\ntime 2/4\nA4/4 G#4/4 |: G4/4 G#4/4 :|: G#4/4 A4/4 :| G4/4 G#4/4 ||\n",
    ),
    (
      "grade 3\nkey E major\ntime 2/4\n|: E4/4 G4/4 |\nkey F# major\nF4/4 B#4/4 | C5/2 :|\n",
      "grade 3\nkey F# major\ntime 2/4\n|: F4/4 A4/4 |\nkey Ab major\nA4/4 Dn5/4 | E5/2 :|\n",
    ),
  )
  expect transpose("up M2 -r ranges", "exercise A\n{before}", clarinet_ranges)
    == CommandResult { stdout: "exercise A\n{after}" }
}

test "repeat signs needn't be paired, and may stand beside other barlines" with scenarios {
  input = "exercise Minuet\ngrade 3\nkey G major\ntime 3/4\n"
    + "D4/4 | G4/2 F4/4 | G4/2 :|\n|: B4/4 | A4/2 C#5/4 | D5/2 :|\n\n"
    + "exercise Open\ngrade 3\nkey C major\ntime 3/4\nC4/2. || |: r/1 | E4/2. ||\n"
  expect transpose("up M6 -r ranges", input, clarinet_ranges) == CommandResult {
    stdout: "exercise Minuet\ngrade 3\nkey E major\ntime 3/4\n"
      + "B4/4 | E5/2 D5/4 | E5/2 :|\n|: G5/4 | F5/2 A#5/4 | B5/2 :|\n\n"
      + "exercise Open\ngrade 3\nkey A major\ntime 3/4\nA4/2. || |: r/1 | C5/2. ||\n",
  }
}

test "any other spelling of a repeat sign is a mistake" with scenarios {
  top = "grade 2\nkey C major\n"
  input = "exercise A\n{top}||: C4/4 :|\nexercise B\n{top}|: C4/4 :||\n"
    + "exercise C\n{top}|: C4/4:|\nexercise D\n{top}|: C4/4 :|\n"
  expect transpose("up M2 -r ranges", input, clarinet_ranges) == CommandResult {
    exit_code: 2,
    stdout: "exercise D\ngrade 2\nkey D major\n|: D4/4 :|\n",
    stderr: messages([
      "line 4: left out 'exercise A': '||:' isn't a note, a rest or a barline",
      "line 8: left out 'exercise B': ':||' isn't a note, a rest or a barline",
      "line 12: left out 'exercise C': 'C4/4:|' isn't a note, a rest or a barline",
    ]),
  }
}

test "a tie over the end of a passage has to suit its first note too" with scenarios {
  top = "grade 3\nkey C major\n"
  input = "exercise A\n{top}|: C4/2\nD4/2~ :|\nD4/1\nexercise B\n{top}|: D4/2\nD4/2~ :|\nD4/1\n"
  expect transpose("up M2 -r ranges", input, clarinet_ranges) == CommandResult {
    exit_code: 2,
    stdout: "exercise B\ngrade 3\nkey D major\n|: E4/2\nE4/2~ :|\nE4/1\n",
    stderr: messages(["line 5: left out 'exercise A': {broken_tie} when its passage is repeated"]),
  }
}

test "a note that a tie into its passage gives two pitches loses its exercise" with scenarios {
  input = "exercise Echo\ngrade 1\nkey C major\ntime 4/4\nF#4/2~ |: F4/2 G4/2 :|\n{next_in_c}"
  expect transpose("up M2 -r ranges", input, wide_ranges) == CommandResult {
    exit_code: 2,
    stdout: next_in_d,
    stderr: messages(["line 5: left out 'exercise Echo': {two_pitches}"]),
  }
}

test "a tie back that gives a note two pitches is a mistake, on that note's line" with scenarios {
  input = "exercise Back\ngrade 1\nkey C major\ntime 4/4\n"
    + "C4/1 |:\nF4/2 G4/2 |\nA4/2 F#4/2~ :|\nF4/1 ||\n"
  expect transpose("up M2 -r ranges", input, wide_ranges) == CommandResult {
    exit_code: 2,
    stderr: messages(["line 6: left out 'exercise Back': {two_pitches}"]),
  }
}

test "a note with two pitches is a mistake with or without --nearby" with scenarios {
  top = "grade 1\nkey E major\n"
  input = "exercise Flat\n{top}Fb4/2~ |: F4/2 G4/2 :|\n"
    + "exercise Mended\n{top}Fb4/2~ |: Fb4/2 G4/2 :|\n"
  left_out = "line 4: left out 'exercise Flat': {two_pitches}"
  reason = "F# major is not among grade 1's keys"
  (arguments, mended, message) = each(
    (
      "up M2",
      "flag {reason}\ngrade 1\nkey F# major\nGb4/2~ |: Gb4/2 A4/2 :|\n",
      "line 5: flagged 'exercise Mended': {reason}",
    ),
    (
      "up M2 --nearby 2",
      "grade 1\nkey Ab major\nA4/2~ |: A4/2 C5/2 :|\n",
      "line 5: put 'exercise Mended' up 2 semitones to fit grade 1",
    ),
  )
  ranges = "grade 1 G3 C6 keys Ab\n"
  expect transpose("{arguments} -r ranges", input, ranges) == CommandResult {
    exit_code: 2,
    stdout: "exercise Mended\n{mended}",
    stderr: messages([left_out, message]),
  }
}

test "a note with one sound each time is printed, even if only ties give it that" with scenarios {
  input = "exercise Written\n#1 of 3\ngrade 1\nkey C major\nF#4/2~ |: F#4/2 G4/2 :|\n"
    + "exercise Tied both times\ngrade 1\nkey C major\n# F4/2 G4/2 |\n"
    + "F#4/2~ |: F4/2 F#4/2~ :| F4/1 ||\n"
    + "exercise By the key\ngrade 1\nkey G major\n#F4 is sharp\nF4/2~ |: F4/2 G4/2 :|\n"
  expect transpose("up M2 -r ranges", input, wide_ranges) == CommandResult {
    stdout: "exercise Written\n#1 of 3\ngrade 1\nkey D major\nG#4/2~ |: G#4/2 A4/2 :|\n"
      + "exercise Tied both times\ngrade 1\nkey D major\n# F4/2 G4/2 |\n"
      + "G#4/2~ |: G4/2 G#4/2~ :| G4/1 ||\n"
      + "exercise By the key\ngrade 1\nkey A major\n#F4 is sharp\nG4/2~ |: G4/2 A4/2 :|\n",
  }
}

test "a broken tie back is refused, and a tie into a respelled key is restated" with scenarios {
  input = "exercise Back\ngrade 3\nkey C major\n|: C4/2\nD4/2~ :|\nD4/1 ||\n"
    + "exercise Into\ngrade 3\nkey B major\nF4/1~\nkey F# major\n|: F4/1 :|\n"
  expect transpose("up M2 -r ranges", input, octave_ranges) == CommandResult {
    exit_code: 2,
    stdout: "exercise Into\ngrade 3\nkey C# major\nG4/1~\nkey Ab major\n|: G#4/1 :|\n",
    stderr: messages([
      "line 5: left out 'exercise Back': {broken_tie} when its passage is repeated",
    ]),
  }
}

// --- Which mistake is named ---

test "an unknown grade is named first, then a tie or a long bar, then two pitches" with scenarios {
  (faulty, message) = each(
    (
      "exercise Lost\nkey C major\ngrade 9\ntime 2/4\nC4/1~ | D4/2 ||\n# about Next\n",
      "line 3: left out 'exercise Lost': the ranges file has no grade 9",
    ),
    (
      "exercise Both\ngrade 3\nkey C major\ntime 2/4\nC4/2~ |\nD4/2 |\nE4/1 ||\n",
      "line 5: left out 'exercise Both': {broken_tie}",
    ),
    (
      "exercise Both\ngrade 3\nkey C major\ntime 2/4\nF#4/2~ |: F4/2 :|\nE4/1 ||\n",
      "line 6: left out 'exercise Both': the bar is too long for 2/4",
    ),
  )
  next = "exercise Next\ngrade 3\n"
  expect transpose("up M2 -r ranges", "{faulty}{next}key C major\nC4/1 ||\n", octave_ranges)
    == CommandResult {
      exit_code: 2,
      stdout: "{next}key D major\nD4/1 ||\n",
      stderr: messages([message]),
    }
}
