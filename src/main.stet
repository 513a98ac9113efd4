// transpose up|down INTERVAL --ranges FILE [--nearby N] [FILE]
//
// Cuts the input into exercises, and prints each one before it reads the next.
import cli
import io
import system
import ./grades { Grades }
import ./interval { Interval }
import ./line_kind
import ./mistake { Mistake }
import ./nearby { Reach }
import ./rewrite { Outcome }

type Direction = up | down

// Rewrites sight-reading exercises for an instrument in another key.
data Options {
  direction: Direction,   // up or down
  interval: Text,         // such as M2, m3, P5, A4, d5, M9 or major-second
  file: cli.FileOrDash?,  // the exercises, or else standard input
  // the new instrument's ranges, in lines such as: grade 1 E3 C5 keys C G Am
  ranges_file: cli.File,
  nearby: Reach = 0,  // try up to N semitones either way before flagging
}

Options is cli.Cli {
  direction as "DIRECTION",
  interval as "INTERVAL",
  file as "FILE",
  ranges_file as "-r --ranges FILE",
  nearby as "--nearby N"
}

type OutputLost { cause: io.Error }

table exit_code(outcome: Outcome) -> u8 {
  :done     => 0
  :flagged  => 1
  :left_out => 2
}

fn report(code: u8, message: Str) -> u8 {
  claim result == code
  claim Log.line called

  io.report(code, "transpose: {system.unquoted_line(message)}")
}

const byte_order_mark = "\u{feff}"

// Where files have been joined, any line may have been a file's first. The reader only drops the
// mark that starts its input.
fn without_marks(line: [u8]) -> [u8] {
  // It takes nothing else off the line.
  claim line.ends_with(result)
  claim (line.size - result.size) % 3 == 0
  claim every at in 0..line.size - result.size { line[at] == byte_order_mark[at % 3] }

  var rest = line
  while rest.strip_prefix(byte_order_mark) is some(after) { rest = after }
  rest
}

// The reader only drops the CR that's just before an LF.
fn without_returns(line: [u8]) -> [u8] {
  // It takes off every CR at the end, and nothing else.
  claim line.starts_with(result) and result.last() != '\r'
  claim every at in result.size..line.size { line[at] == '\r' }

  line.trim_end_chars("\r")
}

fn read_grades(path: Path) -> Grades {
  var lines = List<List<u8>>()
  io.reader(path).each_line(line => lines.push(without_marks(line)))
  grades.parse(lines)
}

// Returns the exit code that this section calls for.
fn print_section(
  lines: [List<u8>],
  line_number: Int,
  by: Interval,
  grades: Grades,
  reach: Reach,
) -> u8 {
  proved require by.is_in_bounds()
  spec wanted = rewrite.section(lines, line_number, by, grades, reach)

  // Rule 9: its text is printed and its messages are reported, and its exit code says how it went.
  claim if succeeds { io.printed() == wanted.text.bytes }
  claim if succeeds {
    every message in wanted.messages { report(message: message) called }
  }

  claim if succeeds {
    result == match wanted.outcome {
      :done => 0
      :flagged => 1
      :left_out => 2
    }
  }

  rewritten = rewrite.section(lines, line_number, by, grades, reach)
  io.write_stdout(rewritten.text) catch cause { fail OutputLost { cause } }

  code = exit_code(rewritten.outcome)
  for message in rewritten.messages { _ = report(code, message) }
  code
}

// All the lines that have been read so far.
spec fn lines_read() -> [List<u8>] {
  io.Reader.read_line.calls
    .filter_map(call => call.result else none)
    .map(line => copy without_returns(without_marks(line)))
}

// The sections that have been printed end just before this line.
spec fn is_printed_up_to(line_number: Int) -> Bool {
  (print_section never called and line_number == 1)
    or (last print_section(lines, first) returned _ and first + lines.size == line_number)
}

// The first section has no heading. Each later one starts with a heading, and has no other.
spec fn is_one_section(lines: [List<u8>]) -> Bool {
  every at, line in lines {
    line_kind.is_heading(line) == (at == 0 and print_section called)
  }
}

// Returns the highest of the sections' exit codes.
fn transpose_all(path: Path?, by: Interval, grades: Grades, reach: Reach) -> u8 {
  proved require by.is_in_bounds()

  // Rule 9: each section takes up where the one before it ended, and the last ends with the input.
  // So no line is lost, repeated or misnumbered.
  claim before print_section(lines, first) {
    is_printed_up_to(first)
      and 0 <= first - 1 <= lines_read().size - lines.size
      and lines == lines_read()[first - 1..first - 1 + lines.size]
  }

  claim if succeeds {
    last io.Reader.read_line returned none and is_printed_up_to(lines_read().size + 1)
  }

  // It only stops early if reading or writing fails.
  claim if fails {
    io.reader_or_stdin failed _ or io.Reader.read_line failed _ or io.write_stdout failed _
  }

  claim before print_section(lines) { is_one_section(lines) }
  claim before print_section(by: given_by, grades: given_grades, reach: given_reach) {
    given_by == by and identical(given_grades, grades) and given_reach == reach
  }

  claim if succeeds {
    print_section returned result and every print_section returned code { code <= result }
  }

  var input = io.reader_or_stdin(path)
  var held = List<List<u8>>(), first_line_number = 1, code: u8 = 0
  while input.read_line() is some(marked) {
    invariant is_printed_up_to(first_line_number) and first_line_number >= 1
    invariant first_line_number - 1 + held.size == lines_read().size
    invariant held == lines_read()[first_line_number - 1..]
    invariant is_one_section(held)  // It's printed before another heading can join it.
    invariant print_section never called or held.size > 0
    invariant every print_section returned earlier { earlier <= code }  // It's the highest so far.
    invariant code == 0 or print_section returned code

    line = without_returns(without_marks(marked))
    prove is_printed_up_to(first_line_number)
    if line_kind.is_heading(line) {
      code = max(code, print_section(held, first_line_number, by, grades, reach))
      first_line_number += held.size
      held.clear()
    }

    held.push(line)
  }

  prove is_printed_up_to(first_line_number)
  max(code, print_section(held, first_line_number, by, grades, reach))
}

fn main() -> u8 {
  // Only the sections and `--help` are printed, from one pass over the input.
  claim never uses Stdout except [print_section, cli.read, cli.report]
  claim never uses print_section except [transpose_all]
  claim transpose_all.calls.size <= 1

  // Rule 1: the interval is the one that was named, in the direction and with the reach that were
  // asked for.
  claim before transpose_all(_, by, grades, reach) {
    last read_grades returned found
      and identical(found, grades)
      and any cli.read<Options>(_, _, _, _, _) returned options {
        sign = if options.direction == :up { 1 } else { -1 }
        interval.parse(options.interval) is some(named)
          and by.steps == named.steps * sign
          and by.semitones == named.semitones * sign
          and reach == options.nearby
      }
  }

  // Rule 9: the exit code is the sections' highest. If any may be missing, it's 2 or more, and
  // there's a message unless the output's reader has gone. `--help` counts as a failure of
  // `cli.read`.
  claim every transpose_all returned code { result == code }
  claim transpose_all returned _
    or cli.read failed _
    or (result >= 2 and report called)
    or (result == 141 and io.write_stdout failed io.Error { reason: :closed, .. })

  options = cli.read<Options>("transpose") catch e { return cli.report(e) }
  upward = interval.parse(options.interval)
    else return report(2, "'{options.interval}' isn't an interval such as M2, P5 or minor-third")
  by = if options.direction == :up { upward } else { upward.reversed() }

  grades = read_grades(options.ranges_file.path()) catch e {
    return match e {
      Mistake(wrong) => report(2, "the ranges file, line {wrong.line_number}: {wrong.message}")
      io.Error(cause) => report(2, "{cause}")
    }
  }

  transpose_all(options.file?.path(), by, grades, options.nearby) catch e {
    match e {
      io.Error(cause) => report(2, "{cause}")
      // A reader such as `head` has had enough, so this ends quietly, as SIGPIPE would.
      OutputLost(lost) if lost.cause.reason is :closed => 141
      OutputLost(lost) => report(3, "the output is incomplete: {lost.cause}")
    }
  }
}
