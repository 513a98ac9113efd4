// transpose up|down INTERVAL --ranges FILE [FILE]
//
// Cuts the input into exercises, and prints each one before it reads the next.
import cli
import io
import system
import ./exercise
import ./grades { Grades }
import ./interval { Interval }
import ./mistake { Mistake }
import ./rewrite { Outcome }

type Direction = up | down

// Rewrites sight-reading exercises for an instrument in another key.
data Options {
  direction: Direction,   // up or down
  interval: Text,         // such as M2, m3, P5, A4, d5, M9 or major-second
  file: cli.FileOrDash?,  // the exercises, or else standard input
  ranges: cli.File,       // the new instrument's ranges, in lines such as: grade 1 E3 C5
}

Options is cli.Cli {
  direction as "DIRECTION", interval as "INTERVAL", file as "FILE", ranges as "-r --ranges FILE"
}

type OutputLost { cause: io.Error }

table exit_code(outcome: Outcome) -> u8 {
  :done     => 0
  :flagged  => 1
  :left_out => 2
}

fn report(code: u8, message: Str) -> u8 {
  io.report(code, "transpose: {system.unquoted_line(message)}")
}

fn read_grades(path: Path) -> Grades {
  var lines = List<List<u8>>()
  io.reader(path).each_line(line => lines.push(line))
  grades.parse(lines)
}

// Returns the exit code that this section calls for.
fn print_section(lines: [List<u8>], line_number: Int, by: Interval, ranges: Grades) -> u8 {
  rewritten = rewrite.section(lines, line_number, by, ranges)
  io.write_stdout(rewritten.text) catch cause { fail OutputLost { cause } }

  code = exit_code(rewritten.outcome)
  if rewritten.message is some(message) { report(code, message) } else { code }
}

// Returns the highest of the sections' exit codes.
fn transpose_all(path: Path?, by: Interval, ranges: Grades) -> u8 {
  var held = List<List<u8>>(), first_line_number = 1, code: u8 = 0
  io.reader_or_stdin(path).each_line(line => {
    if exercise.is_heading(line) {
      code = max(code, print_section(held, first_line_number, by, ranges))
      first_line_number += held.size
      held.clear()
    }

    held.push(line)
  })

  max(code, print_section(held, first_line_number, by, ranges))
}

fn main() -> u8 {
  options = cli.read<Options>("transpose") catch e { return cli.report(e) }
  upward = interval.parse(options.interval)
    else return report(2, "'{options.interval}' isn't an interval such as M2, P5 or minor-third")
  by = if options.direction == :up { upward } else { upward.reversed() }

  ranges = read_grades(options.ranges.path()) catch e {
    return match e {
      Mistake(wrong) => report(2, "the ranges file, line {wrong.line_number}: {wrong.message}")
      io.Error(cause) => report(2, "{cause}")
    }
  }

  transpose_all(options.file?.path(), by, ranges) catch e {
    match e {
      io.Error(cause) => report(2, "{cause}")
      // A reader such as `head` has had enough, so this ends quietly, as SIGPIPE would.
      OutputLost(lost) if lost.cause.reason is :closed => 141
      OutputLost(lost) => report(3, "the output is incomplete: {lost.cause}")
    }
  }
}
