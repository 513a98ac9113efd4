// Turns the lines of one exercise into what's printed for it.
import ./accidentals
import ./arrangement { Arrangement }
import ./checking
import ./exercise
import ./fitting
import ./grades { Grades }
import ./interval { Interval }
import ./key { Key }
import ./line_kind
import ./mistake { Mistake }
import ./nearby { Reach }
import ./notation
import ./range { Range }
import ./reading { played }
import ./score { Notehead, Symbol }
import ./timing

// In rising order of how much it needs the writer's attention.
pub type Outcome = done | flagged | left_out

// `messages` are for standard error.
pub data Rewritten { text: Text, outcome: Outcome = :done, messages: List<Text> = [] }

fn Rewritten.flag(edit self, line_number: Int, name: Str, reason: Str) {
  @text.add("flag {reason}\n")
  @outcome = :flagged
  @messages.push("line {line_number}: flagged '{name}': {reason}")
}

fn range_text(ends: Range) -> Text {
  "{notation.pitch_text(ends.lowest)} to {notation.pitch_text(ends.highest)}"
}

fn range_reason(page: [Symbol<Notehead>], grade_name: Str, grade_range: Range) -> Text {
  ends = range.span(accidentals.play(page)) else panic("rests fit any range")
  "no octave of {range_text(ends)} fits grade {grade_name}'s range of {range_text(grade_range)}"
}

fn key_reason(unlisted: Key, grade_name: Str) -> Text {
  "{notation.key_text(unlisted)} is not among grade {grade_name}'s keys"
}

// Such as "down 2 octaves", or none for no distance.
fn distance_text(distance: Int, one: Str, many: Str) -> Text? {
  if distance == 0 { return none }
  "{if distance > 0 { "up" } else { "down" }} {distance.abs().with_noun(one, many)}"
}

// What was added to the named interval, if anything.
fn shift_text(arranged: Arrangement) -> Text? {
  semitones = distance_text(arranged.nudge, "semitone", "semitones")
  octaves = distance_text(arranged.octaves else 0, "octave", "octaves")
  if semitones is some(first) and octaves is some(second) { return "{first} and {second}" }
  semitones else octaves
}

fn rewrite_exercise(
  lines: [List<u8>],
  line_number: Int,
  by: Interval,
  grades: Grades,
  reach: Reach,
) -> Rewritten {
  proved require by.is_in_bounds()

  source = exercise.parse(lines, line_number)
  grade = grades.get(source.grade_name) else fail Mistake {
    line_number: source.grade_line_number,
    message: "the ranges file has no grade {source.grade_name}",
  }

  music = accidentals.play(source.page)
  if checking.find_fault(source.page, music) is some(fault) { fail fault.mistake(source) }

  arranged = arrangement.arrange(music, by, grade, reach)
  name = source.heading.trim()
  var rewritten = Rewritten { text: "{source.heading}\n" }
  if shift_text(arranged) is some(shift) {
    rewritten.messages.push(
      "line {line_number}: put '{name}' {shift} to fit grade {source.grade_name}"
    )
  }

  if arranged.octaves is none {
    rewritten.flag(line_number, name, range_reason(arranged.page, source.grade_name, grade.range))
  }

  if arranged.unlisted is some(unlisted) {
    rewritten.flag(line_number, name, key_reason(unlisted, source.grade_name))
  }

  rewritten.text.add(notation.page_text(arranged.page))
  rewritten
}

// Only comments and flags may come before the first exercise.
fn copy_preamble(lines: [List<u8>], first_line_number: Int) -> Rewritten {
  var text = ""
  for index, bytes in lines {
    line_number = first_line_number + index
    line = mistake.line_text(bytes, line_number)
    match line_kind.of(line) {
      :flag => {}
      :comment => text.add("{line}\n")
      :grade | :key | :time | :music => {
        fail Mistake { line_number, message: "expected a line such as 'exercise Minuet'" }
      }
    }
  }

  Rewritten { text }
}

fn left_out(name: Str, wrong: Mistake) -> Rewritten {
  message = "line {wrong.line_number}: left out {name}: {wrong.message}"
  Rewritten { text: "", outcome: :left_out, messages: [message] }
}

// Takes one exercise, or what comes before the first. `line_number` is that of its first line.
pub fn section(
  lines: [List<u8>],
  line_number: Int,
  by: Interval,
  grades: Grades,
  reach: Reach,
) -> Rewritten {
  proved require by.is_in_bounds()
  require 0 <= line_number <= 1 << 62
  spec is_exercise = lines.size > 0 and line_kind.is_heading(lines[0])

  // No text can crash it or hang it, which would lose the exercises that follow.
  claim never panics
  claim terminates

  // An exercise is left out just if it can't be read, its grade has no range, a tie is broken, a
  // bar is too long or a note would change on a repeat.
  claim if is_exercise and exercise.parse(lines, line_number) fails _ {
    result.outcome == :left_out
  }

  claim if is_exercise and exercise.parse(lines, line_number) returns source {
    (result.outcome == :left_out)
      == (grades.get(source.grade_name) is none or not checking.has_no_fault(source.page))
  }

  // Any other is arranged for its own grade, and printed under its heading. Between them come a
  // flag just if no octave fits, and then another just if a key isn't allowed.
  claim if is_exercise
      and exercise.parse(lines, line_number) returns source
      and grades.get(source.grade_name) is some(grade)
      and checking.has_no_fault(source.page)
      and arrangement.arrange(accidentals.play(source.page), by, grade, reach) returns arranged {
    is_in_range = any octaves: Int {
      grade.range.holds(played(source.page), by.semitones + arranged.nudge + 12 * octaves)
    }

    range_flag = if is_in_range {
      ""
    } else {
      "flag {range_reason(arranged.page, source.grade_name, grade.range)}\n"
    }

    key_flag = match arranged.unlisted {
      some(unlisted) => "flag {key_reason(unlisted, source.grade_name)}\n"
      none => ""
    }

    result.text == "{source.heading}\n{range_flag}{key_flag}{notation.page_text(arranged.page)}"
      and result.outcome
        == (if is_in_range and arranged.unlisted is none { :done } else { :flagged })
      and if is_in_range { grade.range.holds(played(arranged.page), 0) }
  }

  // One that's printed with no flag is in its grade's range and keys. None is flagged if a
  // spelling, an octave or a nearby key would fit.
  claim if is_exercise
      and result.outcome != :left_out
      and exercise.parse(lines, line_number) returns source
      and grades.get(source.grade_name) is some(grade)
      and arrangement.arrange(accidentals.play(source.page), by, grade, reach) returns arranged {
    if result.outcome == :done {
      grade.range.holds(played(arranged.page), 0)
        and fitting.keeps_to(played(arranged.page), grade.keys)
    } else {
      every nudge in -reach..=reach {
        every octaves: Int {
          not fitting.fits(played(source.page), grade, by.semitones + nudge, octaves)
        }
      }
    }
  }

  // No page is printed with a bar that's too long.
  claim if is_exercise
      and result.outcome != :left_out
      and exercise.parse(lines, line_number) returns source
      and grades.get(source.grade_name) is some(grade)
      and arrangement.arrange(accidentals.play(source.page), by, grade, reach) returns arranged {
    timing.all_bars_fit(arranged.page)
  }

  // Nothing is flagged or left out in silence, and nothing is printed in part.
  claim if result.outcome != :done {
    result.messages.first() is some(message) and message.size > 0
  }

  claim if result.outcome == :left_out { result.text == "" }

  // What's before the first exercise is all copied but for its flags, unless it's left out.
  claim if not is_exercise and result.outcome != :left_out {
    result.outcome == :done
      and result.text.bytes == lines.flat_map(line => if line_kind.has_first_word(line, "flag") {
        []
      } else {
        line + ['\n']
      })
  }

  if lines.first() is some(heading) and line_kind.is_heading(heading) {
    rewrite_exercise(lines, line_number, by, grades, reach) catch wrong {
      left_out("'{heading.trim().utf8_lossy()}'", wrong)
    }
  } else {
    copy_preamble(lines, line_number) catch wrong {
      left_out("all before the first exercise", wrong)
    }
  }
}

// Nearby keys change nothing, not even a message, unless they save an exercise from its flag.
pub proof fn nearby_only_saves(
  lines: [List<u8>],
  line_number: Int,
  by: Interval,
  grades: Grades,
  reach: Reach,
) {
  require by.is_in_bounds() and 0 <= line_number <= 1 << 62

  spec without = section(lines, line_number, by, grades, 0)
  spec within = section(lines, line_number, by, grades, reach)

  claim within == without or (without.outcome == :flagged and within.outcome == :done)

  if lines.size > 0
      and exercise.parse(lines, line_number) returns source
      and grades.get(source.grade_name) is some(grade)
      and checking.find_fault(source.page, accidentals.play(source.page)) is none {
    arrangement.nearby_only_saves(accidentals.play(source.page), by, grade, reach)
  }
}

// What's left out for one interval and reach is left out for every other.
pub proof fn left_out_regardless(
  lines: [List<u8>],
  line_number: Int,
  grades: Grades,
  by: Interval,
  reach: Reach,
  other_by: Interval,
  other_reach: Reach,
) {
  require by.is_in_bounds() and other_by.is_in_bounds() and 0 <= line_number <= 1 << 62

  claim (section(lines, line_number, by, grades, reach).outcome == :left_out)
    == (section(lines, line_number, other_by, grades, other_reach).outcome == :left_out)
}
