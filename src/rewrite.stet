// Turns the lines of one exercise into what's printed for it.
import ./accidentals
import ./arrangement { Arrangement }
import ./checking { Accepted }
import ./fitting
import ./grades { Grades }
import ./interval { Interval }
import ./key { Key }
import ./line_kind
import ./mistake { Mistake }
import ./nearby { Reach }
import ./notation
import ./range { Range }
import ./reading { played }
import ./score { Notehead, Symbol }
import ./timing

// In rising order of how much it needs the writer's attention.
pub type Outcome = done | flagged | left_out

// `messages` are for standard error.
pub data Rewritten { text: Text, outcome: Outcome = :done, messages: List<Text> = [] }

fn Rewritten.flag(edit self, line_number: Int, name: Str, reason: Str) {
  @text.add("flag {reason}\n")
  @outcome = :flagged
  @messages.push("line {line_number}: flagged '{name}': {reason}")
}

fn range_text(ends: Range) -> Text {
  "{notation.pitch_text(ends.lowest)} to {notation.pitch_text(ends.highest)}"
}

fn range_reason(page: [Symbol<Notehead>], grade_name: Str, grade_range: Range) -> Text {
  ends = range.span(accidentals.play(page)) else panic("rests fit any range")
  "no octave of {range_text(ends)} fits grade {grade_name}'s range of {range_text(grade_range)}"
}

fn key_reason(unlisted: Key, grade_name: Str) -> Text {
  "{notation.key_text(unlisted)} is not among grade {grade_name}'s keys"
}

// Such as "down 2 octaves", or none for no distance.
fn distance_text(distance: Int, one: Str, many: Str) -> Text? {
  if distance == 0 { return none }
  "{if distance > 0 { "up" } else { "down" }} {distance.abs().with_noun(one, many)}"
}

// What was added to the named interval, if anything.
fn shift_text(arranged: Arrangement) -> Text? {
  semitones = distance_text(arranged.nudge, "semitone", "semitones")
  octaves = distance_text(arranged.octaves else 0, "octave", "octaves")
  if semitones is some(first) and octaves is some(second) { return "{first} and {second}" }
  semitones else octaves
}

// `line_number` is the heading's.
fn rewrite_exercise(
  take accepted: Accepted,
  line_number: Int,
  by: Interval,
  reach: Reach,
) -> Rewritten {
  proved require accepted.is_sound() and by.is_in_bounds()

  spec given = old accepted
  spec wanted = arrangement.arrange(given.music, by, given.grade, reach)
  spec is_in_range = any octaves: Int {
    given.grade.range.holds(given.music, by.semitones + wanted.nudge + 12 * octaves)
  }

  // It's arranged for its own grade, and printed under its heading. Between them come a flag just
  // if no octave fits, and then another just if a key isn't allowed.
  claim result.text == {
    grade_name = given.source.grade_name
    range_flag = if is_in_range {
      ""
    } else {
      "flag {range_reason(wanted.page, grade_name, given.grade.range)}\n"
    }

    key_flag = match wanted.unlisted {
      some(unlisted) => "flag {key_reason(unlisted, grade_name)}\n"
      none => ""
    }

    "{given.source.heading}\n{range_flag}{key_flag}{notation.page_text(wanted.page)}"
  }

  // Rule 7: it counts as flagged just if it has one of those flags.
  claim result.outcome == if is_in_range and wanted.unlisted is none { :done } else { :flagged }

  // Rule 7: with no flag for its range it's in range, and with none at all it's in its keys too.
  claim if is_in_range { given.grade.range.holds(played(wanted.page), 0) }
  claim if result.outcome == :done { fitting.keeps_to(played(wanted.page), given.grade.keys) }

  // Rule 7: it isn't flagged if a spelling, an octave or a nearby key would fit.
  claim if result.outcome == :flagged {
    every nudge in -reach..=reach {
      every octaves: Int {
        not fitting.fits(given.music, given.grade, by.semitones + nudge, octaves)
      }
    }
  }

  // Rule 8: no page is printed with a bar that's too long.
  claim timing.all_bars_fit(wanted.page)

  Accepted { source, grade, music } = take accepted
  arranged = arrangement.arrange(music, by, grade, reach)

  name = source.heading.trim()
  var rewritten = Rewritten { text: "{source.heading}\n" }
  if shift_text(arranged) is some(shift) {
    rewritten.messages.push(
      "line {line_number}: put '{name}' {shift} to fit grade {source.grade_name}"
    )
  }

  if arranged.octaves is none {
    rewritten.flag(line_number, name, range_reason(arranged.page, source.grade_name, grade.range))
  }

  if arranged.unlisted is some(unlisted) {
    rewritten.flag(line_number, name, key_reason(unlisted, source.grade_name))
  }

  rewritten.text.add(notation.page_text(arranged.page))
  rewritten
}

spec fn as_copied(line: [u8]) -> [u8] {
  if line_kind.has_first_word(line, "flag") { [] } else { line + ['\n'] }
}

// Only comments and flags may come before the first exercise.
fn copy_preamble(lines: [List<u8>], first_line_number: Int) -> Rewritten {
  var text = ""
  for index, bytes in lines {
    line_number = first_line_number + index
    line = mistake.line_text(bytes, line_number)
    match line_kind.of(line) {
      :flag => {}
      :comment => text.add("{line}\n")
      :grade | :key | :time | :music => {
        fail Mistake { line_number, message: "expected a line such as 'exercise Minuet'" }
      }
    }
  }

  Rewritten { text }
}

fn left_out(name: Str, wrong: Mistake) -> Rewritten {
  message = "line {wrong.line_number}: left out {name}: {wrong.message}"
  Rewritten { text: "", outcome: :left_out, messages: [message] }
}

// Takes one exercise, or what comes before the first. `line_number` is that of its first line.
pub fn section(
  lines: [List<u8>],
  line_number: Int,
  by: Interval,
  grades: Grades,
  reach: Reach,
) -> Rewritten {
  proved require by.is_in_bounds()
  require 0 <= line_number <= 1 << 62
  spec is_exercise = lines.size > 0 and line_kind.is_heading(lines[0])

  // Rule 9: no text can crash it or hang it, which would lose the exercises that follow.
  claim never panics
  claim terminates

  // An exercise is left out if it isn't accepted, and otherwise it's rewritten.
  claim if is_exercise and checking.accept(lines, line_number, grades) fails _ {
    result.outcome == :left_out
  }

  claim if is_exercise and checking.accept(lines, line_number, grades) returns accepted {
    result == rewrite_exercise(accepted, line_number, by, reach)
  }

  // Rule 9: nothing is flagged or left out in silence, and nothing is printed in part.
  claim if result.outcome != :done {
    result.messages.first() is some(message) and message.size > 0
  }

  claim if result.outcome == :left_out { result.text == "" }

  // What's before the first exercise is all copied but for its flags, unless it's left out.
  claim if not is_exercise and result.outcome != :left_out {
    result.outcome == :done and result.text.bytes == lines.flat_map(line => as_copied(line))
  }

  if lines.first() is some(heading) and line_kind.is_heading(heading) {
    accepted = checking.accept(lines, line_number, grades) catch wrong {
      return left_out("'{heading.trim().utf8_lossy()}'", wrong)
    }

    rewrite_exercise(accepted, line_number, by, reach)
  } else {
    copy_preamble(lines, line_number) catch wrong {
      left_out("all before the first exercise", wrong)
    }
  }
}

// Rule 10: nearby keys change nothing, not even a message, unless they save a flag.
pub proof fn nearby_only_saves(
  lines: [List<u8>],
  line_number: Int,
  by: Interval,
  grades: Grades,
  reach: Reach,
) {
  require by.is_in_bounds() and 0 <= line_number <= 1 << 62

  spec without = section(lines, line_number, by, grades, 0)
  spec within = section(lines, line_number, by, grades, reach)

  claim within == without or (without.outcome == :flagged and within.outcome == :done)

  if lines.size > 0 and checking.accept(lines, line_number, grades) returns accepted {
    arrangement.nearby_only_saves(accepted.music, by, accepted.grade, reach)
  }
}

// Rule 10: what's left out for one interval and reach is left out for every other.
pub proof fn left_out_regardless(
  lines: [List<u8>],
  line_number: Int,
  grades: Grades,
  by: Interval,
  reach: Reach,
  other_by: Interval,
  other_reach: Reach,
) {
  require by.is_in_bounds() and other_by.is_in_bounds() and 0 <= line_number <= 1 << 62

  claim (section(lines, line_number, by, grades, reach).outcome == :left_out)
    == (section(lines, line_number, other_by, grades, other_reach).outcome == :left_out)
}
