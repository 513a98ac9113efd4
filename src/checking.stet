// Decides whether an exercise is left out, and which of its mistakes is named. Nothing here knows
// the interval or the reach.
import ./accidentals
import ./arrangement
import ./bars
import ./exercise { Exercise }
import ./grades { Grade, Grades }
import ./mistake { Mistake }
import ./pitch { Pitch }
import ./reading { played }
import ./repeats
import ./replay
import ./score { Notehead, Symbol, Time }
import ./ties
import ./timing

// What can be wrong with music that has been read. A tie back leads to the start of a repeat.
pub type Problem = long_bar(Time) | broken_tie | broken_tie_back | two_pitches

fn Problem.message(self) -> Text {
  tie = "a tie doesn't lead to a note of the same pitch"
  match self {
    :long_bar(time) => "the bar is too long for {time.beats}/{time.unit}"
    :broken_tie => tie
    :broken_tie_back => "{tie} when its passage is repeated"
    :two_pitches => "a tie gives a repeated note two pitches"
  }
}

// `at` is the index of the note or rest that overfills its bar, starts the tie or has two pitches.
pub data Fault { at: Int, problem: Problem }

// If both are on one note, it's the first.
fn earlier(first: Fault?, second: Fault?) -> Fault? {
  one = first else return second
  other = second else return first
  if other.at < one.at { other } else { one }
}

spec fn has_no_broken_tie(page: [Symbol<Notehead>]) -> Bool {
  ties.none_is_broken(played(page)) and replay.keeps_ties_back(page)
}

pub spec fn has_no_fault(page: [Symbol<Notehead>]) -> Bool {
  timing.all_bars_fit(page) and has_no_broken_tie(page) and replay.sounds_the_same_each_time(page)
}

// Finds the fault to name: the earliest long bar or broken tie, or else a note with two pitches.
pub fn find_fault(page: [Symbol<Notehead>], music: [Symbol<Pitch>]) -> Fault? {
  proved require music == played(page)

  claim never panics

  // Rule 4: a page with a broken tie has a fault, even if that tie leads back at a repeat.
  // Rule 5: so does one with a note that would change on a repeat.
  // Rule 8: so does one with a bar that's too long. No other page has one.
  claim (result is none) == has_no_fault(page)

  // A page with no fault has the sound ties that `arrange` needs.
  claim if result is none { ties.keep_their_sound(music) }

  // Rule 8: a bar is only called too long if it is, and so it is with the other faults. No tie
  // that's broken the first time through is passed over, and two pitches are only named if nothing
  // else is wrong.
  claim if result is some(Fault { at, problem }) {
    0 <= at < page.size and match problem {
      :long_bar(time) => timing.is_first_overfill(page, at, time)
        and every before in 0..at { not ties.is_broken(music, before) }
      :broken_tie => ties.is_first_broken(music, at)
      :broken_tie_back => not replay.keeps_ties_back(page)
        and every before in 0..=at { not ties.is_broken(music, before) }
      :two_pitches =>
        replay.has_two_pitches(page, at) and timing.all_bars_fit(page) and has_no_broken_tie(page)
    }
  }

  jumps = repeats.find(music)
  bar = bars.find_overfill(page).map(over => Fault { at: over.at, problem: :long_bar(over.time) })
  tie = ties.find_broken(music).map(at => Fault { at, problem: :broken_tie })
  back =
    repeats.find_broken_tie_back(page, jumps).map(at => Fault { at, problem: :broken_tie_back })

  // On one note the bar comes first, since a missing barline can be what broke the tie.
  if earlier(bar, earlier(tie, back)) is some(fault) { return fault }

  proof replay.first_notes_decide(page)
  repeats.find_two_pitches(page, music, jumps).map(at => Fault { at, problem: :two_pitches })
}

// An exercise with no mistake, its own grade, and its page as it's played.
pub data Accepted { source: Exercise, grade: read Grade, music: List<Symbol<Pitch>> }

pub spec fn Accepted.is_sound(self) -> Bool {
  @music == played(@source.page)
    and has_no_fault(@source.page)
    and arrangement.is_movable(@music)
    and @grade.range.is_written()
}

// Fails with the first mistake in the text, or else a grade with no range, or else the fault that
// `find_fault` names. `line_number` is the heading's.
pub fn accept(lines: [List<u8>], line_number: Int, grades: Grades) -> Accepted {
  require lines.size > 0

  // An exercise is refused just if it can't be read, its grade has no range or its music has a
  // fault. Otherwise it's given the grade that it names.
  claim if exercise.parse(lines, line_number) fails _ { fails }
  claim if exercise.parse(lines, line_number) returns source {
    match grades.get(source.grade_name) {
      some(grade) => succeeds == has_no_fault(source.page)
        and if succeeds {
          identical(result.source, source) and identical(result.grade, grade)
        }
      none => fails
    }
  }

  claim if succeeds { result.is_sound() }

  source = exercise.parse(lines, line_number)
  grade = grades.get(source.grade_name) else fail Mistake {
    line_number: source.grade_line_number,
    message: "the ranges file has no grade {source.grade_name}",
  }

  music = accidentals.play(source.page)
  if find_fault(source.page, music) is some(fault) {
    fail Mistake { line_number: source.line_numbers[fault.at], message: fault.problem.message() }
  }

  Accepted { source, grade, music }
}
