// Finds where an exercise fits its grade: at the named interval, or else in a nearby key.
import ./fitting
import ./grades { Grade }
import ./interval { Interval, Nudge }
import ./pitch { Pitch }
import ./score { Symbol }

// How many semitones from the named interval an exercise may go.
pub type Reach = Int where 0 <= it <= 6

// What to add to the named interval.
pub data Fit { nudge: Nudge, octaves: Int }

// `first_signs` is how many sharps or flats the first key is printed with.
data Try { fit: Fit, first_signs: Int }

// Returns none if a key isn't allowed, or no octave fits.
fn try_nudge(music: [Symbol<Pitch>], interval: Interval, nudge: Nudge, grade: Grade) -> Try? {
  spec semitones = interval.semitones + nudge
  claim if result is some(found) {
    found.fit.nudge == nudge
      and fitting.fits(music, grade, semitones, found.fit.octaves)
      and found.first_signs == fitting.first_signs(music, interval, nudge, grade.keys)
  }

  claim every octaves: Int {
    if fitting.fits(music, grade, semitones, octaves) {
      result is some(found) and found.fit.octaves.abs() <= octaves.abs()
    }
  }

  var first_signs: Int? = none
  for at, symbol in music {
    invariant fitting.can_spell_all(music[..at], semitones, grade.keys)
    invariant match first_signs {
      some(signs) => fitting.first_key(music[..at]) is not none
        and signs == fitting.first_signs(music[..at], interval, nudge, grade.keys)
      none => fitting.first_key(music[..at]) is none
    }

    if symbol is :key(was) {
      now = grade.keys.move_key(was, interval, nudge)
      if not grade.keys.allows(now) { return none }
      if first_signs is none { first_signs = now.sharps.abs() }
    }
  }

  octaves = try grade.range.pick_octaves(music, interval.semitones + nudge)
  Try { fit: Fit { nudge, octaves }, first_signs: first_signs else 0 }
}

// Chooses between two tries that are the same distance from the named interval.
fn better(down: Try?, up: Try?) -> Try? {
  lower = down else return up
  higher = up else return down
  if (higher.fit.octaves.abs(), higher.first_signs) < (lower.fit.octaves.abs(), lower.first_signs) {
    higher
  } else {
    lower
  }
}

pub fn best_fit(music: [Symbol<Pitch>], interval: Interval, grade: Grade, reach: Reach) -> Fit? {
  claim if result is some(fit) {
    fit.nudge.abs() <= reach
      and fitting.fits(music, grade, interval.semitones + fit.nudge, fit.octaves)
  }

  claim every nudge in -reach..=reach {
    every octaves: Int {
      if fitting.fits(music, grade, interval.semitones + nudge, octaves) {
        result is some(fit)
          and fitting.is_as_good(
            music,
            interval,
            grade.keys,
            (fit.nudge, fit.octaves),
            (nudge, octaves),
          )
      }
    }
  }

  if try_nudge(music, interval, 0, grade) is some(named) { return named.fit }

  for distance in 1..reach + 1 {
    invariant every nudge in 1 - distance..distance {
      every octaves: Int {
        not fitting.fits(music, grade, interval.semitones + nudge, octaves)
      }
    }

    down = try_nudge(music, interval, -distance, grade)
    up = try_nudge(music, interval, distance, grade)
    if better(down, up) is some(best) { return best.fit }
  }

  none
}
