// Rewrites one printed page for another instrument. The claims here are the program's main rules.
import ./accidentals
import ./fitting
import ./grades { Grade }
import ./interval { Interval, Nudge }
import ./key { Key }
import ./nearby { Reach }
import ./reading { played }
import ./repeats
import ./replay
import ./score { Notehead, Symbol }
import ./spelling
import ./ties
import ./timing
import ./transposition

pub data Arrangement {
  page: List<Symbol<Notehead>>,
  nudge: Nudge = 0,  // Added to the interval, if it takes a nearby key.
  octaves: Int?,  // Added to the interval. If no octave fits, it's none, and none are added.
  unlisted: Key? = none,  // The page's first key that the grade doesn't allow.
}

pub spec fn Arrangement.is_flagged(self) -> Bool { @octaves is none or @unlisted is not none }

// `at` is the index of the note that the tie starts on.
pub data BrokenTie { at: Int, is_on_repeat: Bool = false }

// `at` is the index of a note that would sound different when its passage is repeated.
pub data TwoPitches { at: Int }

pub fn arrange(
  page: [Symbol<Notehead>],
  interval: Interval,
  grade: Grade,
  reach: Reach,
) -> Arrangement {
  proved require score.is_written(page) and interval.is_in_bounds() and grade.range.is_written()

  claim never panics

  // A page is refused if it has a broken tie. Of those that are broken the first time through, the
  // first is the one that's named.
  claim (fails BrokenTie)
    == not (ties.none_is_broken(played(page)) and replay.keeps_ties_back(page))
  claim if fails BrokenTie { at, is_on_repeat } {
    if is_on_repeat {
      0 <= at < page.size
        and not replay.keeps_ties_back(page)
        and every earlier in 0..=at { not ties.is_broken(played(page), earlier) }
    } else {
      ties.is_first_broken(played(page), at)
    }
  }

  // Otherwise it's refused just if a note would change on a repeat, and such a note is named.
  claim fails == (fails BrokenTie or not replay.sounds_the_same_each_time(page))
  claim if fails TwoPitches { at } { 0 <= at < page.size and replay.has_two_pitches(page, at) }

  // No note changes on a repeat, as it was written or as it's printed.
  claim if succeeds { replay.sounds_the_same_each_time(page) }
  claim if succeeds { replay.sounds_the_same_each_time(result.page) }

  claim if succeeds {
    semitones = interval.semitones + result.nudge + 12 * (result.octaves else 0)
    transposition.is_moved(played(page), played(result.page), semitones)
  }

  claim if succeeds {
    octaves = result.octaves else 0
    spelling.follows_the_interval(
      played(page),
      played(result.page),
      interval.steps + 7 * octaves,
      interval.semitones + 12 * octaves,
      result.nudge,
      grade.keys,
    )
  }

  claim if succeeds { spelling.keeps_the_scale(played(page), played(result.page)) }
  claim if succeeds { ties.keep_their_spelling(played(result.page)) }
  claim if succeeds { replay.has_just_the_needed_accidentals(result.page) }
  claim reading.accidentals_last_the_bar(page)
  claim if succeeds { reading.accidentals_last_the_bar(result.page) }
  claim if succeeds { reading.reads_the_same_if_keys_cancel(result.page) }
  claim if succeeds {
    timing.all_bars_fit(result.page) == timing.all_bars_fit(page)
  }

  claim if succeeds and result.octaves is not none { grade.range.holds(played(result.page), 0) }
  claim every other: Int {
    if succeeds
        and grade.range.holds(played(page), interval.semitones + result.nudge + 12 * other) {
      result.octaves is some(octaves) and octaves.abs() <= other.abs()
    }
  }

  claim if succeeds {
    match result.unlisted {
      some(signature) => fitting.is_first_unlisted(played(result.page), grade.keys, signature)
      none => fitting.keeps_to(played(result.page), grade.keys)
    }
  }

  // It only leaves the named interval to fit. If anything in reach fits, it takes the best.
  claim if succeeds {
    result.nudge.abs() <= reach and if result.is_flagged() { result.nudge == 0 }
  }

  claim if succeeds and not result.is_flagged() {
    fitting.fits(played(page), grade, interval.semitones + result.nudge, result.octaves else 0)
  }

  claim every nudge in -reach..=reach {
    every octaves: Int {
      if succeeds and fitting.fits(played(page), grade, interval.semitones + nudge, octaves) {
        chosen = (Int(result.nudge), result.octaves else 0)
        not result.is_flagged()
          and fitting.is_as_good(played(page), interval, grade.keys, chosen, (nudge, octaves))
      }
    }
  }

  music = accidentals.play(page)
  jumps = repeats.find(music)
  broken = ties.find_broken(music)
  if repeats.find_broken_tie_back(page, jumps) is some(at) and at < (broken else page.size) {
    fail BrokenTie { at, is_on_repeat: true }
  }

  if broken is some(at) { fail BrokenTie { at } }

  proof replay.first_notes_decide(page)
  if repeats.find_two_pitches(page, music, jumps) is some(at) { fail TwoPitches { at } }

  // If nothing fits the grade, it stays at the named interval, where an octave may fit the range.
  (nudge, octaves): (Nudge, Int?) = match nearby.best_fit(music, interval, grade, reach) {
    some(fit) => (fit.nudge, fit.octaves)
    none => (0, grade.range.pick_octaves(music, interval.semitones))
  }

  by = interval.plus_octaves(octaves else 0)
  moved = transposition.move(music, by, nudge, grade.keys)

  // If a fit was found, no key needs a flag.
  prove fitting.keeps_to(moved, grade.keys)
    == fitting.can_spell_all(played(page), interval.semitones + nudge, grade.keys)

  _ = take music  // A long exercise would otherwise be held one more time.
  engraved = repeats.engrave(moved)
  proof replay.first_notes_decide(engraved)
  proof timing.same_bars_fit(page, engraved)
  Arrangement { page: engraved, nudge, octaves, unlisted: grade.keys.first_unlisted(moved) }
}

// A nearby key is only taken to save a page from its flag.
pub proof fn nearby_only_saves(
  page: [Symbol<Notehead>],
  interval: Interval,
  grade: Grade,
  reach: Reach,
) {
  require score.is_written(page) and interval.is_in_bounds() and grade.range.is_written()

  claim if arrange(page, interval, grade, 0) returns without
      and arrange(page, interval, grade, reach) returns within {
    within == without or (without.is_flagged() and not within.is_flagged())
  }

  // What's refused with it or without it is refused both times, for the same reason.
  claim if arrange(page, interval, grade, 0) fails refusal {
    arrange(page, interval, grade, reach) fails same and same == refusal
  }

  claim if arrange(page, interval, grade, reach) fails _ {
    arrange(page, interval, grade, 0) fails _
  }

  spec music = accidentals.play(page)
  if nearby.best_fit(music, interval, grade, 0) returns named
      and nearby.best_fit(music, interval, grade, reach) returns best {
    prove if named is some(fit) {
      fit.nudge == 0 and fitting.fits(music, grade, interval.semitones, fit.octaves)
    }

    prove if named is not none { best == named }

    prove if named is none and arrange(page, interval, grade, 0) returns without {
      without.is_flagged()
    }

    prove if best is some(fit) and arrange(page, interval, grade, reach) returns within {
      not within.is_flagged()
    }
  }
}
