// Rewrites one printed page for another instrument. The claims here are the program's main rules.
import ./fitting
import ./grades { Grade }
import ./interval { Interval, Nudge }
import ./key { Key }
import ./nearby { Reach }
import ./pitch { Pitch }
import ./reading { played }
import ./repeats
import ./replay
import ./score { Notehead, Symbol }
import ./spelling
import ./ties
import ./timing
import ./transposition

pub data Arrangement {
  page: List<Symbol<Notehead>>,
  nudge: Nudge = 0,  // Added to the interval, if it takes a nearby key.
  octaves: Int?,  // Added to the interval. If no octave fits, it's none, and none are added.
  unlisted: Key? = none,  // The page's first key that the grade doesn't allow.
}

pub spec fn Arrangement.is_flagged(self) -> Bool { @octaves is none or @unlisted is not none }

// Its ties are sound, and its notes are in the octaves that the notation can write.
pub spec fn is_movable(music: [Symbol<Pitch>]) -> Bool {
  ties.keep_their_sound(music) and every symbol in music {
    if symbol is :note(note) { pitch.is_written(note.pitch.position) }
  }
}

// Takes the music of a page in which `checking` found no fault.
pub fn arrange(
  take music: List<Symbol<Pitch>>,
  interval: Interval,
  grade: Grade,
  reach: Reach,
) -> Arrangement {
  proved require is_movable(music) and interval.is_in_bounds() and grade.range.is_written()

  claim never panics

  // No note changes on a repeat.
  claim replay.sounds_the_same_each_time(result.page)

  claim if succeeds {
    semitones = interval.semitones + result.nudge + 12 * (result.octaves else 0)
    transposition.is_moved(music, played(result.page), semitones)
  }

  claim if succeeds {
    octaves = result.octaves else 0
    spelling.follows_the_interval(
      music,
      played(result.page),
      interval.steps + 7 * octaves,
      interval.semitones + 12 * octaves,
      result.nudge,
      grade.keys,
    )
  }

  claim spelling.keeps_the_scale(music, played(result.page))
  claim ties.keep_their_spelling(played(result.page))
  claim replay.has_just_the_needed_accidentals(result.page)
  claim reading.accidentals_last_the_bar(result.page)
  claim reading.reads_the_same_if_keys_cancel(result.page)
  claim every page: List<Symbol<Notehead>> {
    if played(page) == music {
      timing.all_bars_fit(result.page) == timing.all_bars_fit(page)
    }
  } by {
    timing.same_bars_fit(page, result.page)
  }

  claim if result.octaves is not none { grade.range.holds(played(result.page), 0) }
  claim every other: Int {
    if grade.range.holds(music, interval.semitones + result.nudge + 12 * other) {
      result.octaves is some(octaves) and octaves.abs() <= other.abs()
    }
  }

  claim if succeeds {
    match result.unlisted {
      some(signature) => fitting.is_first_unlisted(played(result.page), grade.keys, signature)
      none => fitting.keeps_to(played(result.page), grade.keys)
    }
  }

  // It only leaves the named interval to fit. If anything in reach fits, it takes the best.
  claim if succeeds {
    result.nudge.abs() <= reach and if result.is_flagged() { result.nudge == 0 }
  }

  claim if not result.is_flagged() {
    fitting.fits(music, grade, interval.semitones + result.nudge, result.octaves else 0)
  }

  claim every nudge in -reach..=reach {
    every octaves: Int {
      if fitting.fits(music, grade, interval.semitones + nudge, octaves) {
        chosen = (Int(result.nudge), result.octaves else 0)
        not result.is_flagged()
          and fitting.is_as_good(music, interval, grade.keys, chosen, (nudge, octaves))
      }
    }
  }

  // If nothing fits the grade, it stays at the named interval, where an octave may fit the range.
  (nudge, octaves): (Nudge, Int?) = match nearby.best_fit(music, interval, grade, reach) {
    some(fit) => (fit.nudge, fit.octaves)
    none => (0, grade.range.pick_octaves(music, interval.semitones))
  }

  by = interval.plus_octaves(octaves else 0)
  moved = transposition.move(music, by, nudge, grade.keys)

  // If a fit was found, no key needs a flag.
  prove fitting.keeps_to(moved, grade.keys)
    == fitting.can_spell_all(music, interval.semitones + nudge, grade.keys)

  _ = take music  // A long exercise would otherwise be held one more time.
  engraved = repeats.engrave(moved)
  proof replay.first_notes_decide(engraved)
  Arrangement { page: engraved, nudge, octaves, unlisted: grade.keys.first_unlisted(moved) }
}

// A nearby key is only taken to save a page from its flag.
pub proof fn nearby_only_saves(
  music: List<Symbol<Pitch>>,
  interval: Interval,
  grade: Grade,
  reach: Reach,
) {
  require is_movable(music) and interval.is_in_bounds() and grade.range.is_written()

  spec without = arrange(music, interval, grade, 0)
  spec within = arrange(music, interval, grade, reach)
  claim within == without or (without.is_flagged() and not within.is_flagged())

  if nearby.best_fit(music, interval, grade, 0) returns named
      and nearby.best_fit(music, interval, grade, reach) returns best {
    prove if named is some(fit) {
      fit.nudge == 0 and fitting.fits(music, grade, interval.semitones, fit.octaves)
    }

    prove if named is not none { best == named }
    prove if named is none { without.is_flagged() }
    prove if best is not none { not within.is_flagged() }
  }
}
