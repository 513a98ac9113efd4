// Writes one exercise's music as a page for another instrument. The claims here are the program's
// main rules. Wherever a claim's comment gives a rule's number, it's from NOTES.md.
import ./fitting
import ./grades { Grade }
import ./interval { Interval, Nudge }
import ./key { Key }
import ./nearby { Reach }
import ./pitch { Pitch }
import ./reading { played }
import ./repeats
import ./replay
import ./score { Notehead, Symbol }
import ./spelling
import ./ties
import ./timing
import ./transposition

pub data Arrangement {
  page: List<Symbol<Notehead>>,
  nudge: Nudge = 0,  // Added to the interval, if it takes a nearby key.
  octaves: Int?,  // Added to the interval. If no octave fits, it's none, and none are added.
  unlisted: Key? = none,  // The page's first key that the grade doesn't allow.
}

pub spec fn Arrangement.is_flagged(self) -> Bool { @octaves is none or @unlisted is not none }

// Its ties are sound, and its notes are in the octaves that the notation can write.
pub spec fn is_movable(music: [Symbol<Pitch>]) -> Bool {
  ties.keep_their_sound(music) and every symbol in music {
    if symbol is :note(note) { pitch.is_written(note.pitch.position) }
  }
}

// Takes the music of a page in which `checking` found no fault.
pub fn arrange(
  take music: List<Symbol<Pitch>>,
  interval: Interval,
  grade: Grade,
  reach: Reach,
) -> Arrangement {
  proved require is_movable(music) and interval.is_in_bounds() and grade.range.is_written()

  claim never panics

  spec heard = played(result.page)
  spec added_octaves = result.octaves else 0
  spec nudged = interval.semitones + result.nudge

  // --- Sound ---

  // Rule 1: every note moves by the same number of semitones, which is within reach of the interval
  // but for whole octaves. Each key moves with them, and keeps its mode.
  // Rule 2: rhythms, rests, ties and barlines are unchanged.
  // Rule 6: no key has more than seven sharps or flats.
  claim transposition.is_moved(music, heard, nudged + 12 * added_octaves)
  claim result.nudge.abs() <= reach

  // Rule 4: tied notes have one pitch and one spelling.
  claim ties.keep_their_spelling(heard)

  // Rule 5: no note changes on a repeat. So a tie back that was sound in the input still is.
  claim replay.sounds_the_same_each_time(result.page)

  // --- Spelling ---

  // Each key has the signature that the interval and the grade call for, and its notes go with it.
  claim spelling.follows_the_interval(
    music,
    heard,
    interval.steps + 7 * added_octaves,
    interval.semitones + 12 * added_octaves,
    result.nudge,
    grade.keys,
  )

  // A note of the scale stays in the scale.
  claim spelling.keeps_the_scale(music, heard)

  // --- Accidentals ---

  // Rule 3: `heard` is what a player makes of the page, so the claims above say that they play the
  // right notes. They do so if they keep each accidental until its bar ends, and also if they take
  // a new key to cancel it.
  claim reading.accidentals_last_the_bar(result.page)
  claim reading.reads_the_same_if_keys_cancel(result.page)

  // A note has an accidental just if it needs one, the first time through or on a repeat.
  claim replay.has_just_the_needed_accidentals(result.page)

  // --- Bars ---

  // Rule 8: the bars fit just if those of the music's own page did.
  claim every page: List<Symbol<Notehead>> {
    if played(page) == music {
      timing.all_bars_fit(result.page) == timing.all_bars_fit(page)
    }
  } by {
    timing.same_bars_fit(page, result.page)
  }

  // --- Range and keys ---

  // Rule 7: if an octave is picked, every note is in range. If any fits, the nearest is picked.
  claim if result.octaves is not none { grade.range.holds(heard, 0) }
  claim every other: Int {
    if grade.range.holds(music, nudged + 12 * other) {
      result.octaves is some(octaves) and octaves.abs() <= other.abs()
    }
  }

  // Rule 7: every key is allowed, or else the first that isn't is named.
  claim match result.unlisted {
    some(signature) => fitting.is_first_unlisted(heard, grade.keys, signature)
    none => fitting.keeps_to(heard, grade.keys)
  }

  // --- Nearby keys ---

  // It only leaves the named interval to fit.
  claim if result.is_flagged() {
    result.nudge == 0
  } else {
    fitting.fits(music, grade, nudged, added_octaves)
  }

  // Rule 7: if anything in reach fits, there's no flag, and it takes the best.
  claim every nudge in -reach..=reach {
    every octaves: Int {
      if fitting.fits(music, grade, interval.semitones + nudge, octaves) {
        chosen = (Int(result.nudge), added_octaves)
        not result.is_flagged()
          and fitting.is_as_good(music, interval, grade.keys, chosen, (nudge, octaves))
      }
    }
  }

  // If nothing fits the grade, it stays at the named interval, where an octave may fit the range.
  (nudge, octaves): (Nudge, Int?) = match nearby.best_fit(music, interval, grade, reach) {
    some(fit) => (fit.nudge, fit.octaves)
    none => (0, grade.range.pick_octaves(music, interval.semitones))
  }

  by = interval.plus_octaves(octaves else 0)
  moved = transposition.move(music, by, nudge, grade.keys)

  // If a fit was found, no key needs a flag.
  prove fitting.keeps_to(moved, grade.keys)
    == fitting.can_spell_all(music, interval.semitones + nudge, grade.keys)

  _ = take music  // A long exercise would otherwise be held one more time.
  engraved = repeats.engrave(moved)
  proof replay.first_notes_decide(engraved)
  Arrangement { page: engraved, nudge, octaves, unlisted: grade.keys.first_unlisted(moved) }
}

// Rule 10: a nearby key is only taken to save a page from its flag.
pub proof fn nearby_only_saves(
  music: List<Symbol<Pitch>>,
  interval: Interval,
  grade: Grade,
  reach: Reach,
) {
  require is_movable(music) and interval.is_in_bounds() and grade.range.is_written()

  spec without = arrange(music, interval, grade, 0)
  spec within = arrange(music, interval, grade, reach)
  claim within == without or (without.is_flagged() and not within.is_flagged())

  if nearby.best_fit(music, interval, grade, 0) returns named
      and nearby.best_fit(music, interval, grade, reach) returns best {
    prove if named is some(fit) {
      fit.nudge == 0 and fitting.fits(music, grade, interval.semitones, fit.octaves)
    }

    prove if named is not none { best == named }
    prove if named is none { without.is_flagged() }
  }
}
