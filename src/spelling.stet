// The rules for how moved music is spelled, which its sound leaves open. Only claims use them, so
// don't merge them with the code. An interval is given here as its steps and its semitones.
import ./key { Key, Mode }
import ./key_list { KeyList }
import ./pitch { Pitch }
import ./reading
import ./score { Symbol }

// The signature of the key that's the interval away, if it's never respelled. Flats are negative.
pub spec fn exact_sharps(was: Key, steps: Int, semitones: Int) -> Int {
  was.sharps + 7 * semitones - 12 * steps
}

// A key with up to seven sharps or flats is kept. Any other becomes its nearest equivalent that has
// no more than seven: eight sharps become four flats, and nineteen become seven sharps.
pub spec fn new_sharps(was: Key, steps: Int, semitones: Int) -> Int {
  exact = exact_sharps(was, steps, semitones)
  if exact > 7 { return 7 - (7 - exact).floor_mod(12) }
  if exact < -7 { (exact + 7).floor_mod(12) - 7 } else { exact }
}

pub spec fn is_allowed(keys: KeyList, sharps: Int, mode: Mode) -> Bool {
  -7 <= sharps <= 7 and if keys is :only(listed) { listed.has(Key { sharps, mode }) }
}

// Of a key's two spellings, the one with fewer sharps or flats, and six flats before six sharps.
spec fn plainest_sharps(was: Key, semitones: Int) -> Int {
  sharps = exact_sharps(was, 0, semitones).floor_mod(12)
  flats = 12 - sharps
  if sharps < flats { sharps } else { -flats }
}

// The signature that's printed, if `nudge` semitones are added to the interval. A key that isn't
// allowed takes its other spelling, if that is.
pub spec fn printed_sharps(was: Key, steps: Int, semitones: Int, nudge: Int, keys: KeyList) -> Int {
  preferred = if nudge == 0 {
    new_sharps(was, steps, semitones)
  } else {
    plainest_sharps(was, semitones + nudge)
  }

  if is_allowed(keys, preferred, was.mode) { return preferred }
  if is_allowed(keys, preferred - 12, was.mode) { return preferred - 12 }
  if is_allowed(keys, preferred + 12, was.mode) { preferred + 12 } else { preferred }
}

// How many lines and spaces a key and its notes move, if it comes out with that many sharps. That's
// one for each twelve sharps that it has fewer than if it had stayed on its letter.
pub spec fn note_steps(was: Key, sharps: Int, semitones: Int) -> Int {
  (exact_sharps(was, 0, semitones) - sharps).floor_div(12)
}

// The latest key signature, if there's been one.
pub spec fn latest_key(music: [Symbol<Pitch>]) -> Key? {
  last = music.last() else return none
  if last is :key(signature) { signature } else { latest_key(music[..music.size - 1]) }
}

// Each key has its new signature, and each note has moved by as many letters as its key. A note
// that a tie leads to is left to `ties.keep_their_spelling`.
pub spec fn follows_the_interval(
  from: [Symbol<Pitch>],
  to: [Symbol<Pitch>],
  steps: Int,
  semitones: Int,
  nudge: Int,
  keys: KeyList,
) -> Bool {
  to.size == from.size and every at in 0..from.size {
    match from[at] {
      :key(was) =>
        to[at] is :key(now) and now.sharps == printed_sharps(was, steps, semitones, nudge, keys)
      :note(was) => if reading.tie_after(from[..at]) is none {
        signature = latest_key(from[..at]) else key.c_major
        sharps = printed_sharps(signature, steps, semitones, nudge, keys)
        letters = note_steps(signature, sharps, semitones + nudge)
        to[at] is :note(now) and now.pitch.is_nearest_to(was.pitch.position + letters)
      }
      :sign(_) => true
    }
  }
}

spec fn is_in_scale(symbol: Symbol<Pitch>, signature: Key?) -> Bool {
  symbol is :note(note)
    and signature is some(scale)
    and note.pitch.alteration == scale.alteration(note.pitch.position)
}

// Whatever the rule above says, a note of the scale never comes out looking foreign to its key,
// unless a tie leads to it.
pub spec fn keeps_the_scale(from: [Symbol<Pitch>], to: [Symbol<Pitch>]) -> Bool {
  to.size == from.size and every at in 0..from.size {
    if is_in_scale(from[at], latest_key(from[..at])) and reading.tie_after(from[..at]) is none {
      is_in_scale(to[at], latest_key(to[..at]))
    }
  }
}
