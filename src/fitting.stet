// The rules for when music fits a grade, and for which fit is best. Only claims use them, so don't
// merge them with the code.
import ./grades { Grade }
import ./interval { Interval }
import ./key { Key }
import ./key_list { KeyList }
import ./pitch { Pitch }
import ./score { Symbol }
import ./spelling

spec fn is_unlisted(symbol: Symbol<Pitch>, keys: KeyList) -> Bool {
  symbol is :key(signature) and not spelling.is_allowed(keys, signature.sharps, signature.mode)
}

// Every key is allowed just as it's spelled.
pub spec fn keeps_to(music: [Symbol<Pitch>], keys: KeyList) -> Bool {
  every symbol in music { not is_unlisted(symbol, keys) }
}

pub spec fn is_first_unlisted(music: [Symbol<Pitch>], keys: KeyList, signature: Key) -> Bool {
  any at in 0..music.size {
    music[at] == :key(signature) and is_unlisted(music[at], keys) and keeps_to(music[..at], keys)
  }
}

// The key that's that many semitones away is allowed in one spelling or another.
pub spec fn can_spell(was: Key, semitones: Int, keys: KeyList) -> Bool {
  sharps = spelling.exact_sharps(was, 0, semitones).floor_mod(12)
  spelling.is_allowed(keys, sharps, was.mode) or spelling.is_allowed(keys, sharps - 12, was.mode)
}

pub spec fn can_spell_all(music: [Symbol<Pitch>], semitones: Int, keys: KeyList) -> Bool {
  every symbol in music {
    if symbol is :key(was) { can_spell(was, semitones, keys) }
  }
}

// Every key can be spelled and every note is in range, after moving by the semitones and octaves.
pub spec fn fits(music: [Symbol<Pitch>], grade: Grade, semitones: Int, octaves: Int) -> Bool {
  can_spell_all(music, semitones, grade.keys) and grade.range.holds(music, semitones + 12 * octaves)
}

pub spec fn first_key(music: [Symbol<Pitch>]) -> Key? {
  last = music.last() else return none
  if first_key(music[..music.size - 1]) is some(earlier) { return earlier }
  if last is :key(signature) { signature } else { none }
}

// How many sharps or flats the first key is printed with, if there is one.
pub spec fn first_signs(music: [Symbol<Pitch>], by: Interval, nudge: Int, keys: KeyList) -> Int {
  was = first_key(music) else return 0
  spelling.printed_sharps(was, by.steps, by.semitones, nudge, keys).abs()
}

// Adding the semitones and octaves of `chosen` to the interval is as good as adding `other`'s.
pub spec fn is_as_good(
  music: [Symbol<Pitch>],
  by: Interval,
  keys: KeyList,
  chosen: (Int, Int),
  other: (Int, Int),
) -> Bool {
  (nudge, octaves) = chosen
  (other_nudge, other_octaves) = other
  if nudge.abs() != other_nudge.abs() { return nudge.abs() < other_nudge.abs() }
  if octaves.abs() != other_octaves.abs() { return octaves.abs() < other_octaves.abs() }

  signs = first_signs(music, by, nudge, keys)
  other_signs = first_signs(music, by, other_nudge, keys)
  if signs != other_signs { signs < other_signs } else { nudge <= other_nudge }
}
