// The keys that a grade allows, and how they decide the spelling of a key that's moved.
import ./fitting
import ./interval { Interval, Nudge }
import ./key { Key }
import ./pitch { Pitch }
import ./score { Symbol }
import ./spelling

pub type KeyList = unlimited | only(Set<Key>)

// The spelling counts, and so does the mode.
pub fn KeyList.allows(self, signature: Key) -> Bool {
  claim result == spelling.is_allowed(self, signature.sharps, signature.mode)

  signature.is_printable() and match self {
    :unlimited => true
    :only(listed) => listed.has(signature)
  }
}

// The moved key as it's printed. If neither spelling is allowed, it has the preferred one.
pub fn KeyList.move_key(self, was: Key, interval: Interval, nudge: Nudge) -> Key {
  spec semitones = interval.semitones + nudge
  claim result.sharps
    == spelling.printed_sharps(was, interval.steps, interval.semitones, nudge, self)
  claim result.mode == was.mode
  claim (result.tonic().semitone() - was.tonic().semitone() - semitones).floor_mod(12) == 0
  claim @allows(result) == fitting.can_spell(was, semitones, self)

  // Whatever the rules say, no key that sounds right is allowed while the one that's printed isn't.
  claim every other: Key {
    if other.mode == was.mode
        and (other.tonic().semitone() - result.tonic().semitone()).floor_mod(12) == 0
        and @allows(other) {
      @allows(result)
    }
  }

  preferred = if nudge == 0 {
    was.moved(interval)
  } else {
    was.plainest(interval.semitones + nudge)
  }

  other = preferred.other_spelling()
  if @allows(preferred) or not @allows(other) { preferred } else { other }
}

pub fn KeyList.first_unlisted(self, music: [Symbol<Pitch>]) -> Key? {
  claim match result {
    some(signature) => fitting.is_first_unlisted(music, self, signature)
    none => fitting.keeps_to(music, self)
  }

  for symbol in music {
    if symbol is :key(signature) and not @allows(signature) { return signature }
  }

  none
}
