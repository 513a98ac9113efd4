// Named intervals, such as a major second.
import ./pitch

// The notation spans ten octaves, so no wider interval joins two of its notes.
const max_number = 70

// Both are negative for an interval that goes down. A major second up is 1 step and 2 semitones.
pub data Interval { steps: Int, semitones: Int }

// Semitones that are added to the named interval to reach a nearby key. They have no steps of their
// own, since each key is then spelled by itself.
pub type Nudge = Int where -6 <= it <= 6

// It's no wider than the widest that has a name, and no more sharpened or flattened than an
// augmented seventh or a diminished second.
pub spec fn Interval.is_in_bounds(self) -> Bool {
  -69 <= @steps <= 69 and -12 <= 7 * @semitones - 12 * @steps <= 12
}

table Quality | abbreviation: Str {
  diminished  | "d"
  minor       | "m"
  major       | "M"
  perfect     | "P"
  augmented   | "A"
}

const ordinals: List<Text> = [
  "unison", "second", "third", "fourth", "fifth", "sixth", "seventh", "octave", "ninth", "tenth",
  "eleventh", "twelfth", "thirteenth", "fourteenth", "fifteenth",
]

// How much wider the interval is than the major or perfect one, or none if there's no such thing.
table widening(quality: Quality, can_be_perfect: Bool) -> Int? {
  :augmented  | _     => 1
  :perfect    | true  => 0
  :diminished | true  => -1
  :major      | false => 0
  :minor      | false => -1
  :diminished | false => -2
  _           | _     => none
}

fn upward(quality: Quality, number: Int) -> Interval? {
  if not (1 <= number <= max_number) { return none }

  steps = number - 1
  extra = try widening(quality, steps % 7 is 0 | 3 | 4)
  semitones = pitch.natural_semitone(steps) + extra
  Interval { steps, semitones }
}

// Reads a name such as "M2" or "major-second", as an interval that goes up.
pub fn parse(name: Str) -> Interval? {
  claim if result is some(interval) { interval.is_in_bounds() }

  if name.cut('-') is (quality, some(ordinal)) {
    index = try ordinals.find_where(word => word == ordinal)
    return upward(try Quality.from_name(quality), index + 1)
  }

  quality = try Quality.all.first_where(quality => name.starts_with(quality.abbreviation))
  digits = name.trim_prefix(quality.abbreviation)
  upward(quality, try Int.of(try digits.parse_digits(10)))
}

pub fn Interval.reversed(self) -> Interval { Interval { steps: -@steps, semitones: -@semitones } }

pub fn Interval.plus_octaves(self, octaves: Int) -> Interval {
  Interval { steps: @steps + 7 * octaves, semitones: @semitones + 12 * octaves }
}
