// Keys, their signatures, and what becomes of them when music is moved.
import ./interval { Interval }
import ./pitch { Alteration, Letter, Pitch, Position }
import ./spelling

// `tonic_fifths` is how far the tonic is around the circle of fifths from the major key with the
// same signature.
pub table Mode | tonic_fifths: u8 {
  major        | 0
  minor        | 3
}

// Flats count as negative. Past seven, a signature would have double sharps or flats.
pub type Sharps = Int where -14 <= it <= 14

pub data Key { sharps: Sharps, mode: Mode }

// It has at most seven sharps or flats, and so may be printed.
pub fn Key.is_printable(self) -> Bool { -7 <= @sharps <= 7 }

pub const c_major = Key { sharps: 0, mode: :major }

// Returns none if even double sharps or flats can't make its signature.
pub fn on_tonic(letter: Letter, alteration: Alteration, mode: Mode) -> Key? {
  sharps = try Sharps.of(Int(letter.fifths) + 7 * alteration - Int(mode.tonic_fifths))
  Key { sharps, mode }
}

// How many of a signature's signs fall on a letter, if `earlier` letters come before it in their
// order. The eighth sign starts the order again.
spec fn signs_on(earlier: Int, signs: Int) -> Int {
  if signs > earlier + 7 { 2 } else if signs > earlier { 1 } else { 0 }
}

// What the signature does to the notes at a position.
pub fn Key.alteration(self, position: Position) -> Alteration {
  // Sharps come in the order F C G D A E B, and flats in the opposite one.
  claim every earlier, step in [3, 0, 4, 1, 5, 2, 6] {
    if position.floor_mod(7) == step {
      result == signs_on(earlier, @sharps) - signs_on(6 - earlier, -@sharps)
    }
  }

  (@sharps + 5 - Int(pitch.letter_at(position).fifths)).floor_div(7)
}

// The key note, in octave 0.
pub fn Key.tonic(self) -> Pitch {
  claim 7 * result.semitone() - 12 * result.position
    == @sharps + if @mode == :minor { 3 } else { 0 }

  position = (4 * (@sharps + Int(@mode.tonic_fifths))).floor_mod(7)  // A fifth is four steps.
  Pitch { position, alteration: @alteration(position) }
}

// How many sharps a signature gains when it's moved by the interval.
fn added_sharps(interval: Interval) -> Int { 7 * interval.semitones - 12 * interval.steps }

// The key that's the interval away. If that would need more than seven sharps or flats, it's the
// nearest equivalent that doesn't.
pub fn Key.moved(self, interval: Interval) -> Key {
  claim -7 <= result.sharps <= 7
  claim result.sharps == spelling.new_sharps(self, interval.steps, interval.semitones)
  claim result.mode == @mode
  claim (result.tonic().semitone() - @tonic().semitone() - interval.semitones).floor_mod(12) == 0
  claim if -7 <= spelling.exact_sharps(self, interval.steps, interval.semitones) <= 7 {
    result.sharps == spelling.exact_sharps(self, interval.steps, interval.semitones)
  }

  // Writing everything one step higher trades twelve sharps for flats.
  sharps = @sharps + added_sharps(interval)
  extra_steps = sharps.sign() * max(sharps.abs() - 7, 0).ceil_div(12)
  Key { sharps: sharps - 12 * extra_steps, mode: @mode }
}

// The key that's that many semitones away, with the fewest sharps or flats. Six are flats.
pub fn Key.plainest(self, semitones: Int) -> Key {
  Key { sharps: (@sharps + 7 * semitones + 6).floor_mod(12) - 6, mode: @mode }
}

// The key that sounds the same on the next letter, as D flat major does for C sharp major. It may
// have more than seven sharps or flats.
pub fn Key.other_spelling(self) -> Key {
  Key { sharps: if @sharps > 0 { @sharps - 12 } else { @sharps + 12 }, mode: @mode }
}

// Moves a note that's in music of this key, which has become `now` by moving that many semitones.
pub fn Key.move_note(self, note: Pitch, now: Key, semitones: Int) -> Pitch {
  proved require (@sharps + 7 * semitones - now.sharps).floor_mod(12) == 0

  claim result.semitone() == note.semitone() + semitones
  claim result.is_nearest_to(note.position + spelling.note_steps(self, now.sharps, semitones))

  // A note of the scale never comes out looking foreign to the key, even if that's respelled.
  claim if note.alteration == @alteration(note.position) {
    result.alteration == now.alteration(result.position)
  }

  steps = (@sharps + 7 * semitones - now.sharps) / 12
  moved = note.moved(steps, semitones)
  proof pitch.fifths_follow_semitones(note.position)
  proof pitch.fifths_follow_semitones(note.position + steps)
  moved
}
