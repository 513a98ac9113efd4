// Pitches as they're spelled, so that F sharp and G flat are different values that sound the same.

// A line or space of the staff, counted from C0. The notation writes 0 to 69, which is C0 to B9.
// The rest leaves room to move those by the widest interval.
pub type Position = Int where -140 <= it <= 210

// The notation can write it.
pub spec fn is_written(position: Int) -> Bool { 0 <= position <= 69 }

// Semitones above the natural note, from a double flat to a double sharp.
pub type Alteration = Int where -2 <= it <= 2

pub data Pitch { position: Position, alteration: Alteration }

// `fifths` is the letter's distance from C around the circle of fifths.
pub table Letter | symbol: Char | semitone: u8 | fifths: i8 {
  c              | 'C'          | 0            | 0
  d              | 'D'          | 2            | 2
  e              | 'E'          | 4            | 4
  f              | 'F'          | 5            | -1
  g              | 'G'          | 7            | 1
  a              | 'A'          | 9            | 3
  b              | 'B'          | 11           | 5
}

pub fn letter_at(position: Position) -> Letter { Letter.all[position.floor_mod(7)] }

pub fn octave_at(position: Position) -> Int { position.floor_div(7) }

// The same as `natural_semitone`, from the keyboard and not from the table: each white key is two
// semitones above the last, except that F and C are one.
pub spec fn white_key(position: Int) -> Int {
  2 * position - (position + 4).floor_div(7) - position.floor_div(7)
}

// Semitones from C0 up to the natural note at a position.
pub fn natural_semitone(position: Position) -> Int {
  claim result == white_key(position)

  12 * octave_at(position) + Int(letter_at(position).semitone)
}

// Ties the two columns of Letter together, so that proofs about keys needn't try each letter.
pub proof fn fifths_follow_semitones(position: Position) {
  claim letter_at(position).fifths == 7 * natural_semitone(position) - 12 * position
}

// How high the pitch sounds, in semitones above C0.
pub fn Pitch.semitone(self) -> Int {
  claim result == white_key(@position) + @alteration

  natural_semitone(@position) + @alteration
}

// It's written at this position. Or if that would take a triple sharp or flat, it's written at the
// nearest that doesn't.
pub spec fn Pitch.is_nearest_to(self, position: Int) -> Bool {
  sound = white_key(@position) + @alteration
  if @position > position { return sound - white_key(@position - 1) > 2 }
  if @position < position { sound - white_key(@position + 1) < -2 } else { true }
}

// Moves the pitch by `steps` on the staff and `semitones` in sound. If that would take more than a
// double sharp or flat, it's written on the nearest position that doesn't.
pub fn Pitch.moved(self, steps: Int, semitones: Int) -> Pitch {
  claim result.semitone() == @semitone() + semitones
  claim if -2 <= result.semitone() - natural_semitone(@position + steps) <= 2 {
    result.position == @position + steps
  }

  claim result.is_nearest_to(@position + steps)

  sound = @semitone() + semitones
  var position: Position = @position + steps
  while sound - natural_semitone(position) > 2 { position += 1 }
  while sound - natural_semitone(position) < -2 { position -= 1 }
  Pitch { position, alteration: sound - natural_semitone(position) }
}
