// What an exercise is made of. A note's `P` is a Notehead as it's printed, or a Pitch as it's
// played.
import ./key { Key }
import ./pitch { Alteration, Position }

// What it sounds like depends on the key, and on what came before it in the bar.
pub data Notehead { position: Position, accidental: Alteration? }

pub table NoteValue | written: Str | sixty_fourths: u8 {
  breve             | "breve"      | 128
  whole             | "1"          | 64
  half              | "2"          | 32
  quarter           | "4"          | 16
  eighth            | "8"          | 8
  sixteenth         | "16"         | 4
  thirty_second     | "32"         | 2
  sixty_fourth      | "64"         | 1
}

pub type Dots = Int where 0 <= it <= 3

pub data Rhythm { value: NoteValue, dots: Dots = 0, is_triplet: Bool = false }

// `is_tied` joins it to the next note.
pub data Note<P> { pitch: P, rhythm: Rhythm, is_tied: Bool = false }

pub fn Note.with_pitch<P, Q>(self, take other: Q) -> Note<Q> {
  Note { pitch: other, rhythm: @rhythm, is_tied: @is_tied }
}

// A passage is the music that's played twice.
pub table Barline | written: Str | ends_passage: Bool | starts_passage: Bool {
  single          | "|"          | false              | false
  double          | "||"         | false              | false
  repeat_start    | "|:"         | false              | true
  repeat_end      | ":|"         | true               | false
  repeat_both     | ":|:"        | true               | true
}

pub type Positive = Int where it > 0

// A time signature. A bar has room for `beats / unit` of a semibreve.
pub data Time { beats: Positive, unit: Positive }

// The things that have no pitch, and so stay as they are.
pub type Sign =
  | rest(Rhythm)
  | barline(Barline)
  | time(Time, Frozen<Text>)  // With its line. A plain Text would make every Symbol larger.
  | text(Text)                // Any other line that's copied out, such as a comment.
  | line_end

pub type Symbol<P> = note(Note<P>) | key(Key) | sign(Sign)

// Every note is in the octaves that the notation can write.
pub spec fn is_written(page: [Symbol<Notehead>]) -> Bool {
  every symbol in page {
    if symbol is :note(note) { pitch.is_written(note.pitch.position) }
  }
}
