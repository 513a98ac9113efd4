# transpose

Rewrites sight-reading exercises for an instrument in another key. It moves every note by a named
interval, works out the accidentals again bar by bar, and picks an octave that fits the exercise's
grade, or else flags it. It holds one exercise at a time, so the input can be any length.

    stet build
    tmp/main up M2 --ranges examples/clarinet.ranges examples/flute.txt

That prints [examples/clarinet.txt](examples/clarinet.txt), and exits with 1 because the last
exercise is flagged. With no file, it reads standard input.

- **The interval** is `up` or `down`, and then a quality and a number, as in `M2`, `m3`, `P5`, `A4`,
  `d5` or `M13`. Up to a fifteenth it can be in words, as in `major-second` or `perfect-octave`.
  `up P1` only fits the range.
- **The ranges file** gives the new instrument's lowest and highest written note for each grade, in
  lines such as `grade 1 G3 A4`. The ones in examples/ are made up.

## The notation
Input and output use the same notation, which is written as the music would be printed.

    exercise Lament
    # A line that starts with # is a comment.
    grade 3
    key F# major
    time 4/4
    F4/4 A4/4 B#4/2~ | B4/4 C5/4 B4/4 An4/4 | G4/2 F4/2 ||

An exercise runs up to the next `exercise` line. It needs one `grade`, which is any word, and a
`key`, `major` or `minor`, before its first note. Later `key` lines change key. `time` is optional.

| Write | For |
|-|-|
| `C4/4` | A letter, an octave from 0 to 9 and a length. C4 is middle C. |
| `F#4/4`, `Bb4/4`, `Fn4/4`, `F##4/4`, `Bbb4/4` | A printed sharp, flat, natural, double sharp or double flat |
| `/breve`, `/1`, `/2`, `/4`, `/8`, `/16`, `/32`, `/64` | Lengths. `/4` is a crotchet. |
| `/4.`, `/8t` | Up to three dots, and then `t` for a note of a triplet |
| `C4/2~` | A note that's tied to the next |
| `r/4` | A rest |
| `\|`, `\|\|` | Barlines. The end of a line isn't one. |

A plain note follows the key signature, so `F4` above is F sharp. An accidental lasts until the bar
ends, in its own octave. A tie carries its pitch over a barline, for the tied note alone.

## What comes out
If the named interval leaves a note out of range, the whole exercise moves by the fewest octaves
that fit, and standard error says so.

| Exit code | Meaning |
|-|-|
| 0 | Every exercise is in range. |
| 1 | An exercise fits in no octave. It's printed at the named interval, with a `flag` line under its heading. |
| 2 | An exercise has a mistake, and is left out while the rest go on. Or the command line or ranges file is wrong, or a file can't be read. |
| 3 | The output couldn't be written. |

Standard error gives the line number of each flag and mistake.

## What's proved, and what's tested
These are proved for every exercise that's rewritten, from its symbols as they were read to its
symbols before they're written as text. The claims are in src/arrangement.stet, and src/reading.stet
has the rules by which they read a page.

- Read by its key signatures, accidentals and ties, every note has moved by the same number of
  semitones: the interval's, plus whole octaves.
- Rhythms, rests, ties and barlines are unchanged.
- Tied notes have one pitch and one spelling.
- Each key has moved by the interval, keeps its mode, and has at most seven sharps or flats.
- An accidental is printed just where the note would be misread without it, or where it differs
  from the bar's last note on that line or space.
- If any octave fits the range, the nearest is picked, and every note is then in range.

These are only tested, by examples and against a separate model of the whole command:

- reading and writing the text, including interval names, the ranges file and the `flag` line
- each letter's semitone and each key's signature, which the proofs take from the code
- which letter a note is spelled with
- that only faulty exercises are left out, and the messages and exit codes
- that no input crashes it. Arithmetic and indexes that aren't proved safe are checked as it runs.
