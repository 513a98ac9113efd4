# transpose

Rewrites sight-reading exercises for an instrument in another key. It moves every note by a named
interval, works out the accidentals again bar by bar, and picks an octave that fits the exercise's
grade, or else flags it. It holds one exercise at a time, so the input can be any length.

    stet build
    tmp/main up M2 --ranges examples/clarinet.ranges examples/flute.txt

That prints [examples/clarinet.txt](examples/clarinet.txt), and exits with 1 because the last
exercise is flagged. With no file, it reads standard input.

- **The interval** is `up` or `down`, and then a quality and a number, as in `M2`, `m3`, `P5`, `A4`,
  `d5` or `M13`. Up to a fifteenth it can be in words, as in `major-second` or `perfect-octave`.
  `up P1` only fits the range.
- **The ranges file** gives the new instrument's lowest and highest written note for each grade, in
  lines such as `grade 1 G3 A4`. The ones in examples/ are made up.

## The notation
Input and output use the same notation, which is written as the music would be printed.

    exercise Lament
    # A line that starts with # is a comment.
    grade 3
    key F# major
    time 4/4
    F4/4 A4/4 B#4/2~ | B4/4 C5/4 B4/4 An4/4 | G4/2 F4/2 ||

An exercise runs up to the next `exercise` line. It needs one `grade`, which is any word, and a
`key`, `major` or `minor`, before its first note. Later `key` lines change key. `time` is optional.

| Write | For |
|-|-|
| `C4/4` | A letter, an octave from 0 to 9 and a length. C4 is middle C. |
| `F#4/4`, `Bb4/4`, `Fn4/4`, `F##4/4`, `Bbb4/4` | A printed sharp, flat, natural, double sharp or double flat |
| `/breve`, `/1`, `/2`, `/4`, `/8`, `/16`, `/32`, `/64` | Lengths. `/4` is a crotchet. |
| `/4.`, `/8t` | Up to three dots, and then `t` for a note of a triplet |
| `C4/2~` | A note that's tied to the next |
| `r/4` | A rest |
| `\|`, `\|\|` | Barlines. The end of a line isn't one. |

A plain note follows the key signature, so `F4` above is F sharp. An accidental, even a natural,
lasts in its own octave until a barline or another accidental on that line or space. A `key` line
doesn't cancel it, though other plain notes follow the new key at once. A tie carries its pitch over
a barline, for the tied note alone.

## Bars that are too long
It's easy to forget the `|` at the end of a line, which would let an accidental run on. So a bar
that holds more than its time signature allows is a mistake. The message says `too long`, names the
time, and gives the line of the note or rest that first overfills the bar.

- A bar runs from a barline, or the exercise's start, to the next barline, or the exercise's end.
- `time 6/8` allows six eighths of a semibreve, and so on for any two numbers.
- Lengths add up exactly. A breve is two semibreves. A dot adds half, and each further dot adds half
  of what the one before added. `t` makes the whole length two thirds. Rests count, and so does each
  note of a tie.
- A bar is judged by the exercise's last `time` line before the bar's first note or rest. If there's
  none, it isn't checked.
- A short bar is fine anywhere, since upbeats and last bars are short.
- A bar whose only note or rest is a plain `r/1` is a whole-bar rest, and fits any time.

**A forgotten barline goes unnoticed** if there's no `time`, or if the joined bars still fit in one.

## What comes out
If the named interval leaves a note out of range, the whole exercise moves by the fewest octaves
that fit, and standard error says so.

| Exit code | Meaning |
|-|-|
| 0 | Every exercise is in range. |
| 1 | An exercise fits in no octave. It's printed at the named interval, with a `flag` line under its heading. |
| 2 | An exercise has a mistake, and is left out while the rest go on. Or the command line or ranges file is wrong, or a file can't be read. |
| 3 | The output couldn't be written. |

Standard error gives the line number of each flag and mistake. Any line of the input that starts with
the word `flag` is dropped, since the range is judged again.

## What's proved, and what's tested
**The music.** These are proved for every exercise that's rewritten, from its symbols as they were
read to its symbols before they're written as text. The claims are on `arrange`, in
src/arrangement.stet, and src/reading.stet has the rules by which they read a page.

- Read by its key signatures, accidentals and ties, every note has moved by the same number of
  semitones: the interval's, plus whole octaves.
- Rhythms, rests, ties and barlines are unchanged.
- Tied notes have one pitch and one spelling.
- Each key has moved by the interval, keeps its mode, and has at most seven sharps or flats. It's
  respelled only if it would have had more.
- Each note has moved by as many letters as its key, or to the nearest letter that needs no triple
  sharp or flat, and a note of the scale stays in the scale. A note that a tie leads to keeps the
  tie's spelling instead.
- In the input and in the output, each accidental lasts until the barline or the next accidental on
  its line or space, even if the key changes first.
- The output reads the same to a player who takes a new key to cancel accidentals.
- An accidental is printed just where either kind of player would misread the note without it, or
  where the note differs from the bar's last on that line or space.
- If any octave fits the range, the nearest is picked, and every note is then in range.
- The letters have the keyboard's semitones, and signatures have their sharps and flats in the
  usual order.

**Bars.** These are proved of an exercise's symbols. The claims are on `find_overfill`, in
src/bars.stet, and on `section`, and src/timing.stet has their rules.

- Lengths add up exactly, and nothing overflows in any time.
- A bar is found to be too long just when the rules above say so. What's found is the note or rest
  that first overfills the first such bar, and the time that judges it.
- An exercise that's printed has no bar that's too long.

**Each exercise.** These claims are on `section`, in src/rewrite.stet, and on `parse` in
src/exercise.stet and src/grades.stet.

- It's judged by the range that the ranges file gives for the grade on its own `grade` line.
- A `flag` line is put under its heading just when no octave fits that range.
- It's left out just when its text is refused, its grade has no range, a bar is too long, or a tie
  leads to another sound, to a rest or to nothing. Which text is refused is only tested.
- If it's flagged or left out, there's a message. If it's left out, none of it is printed.
- No text can crash or hang its rewriting, short of running out of memory.

**The command.** These claims are in src/main.stet.

- Once it starts on the input, it only stops early if reading or writing fails. The input is cut at
  its headings with no line lost or repeated. Each exercise is rewritten once and in order, its text
  is printed, and any message is reported.
- Every exercise gets the same interval, in the direction that was asked for.
- The exit code is the highest that any exercise calls for. If the command line is accepted but the
  run stops early, it's 2 or more, and there's a message unless the output's reader has gone.

**Only tested,** by examples, by reading generated pages back from their text, and by comparing the
whole command with a separate model on generated books of exercises:

- turning text into symbols and back, which lines are headings, and that sound text is accepted. So
  it's only tested that each note in an exercise's text is read, and that each is written out.
- what the names of intervals, keys, lengths, times and a range's notes mean
- the words and line numbers of messages and flags, which mistake a message names, that a change of
  octave gets a message, and that messages reach standard error
- that a sound command line is accepted, and that the right files are read as lines
- that each exercise is printed before the next is read to its end
- that nothing outside the rewriting of an exercise crashes. There, arithmetic and indexes that
  aren't proved safe are checked as it runs, as is the limit of 2^62 on a line's number.
