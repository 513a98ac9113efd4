# transpose

This command rewrites sight-reading exercises for an instrument in another key, so that a syllabus
writer can reuse them. It moves every note by a named interval, works out the accidentals again bar
by bar, and picks an octave that fits the exercise's grade. It flags an exercise that's outside its
grade's range or keys, and can try nearby keys first. It holds one exercise at a time, so the input
can be any length.

## Running it
Build it with `stet build`, which writes tmp/main. Then run this from the project's folder, to move
a flute exercise up a major second for a clarinet:

```sh
tmp/main up M2 --ranges examples/clarinet.ranges <<'END'
exercise Morning Walk
grade 2
key F major
time 3/4
F4/4 A4/4 Bn4/4 | C5/2 B4/4 | A4/2. ||
END
```

It prints the exercise in G major, where the B natural has become a C sharp:

```text
exercise Morning Walk
grade 2
key G major
time 3/4
G4/4 B4/4 C#5/4 | D5/2 C5/4 | B4/2. ||
```

The exercises can also come from a file:

    tmp/main up M2 --ranges examples/clarinet.ranges examples/flute.txt

That turns [examples/flute.txt](examples/flute.txt) into
[examples/clarinet.txt](examples/clarinet.txt), and exits with 1 because the last exercise is too
wide for its grade, and is flagged.

- **The interval** is `up` or `down`, and then a quality and a number, as in `M2`, `m3`, `P5`, `A4`,
  `d5` or `M13`. Up to a fifteenth it can be in words, as in `major-second` or `perfect-octave`.
  `up P1` only fits the range.
- **The ranges file** gives the new instrument's lowest and highest written note for each grade, in
  lines such as `grade 1 G3 A4`. A line may end with the grade's keys. No ranges are built in, and
  the ones in examples/ are made up. If `--ranges` is given twice, the last counts.
- **`--nearby N`** lets an exercise go up to N semitones from the interval to avoid a flag. N is
  from 0 to 6, and 0 if it's left out.

## The notation
Input and output use the same notation, which is written as the music would be printed.

    exercise Lament
    # A line that starts with # is a comment, unless a note is joined to the #.
    grade 3
    key F# major
    time 4/4
    F4/4 A4/4 B#4/2~ | B4/4 C5/4 B4/4 An4/4 | G4/2 F4/2 ||

An exercise runs up to the next `exercise` line. It needs one `grade`, which is any word, and a
`key`, `major` or `minor`, before its first note. Later `key` lines change key. `time` is optional.

| Write | For |
|-|-|
| `C4/4` | A letter, an octave from 0 to 9 and a length. C4 is middle C. |
| `F#4/4`, `Bb4/4`, `Fn4/4`, `F##4/4`, `Bbb4/4` | A printed sharp, flat, natural, double sharp or double flat |
| `/breve`, `/1`, `/2`, `/4`, `/8`, `/16`, `/32`, `/64` | Lengths. `/4` is a crotchet. |
| `/4.`, `/8t` | Up to three dots, and then `t` for a note of a triplet |
| `C4/2~` | A note that's tied to the next |
| `r/4` | A rest |
| `\|`, `\|\|` | Barlines. The end of a line isn't one. |
| `\|:`, `:\|`, `:\|:` | Repeat signs, which are barlines too. They start a passage that's played twice, end one, or do both. |

**To comment out music, put a space after the `#`,** as in `# F4/2 G4/2 |`. It's then copied, and not
moved. A line whose first word is one or more `#` and then a note with its length, such as `#F4/2`,
is a mistake, since `F#4/2` may have been meant. `#F4 is sharp` and `#2 of 3` are comments, and so
is every line of the ranges file that starts with `#`.

A plain note follows the key signature, so the Lament's `F4` is F sharp. An accidental, even a natural,
lasts in its own octave until a barline or another accidental on that line or space. A `key` line
doesn't cancel it, though other plain notes follow the new key at once. A tie carries its pitch over
a barline, for the tied note alone.

**A file that's cut short can pass for a whole one,** since no last barline is needed. `C4/16` that's
cut to `C4/1` is read as a semibreve, and an exercise with no music is printed.

## Repeats
At `:|` or `:|:` the player goes back to the latest `|:` or `:|:` before it, or to the exercise's
start if there's none. They play from there once more, with the key and time that were in force
there, and then go on. The signs needn't be paired, and may stand wherever `|` may. A passage is
printed once, with its signs. There are no first-time or second-time bars, and any other spelling,
such as `||:` or `C4/4:|`, is a mistake.

A tie leads to whatever is played next, which matters in three ways:

- A tie over a passage's end leads back to its first note, and then on to the note after the sign.
  Both must have its sound, so `|: C4/2 D4/2~ :| D4/1` is a mistake. A tie over a repeat sign needs
  a note after the sign too, so an exercise can't end with `|: C4/2 C4/2~ :|`.
- A note that's tied into a passage gets an accidental if it needs one the second time. Up a major
  second from C major, `F#4/1~ |: F#4/1 :|` becomes `G#4/1~ |: G#4/1 :|`.
- A note that would sound different on a repeat is a mistake, whatever the interval, grade or
  options. The message says `two pitches`, and gives the note's line. In C major, the second note of
  `F#4/1~ |: F4/1 :|` would be sharp and then natural, and the first of `|: F4/2 F#4/2~ :| F4/1`
  natural and then sharp. But `F#4/2~ |: F4/2 F#4/2~ :| F4/1` is fine, since a tie makes it sharp
  both times.

## Bars that are too long
It's easy to forget the `|` at the end of a line, which would let an accidental run on. So a bar
that holds more than its time signature allows is a mistake. The message says `too long`, names the
time, and gives the line of the note or rest that first overfills the bar.

- A bar runs from a barline, or the exercise's start, to the next barline, or the exercise's end.
- `time 6/8` allows six eighths of a semibreve, and so on for any two numbers.
- Lengths add up exactly. A breve is two semibreves. A dot adds half, and each further dot adds half
  of what the one before added. `t` makes the whole length two thirds. Rests count, and so does each
  note of a tie.
- A bar is judged by the exercise's last `time` line before the bar's first note or rest. If there's
  none, it isn't checked.
- A short bar is fine anywhere, since upbeats and last bars are short.
- A bar whose only note or rest is a plain `r/1` is a whole-bar rest, and fits any time.

**A forgotten barline goes unnoticed** if there's no `time`, or if the joined bars still fit in one.

## A grade's keys
A line of the ranges file may end with a list of keys. Each is a key note, written as on a `key`
line, with `m` for minor.

    grade 1 G3 A4 keys C G F Bb Am F#m

A grade with no list allows every key, and repeats are harmless. An empty list, a word that's no
key, or a key with more than seven sharps or flats is a mistake in the ranges file.

If a moved key isn't listed but its other spelling is, it takes that spelling and its notes go with
it: C sharp major becomes D flat major. The mode has to match, so `G` doesn't allow E minor. Every
`key` line is judged by itself, and the first that still isn't listed is named in a flag:

    flag E minor is not among grade 1's keys

## Nearby keys
With `--nearby N`, an exercise that would be flagged is tried again, as a whole, from 1 to N
semitones above and below the named interval. A try fits if every key is allowed, in either
spelling, and some octave puts every note in range. Among those that fit, it takes these in turn:

1. the fewest semitones from the named interval
2. the fewest octaves
3. the fewest sharps or flats in the first key, as it's printed
4. down before up

In a try, a key that's allowed in both spellings takes the one with fewer sharps or flats, and six
flats before six sharps. If no try fits, the exercise is flagged just as it is without the option.

This uses both a list of keys and nearby keys:

    tmp/main up M2 --ranges examples/clarinet-keys.ranges --nearby 2 examples/flute.txt

It prints [examples/clarinet-nearby.txt](examples/clarinet-nearby.txt). The Lament would be in A
flat major, which grade 3 doesn't list, so it comes out in G major, and standard error says:

    transpose: line 7: put 'exercise Lament' down 1 semitone to fit grade 3

The last exercise is too wide for any key, so it's flagged for its range and its key.

## What comes out
If the named interval leaves a note out of range, the whole exercise moves by the fewest octaves
that fit, and standard error says so.

| Exit code | Meaning |
|-|-|
| 0 | Every exercise is in its grade's range and keys, even if that took a nearby key. |
| 1 | An exercise fits in no octave, or has a key that isn't listed. It's printed at the named interval, plus any octaves that fit. Under its heading is a `flag` line for each reason, the range's first. |
| 2 | An exercise has a mistake, and is left out while the rest go on. Or the command line or ranges file is wrong, or a file can't be read. |
| 3 | The output couldn't be written. |

Standard error gives the line number of each flag and mistake. Any line of the input that starts
with the word `flag` is dropped, since the range and the keys are judged again.

## What's proved, and what's tested
`stet prove` checks the proofs, and `stet test --scripts` runs the tests. The proofs about music
start once an exercise's text has been read as notes, keys and barlines, and stop before those are
written as text again. Within those bounds, all of this is proved:

- **The music is the same.** Every note and key moves by the same number of semitones: the
  interval's, plus whole octaves, and at most `--nearby`'s number more or fewer. Rhythms, rests,
  ties and barlines don't change. Tied notes keep one pitch, and no note changes on a repeat.
- **It's spelled properly.** No key has more than seven sharps or flats, and notes are spelled to
  suit their key. An accidental lasts until its bar ends, and one is printed just where a player
  could misread the note, or where the note differs from the bar's last on its line or space.
- **It fits its grade, or it's flagged.** An exercise with no flag is in the range and the keys that
  the ranges file gives its grade. None is flagged if a spelling, an octave or a nearby key would
  fit, and the best fit is taken. `--nearby` changes nothing, except to save a flag.
- **Only a mistake loses an exercise.** It's left out just when its text is refused, its grade has
  no range, a bar is too long, a tie is broken or a note would change on a repeat. That never
  depends on the interval or on `--nearby`.
- **Nothing is lost in silence.** Unless reading or writing fails, each exercise is handled once and
  in order. One that's flagged or left out gets a message and a failing exit code. No text can crash
  or hang the rewriting of an exercise, short of running out of memory.

The main claims are in src/arrangement.stet, src/checking.stet, src/rewrite.stet and src/main.stet.
Their comments name the rules of [NOTES.md](NOTES.md), so a search of src/ for `Rule 7` finds the
claims for that rule.

The rest is only tested, by examples, by reading generated pages back from their text, and by
comparing the whole command with a separate model on generated books of exercises:

- Reading and writing the notation are only tested. That includes which lines are headings, comments
  or flags, which text is refused, and that each note is read and written out.
- So are the meanings of the names of intervals, keys, lengths, times and a range's notes, and which
  command lines and ranges files are refused.
- So are the words and line numbers of messages and flags, which of several mistakes is named, and
  that messages reach standard error. The messages for a change of octave, a nearby key and a second
  flag are only tested too.
- It's only tested that the right files are read as lines, and that each exercise is printed before
  the next is read to its end.
- It's only tested that nothing outside the rewriting of an exercise crashes. There, arithmetic and
  indexes that aren't proved safe are checked as it runs, as is the limit of 2^62 on a line's
  number.
