# Notes

## Open questions about the spec
None.

## Rules that must always hold
1. Every note of an exercise moves by the same number of semitones: the named interval, plus any
   whole octaves, and at most `--nearby`'s number more or fewer.
2. Rhythms, rests, ties and barlines never change. Every repeat sign comes out as it was written, in
   the same place.
3. A player who follows the key signature and the printed accidentals plays the right notes. An
   accidental lasts until its bar ends, in the input as in the output, whatever keys come between.
   The output reads the same to a player who takes a new key to cancel accidentals.
4. Tied notes keep one pitch, even across a barline, a change of key or the jump back at a repeat.
5. In an exercise that's printed, every note sounds the same each time it's played.
6. No key comes out with more than seven sharps or flats.
7. An exercise comes out inside its grade's range and in its grade's keys, or it's flagged. It's
   never flagged if a permitted spelling, octave or nearby key would fit, and never flagged as out
   of range if some octave would fit.
8. No exercise is printed with a bar that's too long, and none is refused as too long when all its
   bars fit.
9. No exercise goes missing without a message and a failing exit code.
10. Whether an exercise is left out never depends on the interval or on `--nearby`, which changes
    nothing about an exercise except to save it from a flag.

## Other rules
Lines and comments:
- Lines end with LF, and come out with LF alone. Every CR at the end of a line is dropped, even if
  it's the last line and has no LF. Any other line break with text on both sides of it is a mistake,
  in the ranges file too. Those are CR, vertical tab, form feed, U+0085, U+2028 and U+2029.
- Byte-order marks at the start of any line are dropped, so files that have them can be joined.
- Line breaks are kept. Lines of music and keys lose any indentation and extra spaces, and other
  lines are copied as they are.
- Only comments, blank lines and `flag` lines may come before the first exercise.
- A comment belongs to the exercise above it, and is left out if that is.
- Only a note that could be read in stops a `#` from starting a comment. So `#r/4`, `#|`, `#F4/2|`
  and `#C10/4` start comments.
- A `flag` line of the input is dropped with no message, so writers' remarks go in comments.

Keys and spelling:
- A key with up to fourteen sharps or flats, such as G sharp major, is accepted as input.
- Each key of an exercise is respelled or not by itself, and takes its notes with it: G sharp major
  becomes A flat major. Of two equivalents it takes the nearer, so nineteen sharps become seven, and
  not five flats. A grade's list of keys or a nearby key can then give it the other spelling.
- A note that would need a triple sharp or flat goes to the nearest letter that doesn't.
- A note outside octaves 0 to 9 is printed as it is, as in `C10/4` or `B-1/4`, but can't be read in.
- Courtesy accidentals in the input are dropped. One is added where a note differs from the bar's
  last on its line or space, as it can after a tie into the bar or a change of key. That goes by the
  first time through a passage.

Ties and repeats:
- A tie to another sound, to a rest or to nothing is broken, which is a mistake.
- A tie may join two spellings of one sound, and comes out with the first. One that leads back to a
  passage's first note doesn't respell it, and so may come out between two spellings.
- A player who goes back over an earlier `:|`, as in `|: C4/1 :| D4/1 :|`, doesn't take it again.

Grades:
- Ranges include both ends and go by sound, so B#3 is inside a range that starts at C4.
- An exercise whose grade isn't in the ranges file is a mistake, and isn't merely flagged.
- A key note may have a natural, in a list as on a `key` line, so `Bnm` is B minor.
- A `key` line counts against the grade's list even if no note follows it.

The command line and messages:
- A diminished unison is a semitone less than nothing, so `up d1` goes down.
- `--nearby` reads its number by value, so `03` and `+3` are 3. If it's given twice, the last
  counts.
- An exercise that's flagged for a key and moved by octaves gets both messages, the octaves' first.
  One with two flags gets a message for each.
- Only one of an exercise's mistakes is reported: the first in its text, or else a grade with no
  range, or else whichever comes first of a broken tie and a note or rest that overfills its bar. If
  one note is both, it's the bar that's reported. A note with two pitches comes last, and a tie
  that only breaks because such a note changes isn't a second mistake.
- A mistyped heading is a mistake in the exercise above it. Both are left out, with one message.
- The exit code is the highest that applies. If the output's reader closes the pipe, the program
  ends quietly with 141.
