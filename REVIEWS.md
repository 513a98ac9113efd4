# Reviews

## 2027-01-07, at df6c52c (repeat signs)
**No bug found.**

### What was tried
- 250,000 random exercises, dense with ties, repeat signs and changes of key, under 500 mixes of
  interval, range, list of keys and `--nearby`. A separate player, written for this review, played
  each input and output in full, with its repeats. Pitches, rhythms, signs, keys, ties, long bars,
  flags and the choice of octave and distance all agreed. The only other refusals were for a note
  with two pitches, as in 2 below. The 23 given cases pass.
- Near misses for notes, lengths, barlines, times and intervals, and the largest time signatures.
- Byte-order marks, CR LF, odd spaces and UTF-16. Empty input, a book twice over, books joined with
  no line end between them, and a heading in a comment.
- The program's output as its input, a link, a folder, a missing file, output added to the input
  file, and closed or full output streams.
- A line of nine million symbols (5 s), and 200,000 repeats under one tie (under 1 s).

### For the owner to decide
README.md or NOTES.md gives each of these, so they aren't counted as bugs. Unless it says otherwise,
each is in C major and goes `up M2`.

1. **A note can change pitch on a repeat, with no warning.** `F#4/2~ |: F4/2 G4/2 :|` becomes
   `G#4/2~ |: G4/2 A4/2 :|`, with exit code 0. That's G sharp and then G natural, which is true to
   the input, but the writer may have forgotten a sharp. This is NOTES.md's open question. Making
   it a mistake would settle 2 as well.
2. **`--nearby` can leave out an exercise that's printed without it.** With the ranges file
   `grade 1 C3 C7 keys Db D Eb`, `up P1` prints this one with a flag:

       exercise A
       grade 1
       key B major
       F4/1~
       key C major
       |: F4/1 :|

   With `--nearby 3` it's left out, with exit code 2, because two semitones up can't show both of
   the F's pitches. Yet three semitones up fits and can be written, as `up m3` shows. Even with no
   list or option, `Gb4/2~ | F#4/2~ |: F4/1 :|` is left out at `up P1`, where it could be copied.
3. **A tie that only leads back is a mistake.** `|: C4/2 C4/2~ :|` at the end of an exercise is left
   out, since no note follows the sign. The message is "a tie doesn't lead to a note of the same
   pitch", though on the repeat it does.
4. **A forgotten barline can give a wrong note, with no warning,** if there's no `time` or the
   joined bars still fit. `F#4/4` on one line and `F4/4 |` on the next come out as two G sharps.
5. **A comment above a heading goes with the exercise before it.** If B is left out, `# about B`
   is still printed, now just above C's heading, and `# about C` is lost.
6. **Two rules disagree about a `flag` line before the first exercise.** One says that every `flag`
   line is dropped with no message, and the other that only comments may come there. The program
   follows the second, so it leaves out the opening comments and exits with 2. It never writes such
   a line itself.
