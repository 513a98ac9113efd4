# Reviews

## 2027-01-07, at df6c52c (repeat signs)
**No bug found.**

### What was tried
- 250,000 random exercises, dense with ties, repeat signs and changes of key, under 500 mixes of
  interval, range, list of keys and `--nearby`. A separate player, written for this review, played
  each input and output in full, with its repeats. Pitches, rhythms, signs, keys, ties, long bars,
  flags and the choice of octave and distance all agreed. The only other refusals were for a note
  with two pitches, as in 2 below. The 23 given cases pass.
- Near misses for notes, lengths, barlines, times and intervals, and the largest time signatures.
- Byte-order marks, CR LF, odd spaces and UTF-16. Empty input, a book twice over, books joined with
  no line end between them, and a heading in a comment.
- The program's output as its input, a link, a folder, a missing file, output added to the input
  file, and closed or full output streams.
- A line of nine million symbols (5 s), and 200,000 repeats under one tie (under 1 s).

### For the owner to decide
README.md or NOTES.md gives each of these, so they aren't counted as bugs. Unless it says otherwise,
each is in C major and goes `up M2`.

1. **A note can change pitch on a repeat, with no warning.** `F#4/2~ |: F4/2 G4/2 :|` becomes
   `G#4/2~ |: G4/2 A4/2 :|`, with exit code 0. That's G sharp and then G natural, which is true to
   the input, but the writer may have forgotten a sharp. This is NOTES.md's open question. Making
   it a mistake would settle 2 as well.
2. **`--nearby` can leave out an exercise that's printed without it.** With the ranges file
   `grade 1 C3 C7 keys Db D Eb`, `up P1` prints this one with a flag:

       exercise A
       grade 1
       key B major
       F4/1~
       key C major
       |: F4/1 :|

   With `--nearby 3` it's left out, with exit code 2, because two semitones up can't show both of
   the F's pitches. Yet three semitones up fits and can be written, as `up m3` shows. Even with no
   list or option, `Gb4/2~ | F#4/2~ |: F4/1 :|` is left out at `up P1`, where it could be copied.
3. **A tie that only leads back is a mistake.** `|: C4/2 C4/2~ :|` at the end of an exercise is left
   out, since no note follows the sign. The message is "a tie doesn't lead to a note of the same
   pitch", though on the repeat it does.
4. **A forgotten barline can give a wrong note, with no warning,** if there's no `time` or the
   joined bars still fit. `F#4/4` on one line and `F4/4 |` on the next come out as two G sharps.
5. **A comment above a heading goes with the exercise before it.** If B is left out, `# about B`
   is still printed, now just above C's heading, and `# about C` is lost.
6. **Two rules disagree about a `flag` line before the first exercise.** One says that every `flag`
   line is dropped with no message, and the other that only comments may come there. The program
   follows the second, so it leaves out the opening comments and exits with 2. It never writes such
   a line itself.

## 2027-01-07, at 544c4f1 (second look, at what the review above left)
**No bug found.**

### What was tried
- Spelling, where the last review compared sounds. Every interval up to three octaves, both ways,
  by its short name and any in words, with all 58 keys and 35 spellings of a note. All 316,680 notes
  and their keys matched a separate speller, and names such as `P2` and `M5` were refused.
- Messages. In 100,000 random exercises, over half of them faulty, a separate checker agreed on
  which mistake is named and on its line, even for ties that only break on a repeat. The rest came
  out unchanged when their output was put through `up P1`.
- A writer or a reader that stalls for two minutes, named and non-blocking pipes, input that comes a
  byte at a time, a terminal that ends or hangs up, signals, and a limit on the output file's size.
  Each gave either all the output, or a failing exit status.
- examples/flute.txt cut short at every byte, odd command lines and file names, and control
  characters or a very long title in a message.
- Growth in time and memory, on twelve shapes of input at two sizes each. None grew much faster than
  its input. Two million exercises took 6 s and under 15 MB, and one exercise of 13 MB took 450 MB.

### For the owner to decide
These are besides the six above, which still stand. None breaks a rule of SPEC.md, README.md or
NOTES.md. Each is in C major, goes `up M2`, and exits with 0 and no warning.

1. **A line of music that starts with a misplaced sharp isn't moved.** `#F4/2 G4/2 |`, with the
   sharp before the note as it is in print, is a comment. It's copied at its old pitch among the
   moved lines. Anywhere else on a line, `#F4/2` is a mistake.
2. **A file that's cut short can pass for a whole one,** since no last barline is needed. `C4/16`
   cut to `C4/1` comes out as a semibreve. An exercise that ends after its `grade` line is printed
   with no music. Cut after `G4/4 |`, the last one in examples/flute.txt loses its flag.
3. **A tie that leads back can change a note's pitch too,** and not just one that leads in, as in
   the last review's first item. `|: F4/2 F#4/2~ :| F4/1 ||` becomes `|: G4/2 G#4/2~ :| G4/1 ||`,
   which starts on G natural and then on G sharp. With `Fn4/2` for its first note, it's left out for
   a broken tie. The answer to NOTES.md's open question should cover both.
4. **If `--ranges` is given twice, the first file is ignored,** so exercises may be fitted to the
   wrong instrument. NOTES.md only says this of `--nearby`.
