# Notes

## Open questions about the spec
- **Where do the grades' ranges come from?** The spec gives none, and they differ by instrument. So
  the user names a file of ranges for the target instrument, and none is built in.
- **Should a flagged exercise still be printed?** It is, at the named interval and under a `flag`
  line, so that the writer can mend it.
- **Is the input written as it's printed?** It's taken to be: a plain `F4` in G major is F sharp. So
  the output is in the same notation, and can be read again.

## Rules that must always hold
1. Every note of an exercise moves by the same number of semitones: the named interval, plus any
   whole octaves.
2. Rhythms, rests, ties and barlines never change.
3. A player who follows the key signature and the printed accidentals, each lasting until its bar
   ends, plays the right notes.
4. Tied notes keep one pitch, even across a barline or a change of key.
5. No key comes out with more than seven sharps or flats.
6. An exercise comes out inside its grade's range, or it's flagged. It's never flagged as out of
   range if some octave would fit.
7. No exercise goes missing without a message and a failing exit code.
