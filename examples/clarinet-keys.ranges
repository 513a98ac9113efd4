# The same ranges, with each grade's keys. They're only an illustration too.
grade 1 G3 A4 keys C G F Am
grade 2 F3 G5 keys C G F D Bb Am Em Dm
grade 3 E3 C6 keys C G F D Bb A Eb Am Em Dm Bm Gm
