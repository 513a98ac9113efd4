exercise Morning Walk
grade 1
key G major
time 3/4
G3/4 B3/4 C#4/4 | D4/2 C4/4 | B3/4. A3/8 A3/4 | G3/2. ||

exercise Lament
grade 3
key G major
time 4/4
G4/4 B4/4 C#5/2~ | C5/4 D5/4 Cn5/4 Bb4/4 | A4/2 G4/2 ||

exercise Leaps
flag no octave of D4 to F#5 fits grade 1's range of G3 to A4
flag D major is not among grade 1's keys
grade 1
key D major
time 2/4
D4/4 A4/4 | F5/4 r/4 ||
