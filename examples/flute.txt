exercise Morning Walk
grade 1
key F major
time 3/4
F4/4 A4/4 Bn4/4 | C5/2 B4/4 | A4/4. G4/8 G4/4 | F4/2. ||

exercise Lament
grade 3
key F# major
time 4/4
F4/4 A4/4 B#4/2~ | B4/4 C5/4 B4/4 An4/4 | G4/2 F4/2 ||

exercise Leaps
grade 1
key C major
time 2/4
C4/4 G4/4 | E5/4 r/4 ||
