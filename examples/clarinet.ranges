# Written ranges for a clarinet. They're only an illustration, and not any board's syllabus.
grade 1 G3 A4
grade 2 F3 G5
grade 3 E3 C6
