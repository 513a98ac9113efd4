#!/bin/sh
# Runs a long stream, a very long exercise and bar, and many repeats and mistakes through the built
# program.
set -eu

echo 'grade 1 C4 C6' > ranges
in_f='F4/4 Bn4/4 B4/4 Eb5/4~ | E5/4 En5/4 r/2 |'
in_g='G4/4 C#5/4 C5/4 Fn5/4~ | F5/4 F#5/4 r/2 |'

# Prints $1 exercises in the key of $3, each with $2 copies of the line $4.
exercises() {
  awk -v count="$1" -v lines="$2" -v key="$3" -v bars="$4" 'BEGIN {
    for (i = 1; i <= count; i++) {
      printf "exercise %d\ngrade 1\nkey %s major\ntime 4/4\n", i, key
      for (j = 1; j <= lines; j++) print bars
    }
  }'
}

check() {
  exercises "$1" "$2" F "$in_f" | "$PROGRAM" up M2 --ranges ranges > out
  exercises "$1" "$2" G "$in_g" | cmp - out
}

check 50000 4
check 1 100000

# Only the farthest try has a listed key, and the list repeats it 100,000 times.
awk 'BEGIN { printf "grade 1 C4 C6 keys"; for (i = 1; i <= 100000; i++) printf " G" }' > keys

check_nearby() {
  exercises "$1" "$2" F "$in_f" | "$PROGRAM" up m6 --ranges keys --nearby 6 > out 2> err
  exercises "$1" "$2" G "$in_g" | cmp - out
  test "$(grep -c 'down 6 semitones to fit grade 1' err)" = "$1"
}

check_nearby 50000 4
check_nearby 1 100000

# One bar of 300,000 triplets fills its time exactly, and the shortest note then overfills it.
long_bar() {
  printf 'exercise 1\ngrade 1\nkey C major\ntime 25000/1\n'
  awk 'BEGIN { for (i = 1; i <= 100000; i++) print "C4/8t r/8t E4/8t" }'
}

long_bar | "$PROGRAM" up P1 --ranges ranges > out
long_bar | cmp - out
{ long_bar; echo 'C4/64t'; } | { "$PROGRAM" up P1 --ranges ranges 2>&1 || echo "exit $?"; } > err
printf '%s\n' "transpose: line 100005: left out 'exercise 1': the bar is too long for 25000/1" \
  'exit 2' | cmp - err

# 100,000 signs all lead back to one note, whose accidental is $3. It is tied over 100,000 bars.
many_returns() {
  printf 'exercise 1\ngrade 1\nkey %s major\n%s#4/1~ |:\n%s%s4/1~ |\n' "$1" "$2" "$2" "$3"
  awk -v note="$2" 'BEGIN {
    for (i = 1; i <= 100000; i++) print note "4/1~ |"
    for (i = 1; i <= 100000; i++) print note "4/1 :|"
  }'
}

many_returns C F '#' | "$PROGRAM" up M2 --ranges ranges > out
many_returns D G '#' | cmp - out
many_returns C F '' | { "$PROGRAM" up M2 --ranges ranges 2>&1 || echo "exit $?"; } > err
printf '%s\n' "transpose: line 5: left out 'exercise 1': a tie gives a repeated note two pitches" \
  'exit 2' | cmp - err

# Each of 100,000 passages opens with a tied note that needs its accidental.
many_passages() {
  exercises 1 100000 "$1" "${2}#4/1~ |: ${2}#4/2 ${2}4/2 :|"
}

many_passages C F | "$PROGRAM" up M2 --ranges ranges > out
many_passages D G | cmp - out

# However many exercises are left out, each has its message, even if those are read late.
exercises 50000 1 F 'F4/4~ r/4' > faulty
{ "$PROGRAM" up M2 --ranges ranges faulty 2>&1 > out || echo "exit $?"; } | { sleep 1; cat; } > err
test ! -s out
test "$(grep -c 'left out' err)" = 50000
test "$(tail -n 1 err)" = 'exit 2'
