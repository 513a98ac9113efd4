#!/bin/sh
# Runs the built program, $PROGRAM, on the files in examples/ and on README.md's first example.
set -eu
examples=$(dirname "$0")/../examples

# Runs a command, saves what it prints in the files out and err, and checks its exit code.
expect_exit() {
  expected_code=$1
  shift
  code=0
  "$@" > out 2> err || code=$?
  if [ "$code" != "$expected_code" ]; then
    echo "$*: expected exit code $expected_code, but got $code: $(cat err)"
    exit 1
  fi
}

to_clarinet() { "$PROGRAM" up M2 --ranges "$examples/clarinet.ranges" "$@"; }
to_full_disk() { to_clarinet "$examples/flute.txt" > /dev/full; }

# Prints the block of README.md that's fenced as $1.
readme_block() { sed -n "/^\`\`\`$1\$/,/^\`\`\`\$/p" "$examples/../README.md" | sed '1d;$d'; }

readme_block sh | sed 's|tmp/main|"$PROGRAM"|; s|examples/|"$1"/|' > example.sh
expect_exit 0 sh example.sh "$examples"
test -s out
test ! -s err
readme_block text | diff - out

expect_exit 1 to_clarinet "$examples/flute.txt"
diff "$examples/clarinet.txt" out

expect_exit 1 to_clarinet < "$examples/flute.txt"
diff "$examples/clarinet.txt" out

expect_exit 1 "$PROGRAM" up M2 --ranges "$examples/clarinet-keys.ranges" --nearby 2 \
  "$examples/flute.txt"
diff "$examples/clarinet-nearby.txt" out
grep -q "line 7: put 'exercise Lament' down 1 semitone to fit grade 3" err

if [ -w /dev/full ]; then
  expect_exit 3 to_full_disk
  grep -q 'the output is incomplete' err
fi

expect_exit 0 "$PROGRAM" --help
grep -q usage out
