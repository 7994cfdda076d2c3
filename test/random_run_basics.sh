#!/bin/sh
# Tries random runs of the built program, $PROGRAM, at about the default size: the report's parts,
# that a run repeats, that slices come back, --help and a bad option.
set -eu

expect_text() {
  grep -qF -- "$2" "$1" || { echo "expected '$2' in $1, but got: $(cat "$1")"; exit 1; }
}

"$PROGRAM" > out
expect_text out '500 clones came and went'
expect_text out 'Clock sizes'
expect_text out 'Conflicts: '
expect_text out ' died '

"$PROGRAM" > again
diff out again

# Without crashes, resending makes up for the lost messages.
"$PROGRAM" --crash-every 0 --repeat 50 > out
expect_text out 'Handovers: 1,000 begun, 0 lost'
expect_text out 'Device 0 ends with 100% of the line, and a clock of 1 counter.'

# If nothing is lost, a short patience strands nothing. Seed 9 once did.
for seed in $(seq 1 20); do
  "$PROGRAM" --loss 0 --crash-every 0 --clones 200 --patience 5 --seed "$seed" > out
  expect_text out 'Stranded slices: none'
done

"$PROGRAM" --help > out
expect_text out usage

code=0
"$PROGRAM" --loss 101 2> err || code=$?
[ "$code" = 2 ]
expect_text err '--loss'
