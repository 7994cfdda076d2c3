#!/bin/bash
# Measures how the time of a random run grows, in the built program, $PROGRAM.
#
# A message carries its sender's clock and edits, so it may take longer in proportion to those, but
# no more. This makes each option that sizes a lab 16 times as demanding, and compares CPU times,
# so it doesn't depend on how fast the machine is.
set -eu
export LC_ALL=C
TIMEFORMAT=%3U

# Prints the microseconds that a run took for each message.
time_per_message() {
  { time "$PROGRAM" "$@" > out; } 2> seconds
  awk -v seconds="$(cat seconds)" '/^Messages:/ { gsub(",", ""); print seconds * 1e6 / $2 }' out
}

# Takes an option, its light and heavy values, and the options that both runs share.
check() {
  light=$(time_per_message "$1" "$2" "${@:4}")
  heavy=$(time_per_message "$1" "$3" "${@:4}")
  echo "a message takes $light us with $1 $2, and $heavy us with $1 $3"

  # The factor of two is for caches, and for other work on the machine.
  awk -v light="$light" -v heavy="$heavy" 'BEGIN { exit !(heavy <= 2 * 16 * light) }' || code=1
}

code=0
check --devices 15 240 --clones 400 --edit-every 4
check --edit-every 32 2 --clones 200 --devices 150 --settings 1000
check --settings 100 1600 --clones 100 --edit-every 1
check --delay 3 48 --clones 150 --edit-every 4
check --clones 100 1600 --crash-every 200
exit "$code"
