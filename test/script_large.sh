#!/bin/sh
# Checks how scripts of up to 100,000 lines end, in the built program, $PROGRAM. First come busy
# labs whose commands are drawn at random, and then labs that each take one thing to an extreme.
set -eu
random=$(cat "$(dirname "$0")/random.awk")

# Each script takes under 10 s of CPU time, so this leaves room for a slow machine.
run() { (ulimit -t 40 && "$PROGRAM" --script < script > out); }

# --- Busy labs: 100,000 lines, with 20 devices at a time ---

# Takes the number of settings, the percent of clones that are destroyed and don't retire, and 1 if
# their slices are reclaimed.
write_busy_lab() {
  awk -v settings="$1" -v destroyed="$2" -v reclaims="${3:-0}" "$random"'
    function say(line) { print line; lines++ }
    BEGIN {
      live[0] = "0"; count = 1
      while (lines < 100000) {
        kind = below(100); at = below(count); a = live[at]; b = live[below(count)]
        if (kind < 20 && count < 20) {
          live[count++] = "d" lines
          say("clone " a " d" lines)
        } else if (kind < 20 && at > 0) {
          live[at] = live[--count]
          if (below(100) >= destroyed) say("retire " a)
          else if (!reclaims) say("destroy " a)
          else { say("gossip " a " 0"); say("destroy " a); say("reclaim " a) }
        } else if (kind < 50 && a != b) {
          say("gossip " a " " b)
        } else if (kind < 57 && a != b) {
          say("gossip " a " " b " as m" labels++)
        } else if (kind < 64 && labels > 0) {
          say("deliver m" below(labels))
        } else if (kind < 90 || edits == 0) {
          edit[edits++] = a "#" ++made[a]
          say("set " a " s" below(settings) " v" lines)
        } else if (kind < 99) {
          say("compare " edit[below(edits)] " " edit[below(edits)])
        } else {
          say("show " a)
        }
      }
      while (count > 1) say("retire " live[--count])
      say("show 0")
    }' > script
}

# Every slice comes back, however many settings there are.
for settings in 8 1000; do
  write_busy_lab "$settings" 0
  run
  [ "$(grep '^0 has ' out | tail -n 1)" = '0 has 0.*, and a clock of 1 counter' ]
  [ "$(tail -n 2 out)" = "$(printf 'Stranded: none\nLost edits: none')" ]
done

# Hundreds of slices are stranded, so clocks have thousands of counters.
write_busy_lab 8 10
run
[ "$(grep -c '^Stranded: .* was destroyed$' out)" = "$(grep -c '^destroy ' script)" ]
grep -q 'a clock of [0-9]\{4\} counters$' out
tail -n 1 out | grep -q '^Lost edits: d'

# Every clone is destroyed, and its slice is reclaimed.
write_busy_lab 8 100 1
run
[ "$(grep '^0 has ' out | tail -n 1)" = '0 has 0.*, and a clock of 1 counter' ]
[ "$(tail -n 2 out)" = "$(printf 'Stranded: none\nLost edits: none')" ]

# --- Extremes: many lost edits, reclaims or settings, and a long chain of clones ---

# 50,000 lost edits don't slow down the reclaiming of other slices.
awk 'BEGIN {
  print "clone 0 a"
  for (i = 0; i < 50000; i++) print "set a k v"
  print "destroy a"
  for (i = 0; i < 16666; i++) print "clone 0 d" i "\ndestroy d" i "\nreclaim d" i
}' > script
run
[ "$(grep '^Stranded: ' out)" = 'Stranded: 0.1*, as a was destroyed' ]
[ "$(tail -n 1 out | tr ' ' '\n' | grep -c '^a#')" = 50000 ]

# 3,000 slices, of up to as many digits, each have an edit, and are all stranded and then reclaimed.
awk 'BEGIN {
  for (i = 0; i < 3000; i++) print "clone 0 d" i "\nset d" i " k v\ngossip d" i " 0\ndestroy d" i
  for (i = 0; i < 3000; i++) print "reclaim d" i
  print "show 0"
}' > script
run
[ "$(tail -n 4 out | head -n 2)" = "$(printf '0 has 0.*, and a clock of 1 counter\n  k: v (d2999#1)')" ]

# Every edit is to a new setting, and every one is lost.
awk 'BEGIN { print "clone 0 a"; for (i = 1; i < 99999; i++) print "set a s" i " v"; print "destroy a" }' > script
run
[ "$(tail -n 1 out | tr ' ' '\n' | grep -c '^a#')" = 99998 ]

# Each device is a clone of the one before, so the last slices have 2,000 digits.
awk 'BEGIN {
  print "clone 0 d1"
  for (i = 1; i < 2020; i++) {
    if (i < 2000) print "set d" i " k v\nclone d" i " d" i + 1
    if (i > 19) print "retire d" i - 19
  }
  print "show 0"
}' > script
run
[ "$(tail -n 4 out | head -n 2)" = "$(printf '0 has 0.*, and a clock of 1 counter\n  k: v (d1999#1)')" ]
