#!/bin/bash
# Measures how the time of a script grows, in the built program, $PROGRAM.
#
# However a lab makes and ends its clones, a script's time should grow no faster than its output.
# This runs each way with 1,000 clones and with 4,000, and compares CPU times, so it doesn't depend
# on how fast the machine is.
set -eu
export LC_ALL=C
TIMEFORMAT=%3U
random=$(cat "$(dirname "$0")/random.awk")

# Takes the number of clones, who makes each, how each ends, and whether each has its own setting.
write_script() {
  awk -v clones="$1" -v parent="$2" -v end="$3" -v settings="$4" "$random"'
    BEGIN {
      size = parent == "pool" ? 8 : 1
      print "clone 0 base"
      for (i = 0; i < size; i++) { live[i] = "d" i; print "clone base d" i }
      for (; i < clones; i++) {
        print "clone " (parent == "base" ? "base" : live[below(size)]) " d" i
        at = below(size); done = live[at]; live[at] = "d" i
        print "set " done " k" (settings == "own" ? i : "") " v"
        if (end == "retire") print "retire " done
        else print "gossip " done " 0\ndestroy " done
        if (end == "reclaim") print "reclaim " done
      }
    }' > script
}

# Prints the seconds that a script took, and the bytes that it printed.
measure() {
  write_script "$@"
  { time (ulimit -t 20 && "$PROGRAM" --script < script > out); } 2> seconds || return
  echo "$(cat seconds) $(wc -c < out)"
}

check() {
  light=$(measure 1000 "$@") && heavy=$(measure 4000 "$@") || { echo "$*: stopped"; return 1; }

  # The factor of two is for caches, and for other work on the machine. A run that takes less than a
  # tenth of a second is too short to time.
  echo "$light $heavy" | awk -v name="$*" '{
    print name ": " $1 " s for " $2 " bytes, and " $3 " s for " $4
    exit !($3 <= 2 * ($1 < 0.1 ? 0.1 : $1) * $4 / $2)
  }'
}

code=0
for parent in base chain pool; do
  for end in retire destroy reclaim; do
    for settings in shared own; do
      check "$parent" "$end" "$settings" || { echo '  too slow'; code=1; }
    done
  done
done

exit "$code"
