#!/bin/sh
# Holds the built program, $PROGRAM, to 20 s of CPU time and 4 GB on four long scripts whose slices
# have thousands of digits, and checks all that it prints.
#
# The outputs are too large to keep, so only their checksums are here. Those come from commit
# 901ac46, before deep slices and clocks had any speed-up, and not from a model. If one fails, build
# a commit that passes in another folder, and compare the two programs. Given a lab's name, this
# file just prints that lab's script:
#
#   test/script_deep_time_and_memory.sh pool > tmp/pool.txt
#   ../passing/tmp/main --script < tmp/pool.txt > tmp/expected.txt
#   tmp/main --script < tmp/pool.txt > tmp/actual.txt
#   cmp tmp/expected.txt tmp/actual.txt
#
# cmp gives the first line that differs. If none does, the program ran out of time or memory.
set -eu
random=$(cat "$(dirname "$0")/random.awk")

# One of 18 clones is cloned, the new one makes an edit, and one retires.
write_pool() {
  awk "$random"'
    BEGIN {
      for (i = 0; i < 18; i++) { live[i] = "d" i; print "clone 0 d" i }
      for (; i < 33333; i++) {
        print "clone " live[below(18)] " d" i "\nset d" i " k v"
        at = below(18); print "retire " live[at]; live[at] = "d" i
      }
      print "show 0"
    }'
}

# Each clone of a base image is wiped and reclaimed, which leaves device 0 with 8,000 rivals.
write_base_image() {
  awk 'BEGIN {
    print "clone 0 base"
    for (i = 0; i < 8000; i++) {
      print "clone base d" i "\nset d" i " k v\ngossip d" i " 0\ndestroy d" i "\nreclaim d" i
    }
    print "show 0"
  }'
}

# Each clone of device 0 makes 11 edits, and its slice is stranded.
write_stranded() {
  awk 'BEGIN {
    for (i = 0; i < 5000; i++) {
      print "clone 0 d" i
      for (j = 0; j < 11; j++) print "set d" i " s" j % 8 " v"
      print "gossip d" i " 0\ndestroy d" i
    }
  }'
}

# Each clone makes 18 edits and the next clone, and retires.
write_chain() {
  awk 'BEGIN {
    print "clone 0 d0"
    for (i = 0; i < 5000; i++) {
      for (j = 0; j < 18; j++) print "set d" i " s" j % 8 " v"
      print "clone d" i " d" i + 1
      if (i < 4999) print "retire d" i
    }
  }'
}

if [ $# -gt 0 ]; then
  "write_$1"
  exit
fi

# Takes a lab's name, and the checksum of its output.
check() {
  sum=$("write_$1" | (ulimit -t 20 && STET_MEMORY=4G "$PROGRAM" --script) | md5sum)
  [ "$sum" = "$2  -" ] || { echo "$1: the output is wrong or cut short. See $0"; code=1; }
}

code=0
check pool f34488458bc68ec2831b0519dccba978
check base_image 31df612d4c635cdc9a40720380c7f39d
check stranded 7f3a311d9a6568b2f55c9157516f33b6
check chain a2c7ecfee425c76f2b86393648160010
exit "$code"
