#!/bin/sh
# Runs the built program, $PROGRAM, on long scripts whose slices have thousands of digits.
set -eu

# Takes the checksum of the right output. A script may take 20 s of CPU time, and 4 GB.
check() {
  sum=$(ulimit -t 20 && STET_MEMORY=4G "$PROGRAM" --script | md5sum)
  [ "$sum" = "$2  -" ] || { echo "$1: the output is wrong or cut short"; exit 1; }
}

code=0

# One of 18 clones is cloned, the new one makes an edit, and one retires.
awk 'BEGIN {
  seed = 1
  for (i = 0; i < 18; i++) { live[i] = "d" i; print "clone 0 d" i }
  for (; i < 33333; i++) {
    seed = seed * 16807 % 2147483647; print "clone " live[seed % 18] " d" i "\nset d" i " k v"
    seed = seed * 16807 % 2147483647; print "retire " live[seed % 18]; live[seed % 18] = "d" i
  }
  print "show 0"
}' | check pool f34488458bc68ec2831b0519dccba978 || code=1

# Each clone of a base image is wiped and reclaimed, which leaves device 0 with 8,000 rivals.
awk 'BEGIN {
  print "clone 0 base"
  for (i = 0; i < 8000; i++) {
    print "clone base d" i "\nset d" i " k v\ngossip d" i " 0\ndestroy d" i "\nreclaim d" i
  }
  print "show 0"
}' | check 'base image' 31df612d4c635cdc9a40720380c7f39d || code=1

# Each clone of device 0 makes 11 edits, and its slice is stranded.
awk 'BEGIN {
  for (i = 0; i < 5000; i++) {
    print "clone 0 d" i
    for (j = 0; j < 11; j++) print "set d" i " s" j % 8 " v"
    print "gossip d" i " 0\ndestroy d" i
  }
}' | check stranded 7f3a311d9a6568b2f55c9157516f33b6 || code=1

# Each clone makes 18 edits and the next clone, and retires.
awk 'BEGIN {
  print "clone 0 d0"
  for (i = 0; i < 5000; i++) {
    for (j = 0; j < 18; j++) print "set d" i " s" j % 8 " v"
    print "clone d" i " d" i + 1
    if (i < 4999) print "retire d" i
  }
}' | check chain a2c7ecfee425c76f2b86393648160010 || code=1

exit "$code"
