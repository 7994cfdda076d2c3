#!/bin/sh
# Checks that random runs of the built program, $PROGRAM, finish with hundreds of devices at once,
# or with a thousand lost handovers.
set -eu

# Hundreds of devices at once.
"$PROGRAM" --clones 300 --devices 200 --crash-every 0 > out
grep -qF 'Device 0 ends with 100% of the line, and a clock of 1 counter.' out

# Hundreds of devices that edit often, and so hold many rivals each, within a minute of CPU time.
(ulimit -t 60 && "$PROGRAM" --devices 300 --edit-every 2 > out)
grep -qF '500 clones came and went' out

# Every handover is lost, so the first device's slice is halved a thousand times.
"$PROGRAM" --clones 1000 --loss 100 > out
grep -qF 'Stranded slices: 1,000, with >99.99% of the line' out
