# Reviews

## 2027-01-07, after `reclaim`

One bug, in time and memory. No wrong answer, lost edit or panic was seen.

### What was tried

- 6,000 random scripts (400,000 lines, 9,700 reclaims, 8,300 repeated handovers), against a new model
  that has no clocks. All output matched. Clock sizes were only checked for the whole line, and a
  refused `reclaim` only for naming an edit that the destroyed device had seen and 0 hadn't.
- 3,000 random runs, with options at their edges. All ended, device 0's share agreed with the trace,
  and every slice came back in the half that had no loss and no crashes.
- 200,000 clones with no crashes. The average clock stays near 60 counters.
- Names like `#1`, `d1#2` and `é1`, a byte order mark, CR LF, NUL, no last newline, a 200 MB line,
  empty, closed and unreadable input, a full disk, and other ways to write `--script`.
- About 20 long scripts of different shapes, for time and memory.

### Bug: a long script with two or three devices at a time can take over a minute and 14 to 18 GB

A lab clones device 0, uses the clone and wipes it, 7,000 times. That's 98,000 lines:

    awk 'BEGIN { for (i = 0; i < 7000; i++) {
      print "clone 0 d" i
      for (j = 0; j < 11; j++) print "set d" i " s" j % 8 " v"
      print "gossip d" i " 0\ndestroy d" i } }' | tmp/main --script | wc

Or each clone is made from the one before, which then retires, so that nothing is stranded:

    awk 'BEGIN { print "clone 0 d0"; for (i = 0; i < 5000; i++) {
      for (j = 0; j < 18; j++) print "set d" i " s" j % 8 " v"
      print "clone d" i " d" i + 1 "\nretire d" i } }' | head -100000 | tmp/main --script | wc

**The right answer** is the output within seconds, on an ordinary machine. The ticket for scripts
says "A script of 100,000 lines, with 20 devices at a time, should take seconds". README.md gives 2
to 8 seconds, apart from two extremes, and doesn't mention memory.

**What it did:** each exited with 0, but at this cost.

| Script, of about 100,000 lines | Time | Peak memory | Output |
|-|-|-|-|
| The first | 90 s | 18 GB | 76 MB |
| The first, with 2,000 clones of 47 edits each | 18 s | 6 GB | 8 MB |
| The first, with 500 clones of 197 edits each | 4 s | 1.6 GB | 3 MB |
| The first, with `retire` for `destroy` | 0.1 s | 32 MB | 3 MB |
| The second | 64 s | 14 GB | 52 MB |

README.md does name a chain of 5,000 clones as slow, at 35 seconds. The first script is neither of
its extremes, and loses no handover, which is the case that NOTES.md warns of.

### Known gaps, for the owner to decide

- **Wiping a device that has an unshared edit strands its slice for good.** After `clone 0 a`,
  `set a k v` and `destroy a`, `reclaim a` exits with 2. This is NOTES.md's open question, and it
  takes away much of what the ticket wanted. In a script like the ticket's, 108 of 2,000 clones were
  destroyed with no last gossip, and the rest retired. 31 of the 108 reclaims were refused, so device
  0's clock only went from 433 counters to 316, and not to 1. A script can't ask which will be
  refused, and stops at the first.
- **A return that's never accepted can't be reclaimed,** even when both devices are known to be gone:
  `clone 0 b`, `clone b c`, `retire c as r`, `destroy b`, `reclaim b`. The ticket asks for that, but
  it also keeps the clock from going back to one counter.
- **Many settings are slow.** 100,000 lines with 20 devices and 10,000 settings took 25 seconds.
- **A long `--delay` makes a long run, however little happens.** `--clones 2 --delay 1000000` took
  11 seconds, and the option allows a thousand times that delay.
