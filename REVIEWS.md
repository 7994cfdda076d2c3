# Reviews

## 2027-01-07, after `reclaim`

One bug, in time and memory. No wrong answer, lost edit or panic was seen.

### What was tried

- 6,000 random scripts (400,000 lines, 9,700 reclaims, 8,300 repeated handovers), against a new model
  that has no clocks. All output matched. Clock sizes were only checked for the whole line, and a
  refused `reclaim` only for naming an edit that the destroyed device had seen and 0 hadn't.
- 3,000 random runs, with options at their edges. All ended, device 0's share agreed with the trace,
  and every slice came back in the half that had no loss and no crashes.
- 200,000 clones with no crashes. The average clock stays near 60 counters.
- Names like `#1`, `d1#2` and `é1`, a byte order mark, CR LF, NUL, no last newline, a 200 MB line,
  empty, closed and unreadable input, a full disk, and other ways to write `--script`.
- About 20 long scripts of different shapes, for time and memory.

### Bug: a long script with two or three devices at a time can take over a minute and 14 to 18 GB

A lab clones device 0, uses the clone and wipes it, 7,000 times. That's 98,000 lines:

    awk 'BEGIN { for (i = 0; i < 7000; i++) {
      print "clone 0 d" i
      for (j = 0; j < 11; j++) print "set d" i " s" j % 8 " v"
      print "gossip d" i " 0\ndestroy d" i } }' | tmp/main --script | wc

Or each clone is made from the one before, which then retires, so that nothing is stranded:

    awk 'BEGIN { print "clone 0 d0"; for (i = 0; i < 5000; i++) {
      for (j = 0; j < 18; j++) print "set d" i " s" j % 8 " v"
      print "clone d" i " d" i + 1 "\nretire d" i } }' | head -100000 | tmp/main --script | wc

**The right answer** is the output within seconds, on an ordinary machine. The ticket for scripts
says "A script of 100,000 lines, with 20 devices at a time, should take seconds". README.md gives 2
to 8 seconds, apart from two extremes, and doesn't mention memory.

**What it did:** each exited with 0, but at this cost.

| Script, of about 100,000 lines | Time | Peak memory | Output |
|-|-|-|-|
| The first | 90 s | 18 GB | 76 MB |
| The first, with 2,000 clones of 47 edits each | 18 s | 6 GB | 8 MB |
| The first, with 500 clones of 197 edits each | 4 s | 1.6 GB | 3 MB |
| The first, with `retire` for `destroy` | 0.1 s | 32 MB | 3 MB |
| The second | 64 s | 14 GB | 52 MB |

README.md does name a chain of 5,000 clones as slow, at 35 seconds. The first script is neither of
its extremes, and loses no handover, which is the case that NOTES.md warns of.

### Known gaps, for the owner to decide

- **Wiping a device that has an unshared edit strands its slice for good.** After `clone 0 a`,
  `set a k v` and `destroy a`, `reclaim a` exits with 2. This is NOTES.md's open question, and it
  takes away much of what the ticket wanted. In a script like the ticket's, 108 of 2,000 clones were
  destroyed with no last gossip, and the rest retired. 31 of the 108 reclaims were refused, so device
  0's clock only went from 433 counters to 316, and not to 1. A script can't ask which will be
  refused, and stops at the first.
- **A return that's never accepted can't be reclaimed,** even when both devices are known to be gone:
  `clone 0 b`, `clone b c`, `retire c as r`, `destroy b`, `reclaim b`. The ticket asks for that, but
  it also keeps the clock from going back to one counter.
- **Many settings are slow.** 100,000 lines with 20 devices and 10,000 settings took 25 seconds.
- **A long `--delay` makes a long run, however little happens.** `--clones 2 --delay 1000000` took
  11 seconds, and the option allows a thousand times that delay.

## 2027-01-07, a second review of the same code

Two bugs, both in time. No wrong answer, lost edit or panic was seen.

### What was tried

- The reports of 1,000 random runs, against their traces. The counts of handovers, crashes, edits
  and conflicts matched, as did each stranded slice's round, share and cause. Final values and clock
  sizes were only checked for being possible. `--trace` never changed a report.
- The ticket's rule that old output is unchanged. Those runs, and 150 random scripts with no
  `reclaim` at 20 lengths each, printed just what a build from before the ticket does.
- 28 large random runs, with up to 1,000 devices at a time, 100% loss, or a crash at every turn.
- Long scripts with hundreds of devices, many held messages, a base image, and rolling pools.
- Odd and repeated options, the extreme seeds, control characters, a script that's cut short or
  arrives slowly, and the program piped into itself.

### Bug: a pool of 20 devices, which all retire properly, takes 9 minutes for 100,000 lines

A lab keeps 18 clones beside device 0. Again and again it clones one of the 18 at random, edits on
the new clone, and retires one at random. Nothing is destroyed, held back or stranded:

    awk 'BEGIN { seed = 1
      for (i = 0; i < 18; i++) { live[i] = "d" i; print "clone 0 d" i }
      for (; i < 33333; i++) {
        seed = seed * 16807 % 2147483647; print "clone " live[seed % 18] " d" i "\nset d" i " k v"
        seed = seed * 16807 % 2147483647; print "retire " live[seed % 18]; live[seed % 18] = "d" i }
      print "show 0" }' | tmp/main --script | wc

**The right answer** is the output within seconds. The ticket for scripts says "A script of 100,000
lines, with 20 devices at a time, should take seconds", and README.md says that one "takes about 2
seconds". This has one setting, and isn't README.md's chain of clones, each from the one before.

**What it did:** it exited with 0 after 534 seconds, and printed 219 MB.

| Script | Lines | Time | Peak memory | Counters in device 0's last clock |
|-|-|-|-|-|
| As above | 99,964 | 534 s | 3 GB | 2,729 |
| With 8,000 clones | 23,965 | 6.5 s | 180 MB | 711 |
| With every 19th clone made from device 0 | 99,964 | 1.7 s | 89 MB | 46 |
| With every clone made from device 0 | 99,964 | 0.5 s | 55 MB | 18 |

Pools that retire the oldest clone, or that destroy and reclaim, were stopped after 100 seconds.

### Bug: wiping and reclaiming the clones of a base image takes over 6 minutes for 40,000 lines

There are three devices at a time. Each clone gossips before it's wiped, as README.md advises, and
every `reclaim` succeeds:

    awk 'BEGIN { print "clone 0 base"; for (i = 0; i < 8000; i++) {
      print "clone base d" i "\nset d" i " k v\ngossip d" i " 0\ndestroy d" i "\nreclaim d" i }
      print "show 0" }' | tmp/main --script | wc

**The right answer** is the output within seconds, for the same reason.

**What it did:** it exited with 0 after 391 seconds, and printed 129 MB, with `Stranded: none`. Twice
the clones take eight or nine times as long.

| Script | Lines | Time | Peak memory | Counters in device 0's last clock |
|-|-|-|-|-|
| As above | 40,002 | 391 s | 2.2 GB | 8,002 |
| With 4,000 clones | 20,002 | 48 s | 550 MB | 4,002 |
| With 2,000 clones | 10,002 | 5.3 s | 140 MB | 2,002 |
| With `retire` for `destroy` and `reclaim` | 32,002 | 0.03 s | 6 MB | 3 |
| With every clone made from device 0 | 40,002 | 0.03 s | 6 MB | 2 |

### Known gaps, for the owner to decide

- **A clock can keep a counter for every past device, with nothing stranded.** That's what SPEC.md
  sets out to avoid. In the second script, 2,000 clones that were all reclaimed leave 2,002 counters,
  against 3 if clones retire. It breaks no stated rule, since the ticket gives the slice to device 0,
  and only promises one counter once that has the whole line. README.md says that nothing is proved
  about clock sizes while slices are out, but also that "clocks don't grow with the number of past
  devices", beside a random run.
- **Handovers that are lost in a row are costly,** as NOTES.md warns. 15,000 of them, in a script of
  30,000 lines, took 54 seconds and 4 GB.
- **A large `--patience` also makes crashes long,** as NOTES.md says and `--help` doesn't.
  `--patience 1000000`, meant as "never give up", took 66 seconds and 36 million rounds. With
  `--patience 100000`, 107 clones died, against 5 in the default run.
- **A script whose lines end in CR alone is one line.** If it begins with a comment, all of it is
  skipped, and the program prints `Stranded: none` and `Lost edits: none`, and exits with 0.
