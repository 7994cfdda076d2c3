# Clocks for short-lived devices

A device lab clones and discards hundreds of emulators that all edit shared settings. With interval
tree clocks, each clone takes part of its parent's slice of the number line, records its edits
there, and returns the slice when it retires. This program has the rules that each device follows,
and a command that simulates a lab with crashes and an unreliable network, at random or from a
script.

Clocks stay small if slices are put back together. **Some ways of running a lab make them grow with
the number of past devices, even if nothing is stranded.** See
[Keeping clocks small](#keeping-clocks-small).

## Running it

    stet build
    tmp/main                                  # 500 clones, 20 devices at a time, with some faults
    tmp/main --clones 5000 --crash-every 0    # every slice comes back
    tmp/main --loss 60 --patience 5           # many handovers are lost
    tmp/main --clones 3 --trace               # every event
    tmp/main --script < incident.txt          # follow a script
    tmp/main --help

The same options and `--seed` give the same run. The report has:

- **Clock sizes** as the run goes on, beside what one counter for each device would come to.
- **Conflicts:** edits to the same setting, neither of which had seen the other. They're counted once
  some device holds both, so a few are replaced or lost before they count.
- **Stranded slices,** whose device died or whose handover was lost. `0.01*` means the numbers that
  begin 0.01 in binary, from a quarter up to a half. Each one makes later clocks larger for good, by
  about 8 counters at the defaults.

The default run takes under a second, and 500 clones with 300 devices at a time take about 2. Each
message carries its sender's clock and all of its settings, and takes time in proportion to them.

## Scripts

`--script` reads commands from standard input, one to a line, and takes no other option. Blank lines
and those that begin with `#` are skipped. A line ends with LF or CR LF, and any other CR makes it a
bad line, even in a comment. Device `0` starts with the whole line. There are no rounds, so nothing
times out, or is resent or acknowledged.

| Command | What it does |
|-|-|
| `clone A B` | A makes a clone with the new name B, and sends it part of its slice |
| `gossip A B` | A tells B all that it has seen |
| `retire A` | A finds an heir, the two share all that they've seen, and A sends its slice and is gone |
| `deliver LABEL` | delivers a message that was held back |
| `set A SETTING VALUE` | makes an edit. A's edits are named `A#1`, `A#2` and so on |
| `crash A`, `restart A` | A receives nothing in between |
| `destroy A` | A is gone, and its slice is stranded |
| `reclaim B` | gives device 0 the slice that B had when it was destroyed |
| `compare X Y` | says whether edit X is before, after, concurrent with or the same as edit Y |
| `show A` | prints A's slice, the size of its clock, and its settings with all their rivals |

The first three each send a message, which arrives at once unless the line ends with `as LABEL`.
Then it arrives at each `deliver LABEL`, or never. After the last line come the stranded slices, and
the edits that no remaining device has seen. The first bad line stops the script with `line N:` and
the reason, and exit code 2.

    clone 0 a               0 makes clone a, and sends it 0.1*
                            a accepts 0.1*
    set a retries 3         a#1 sets retries to 3
    gossip a 0 as slow      a gossips to 0
    set a retries 5         a#2 sets retries to 5
    destroy a               a is destroyed
    deliver slow            0 hears from a
                            Stranded: 0.1*, as a was destroyed
                            Lost edits: a#2

### Reclaiming a slice

`reclaim B` prints `0 reclaims SLICE from B`. No message is sent, and device 0's settings stay as
they were. The slice is no longer stranded, and is device 0's like any other that has come back. B
is still gone, and its name is still used. Nothing is reclaimed unless the script says so, and a
handover that was never accepted stays stranded.

It's a bad line if B wasn't destroyed, had no slice or has been reclaimed already, or if device 0 is
down. **It's also a bad line while the slice has an edit that device 0 hasn't seen,** as device 0's
clock would then seem to have seen it. In the script above, `reclaim a` would stop with
`0 hasn't seen a#2, which is recorded in a's slice`. If another device or a held message has the
edit, pass it to device 0 first. If it's lost for good, the slice stays stranded. So have a device
gossip before it's wiped:

    gossip a 0              a gossips to 0
                            0 hears from a
    destroy a               a is destroyed
    reclaim a               0 reclaims 0.1* from a

### Time and memory

A script's time grows about as fast as its output. A slice is printed with a digit for each time
that it's been halved. So if a lab keeps halving the same slices, twice the clones print about four
times as much, take up to five times as long, and need up to about four times the memory. These were
measured on one core of a shared server, where times vary by a third or so.

| Script | Lines | Time | Memory | Output |
|-|-|-|-|-|
| 20 devices clone, edit, gossip and retire at random, with 8 settings | 100,000 | 0.7 s | 70 MB | 7 MB |
| The same, but a tenth of the clones are stranded | 100,000 | 4 s | 120 MB | 20 MB |
| The first, with 1,000 settings | 100,000 | 1.5 s | 120 MB | 32 MB |
| The first, with 26,000 settings | 100,000 | 14 s | 1.7 GB | 385 MB |
| A pool of 18 clones: one is cloned, the new one edits, and one retires at random | 99,964 | 12 s | 150 MB | 219 MB |
| That pool, but its clones are destroyed and reclaimed | 99,929 | 12 s | 80 MB | 72 MB |
| That pool, but it's always the oldest that retires | 99,964 | 40 s | 230 MB | 363 MB |
| 8,000 clones of a base image each edit, gossip, and are destroyed and reclaimed | 40,002 | 8 s | 1.2 GB | 129 MB |
| 5,000 clones of device 0 each make 11 edits, gossip and are destroyed | 70,000 | 1.4 s | 360 MB | 39 MB |
| A chain of 5,000 clones each make 18 edits and the next clone, and retire | 100,000 | 5 s | 490 MB | 52 MB |
| 15,000 handovers in a row are lost | 30,000 | 0.6 s | 560 MB | 227 MB |

## Keeping clocks small

A clock has a counter for each piece of the line that has a count of its own. Two halves of a slice
go back to one counter once one device holds them both. So clocks grow with the number of past
devices whenever a lab keeps halving slices, and the halves don't meet again. These are the ways
that we know of, with the size of device 0's last clock in the scripts above.

| Clocks grow if a lab | Why | Counters | To avoid it |
|-|-|-|-|
| Keeps one base image, and destroys and reclaims its clones | Each slice goes to device 0 and not to the base, whose own is halved again | 8,002 after 8,000 clones | Retire the base after every 20 clones, and make a new one from device 0 (22 counters). Or retire the clones (3), or make them from device 0 (2) |
| Keeps a pool whose clones are only made from each other | When a parent retires before its clone, their slices drain to device 0, and the pool halves what's left | 2,729 after 33,333 clones | Make every clone from device 0 (18 counters), or some of them. With every 19th, the clock ends with 46, though it passes 150 on the way |
| Makes each clone from the one before, which retires | Each slice is half of the last, and the other half goes to device 0 | 5,001 after 5,000 clones | Now and then, retire the last clone, and start a new chain from device 0 |
| Destroys clones and doesn't reclaim them, or loses handovers | A stranded slice never meets its other half | 5,001 after 5,000 clones | Retire clones, or have each gossip to device 0 before it's destroyed, and reclaim it. Deliver every handover |

In the first three, the growth isn't for good. Once the base, the pool or the chain has all retired,
device 0's clock is one counter again. But a slice whose handover or edit is lost stays stranded. A
random run makes clones from device 0 too, so if nothing is stranded, its clocks stay at about 60
counters at the defaults, even after 100,000 clones.

## How a handover works

A device gives a slice up before it sends it, and never takes it back. Whoever accepts the slice
records an event in it, so their clock shows any repeat to be spent, with no list of past handovers.
A retiring device asks for whoever holds its parent's first point. That heir answers with its own
first point, and stays long enough for the slice to arrive. The slice is addressed to that point,
which only ever changes hands along with a clock, so a later holder recognizes the repeat too.

When device 0 reclaims a slice, it takes the destroyed device's counts in that slice alone, so that
it doesn't seem to have seen that device's other edits. It keeps the rest of that clock apart, just
to recognize repeats, and passes it on with each handover until its own clock has caught up.

In src/, `slice` and `clock` are the trees, `replica` is a device's settings, `merging` merges two
devices' edits, and `device` is the protocol. `fleet` holds all the devices and messages, and states
the main rules. `ledger` and `history` prove them. `network`, `lab`, `tally` and `report` are the
random simulation, and `command` and `script` read and follow a script. `point_index` finds the
edits in a slice.

## What's proved

These hold for every random run and every script, with any number of devices, however messages are
lost, delayed, repeated or misdelivered. They assume that a device which restarts has its latest
state, and that no message is forged.

- No two devices ever own overlapping slices.
- Each part of the line is in just one place: with a device, with a destroyed device whose slice
  hasn't been reclaimed, or in a handover that hasn't been accepted.
- A handover is accepted the first time that it reaches a device that it's addressed to and that
  hasn't retired, and never again.
- A silent device keeps its slice, however long it's silent. Nobody gets a destroyed device's slice
  unless it's reclaimed.
- Once every slice is back with one device, its clock is one counter, and it keeps no other clock.
- One edit's clock is before another's exactly when the second edit had seen the first, on the same
  device or through a chain of messages. So a script's `compare` gives the true order of any two
  edits made so far, even lost ones.
- A device holds just the edits that it has seen and hasn't seen replaced, each once. An edit is
  only replaced by one to the same setting that had seen it, so rivals are all kept.
- A script's lost edits are exactly those that no remaining device has seen, oldest first.
- Reclaiming gives device 0 just the destroyed device's slice, sends no message, and leaves device
  0's settings as they were.
- If a destroyed device's slice is still there to reclaim, `reclaim` is refused exactly when device
  0 is down, or hasn't seen an edit that's recorded in that slice.

What an edit "had seen" is worked out from the messages alone, with no clock, by the short functions
at the top of `history`.

These smaller facts are proved too:

- A slice can always be split in two, and simplifying a clock never makes it larger.
- A device keeps its first point when it makes a clone.
- A line that has a stray CR is never skipped, or read as a command. Cutting the input into lines is
  only tested.
- When a random run checks a device for conflicts, it finds just the edits that are held beside a
  rival.
- In the table of clock sizes, each round adds the clock of every device that has a slice to its
  row's count, total and largest size.

The proofs are about what each step does, such as making a clone or reclaiming a slice. **That a
script's line or a random run takes the right step, on the right device, is only tested.** So it's
only tested that nothing is reclaimed unless a script says so. Nor is it proved that the program
finishes: it could run out of memory, or stop at one of its own checks, as for a count that
overflows or a tree that's too deep.

## What's only tested

- If a random run loses no message and no device crashes, every slice comes back, whatever the
  patience. Nothing is proved about clock sizes while slices are out, or about a retiring device
  finding an heir.
- That the lab looks for conflicts at every turn, and that each reaches the trace and the report.
- Where the periods begin and end, and the text of the report. Its conflicts, final values and
  stranded slices are worked out again from the events of random runs. The printed averages, largest
  sizes and message counts are checked in one whole report.
- That the stranded slices are just what device 0 lacks.
- The simulation's faults and timings.
- How a script's lines are read and refused, how its edits are named, who gets each message, its
  list of stranded slices, and all the text that it prints. Random scripts are checked against a
  model that has no clocks. The clock sizes that `show` prints are only checked in examples.
- That each part of the line is either shown with a device or listed as stranded, and never both.
  That's checked after each line of the random scripts that reclaim slices.
- That each of the four ways of running a lab makes clocks grow, and that the advice keeps them
  small. That's tested with a few hundred clones, and the larger figures were measured.
- That an edit is recorded at the first point of one of its device's intervals.
- That a script that exits with 0 has had all of its commands carried out, however its lines end.
- That the time for a message grows no faster than the lab does, and a script's time no faster than
  its output, each to within a factor of two.
- That four of the scripts in the table of times take under 20 seconds and 4 GB: the first pool, the
  base image, the clones of device 0 and the chain.
