# Clocks for short-lived devices

A device lab clones and discards hundreds of emulators that all edit shared test settings. To spot a
conflict, each device has to know which edits had seen which, and keeping a counter for every past
device would grow forever. This program has the rules that each device follows to do that with
interval tree clocks. It also has a command that simulates such a lab, with crashes and an
unreliable network, either at random or from a script that you write.

Its main rules are [proved](#whats-proved): no two devices ever own the same part of the shared
identity, clocks always agree with the true history of edits, and a silent device's part is never
given away. Clock sizes while clones are at work, the simulation, and the text that it prints are
[only tested](#whats-only-tested).

## How a lab works

The shared identity is the number line from 0 up to 1, and each device owns a **slice** of it.
Device 0 starts with the whole line. A slice is made of intervals, which are written in binary:
`0.01*` means the numbers that begin 0.01, from a quarter up to a half. A slice's **first point** is
its lowest number.

A device's **clock** gives each point on the line a count, and its size is the number of
**counters** that it takes to store those. A device records an edit by raising a count in its own
slice. Devices **gossip**, which means that one tells another its clock and its settings. If neither
of two edits to a setting had seen the other, they're **rivals**, and the setting is in conflict.
Both values are kept until a device that has seen them edits that setting again.

When a device makes a clone, it's that clone's **parent**, and sends it part of its slice. When the
clone **retires**, it sends the slice to an **heir**, which is normally whoever now holds the
parent's first point. A message that carries a slice is a **handover**. If a handover is lost, or a
device is destroyed with its slice, then no device has that slice, and it's **stranded**.

Clocks stay small if slices are put back together. **Some ways of running a lab make them grow with
the number of past devices, even if nothing is stranded.** See
[Keeping clocks small](#keeping-clocks-small).

## A random run

Run `stet build` in this folder, which writes the program to tmp/main. This command then simulates a
lab in which 100 clones come and go:

```sh
tmp/main --clones 100 --settings 3 --seed 2
```

It prints:

```text
100 clones came and went in 605 rounds, with seed 2.
Messages:  11,265 sent, 1,145 lost, 1,024 repeated
Handovers: 197 begun, 1 lost, 541 repeats ignored
Crashes:   4 in all, 3 for good

Clock sizes, in counters
to round  average  largest  one per device  stranded slices
      13      2.5        5              14                0
      23     10.9       20              21                0
      60     19.8       24              31                0
     121     23.1       26              41                0
     159     23.6       26              51                0
     197     23.9       27              61                0
     217     23.9       30              71                0
     250     24.4       32              81                3
     301     32.5       36              91                3
     363     35.3       38             101                3
     605     27.5       37             101                4

Conflicts: 308 of 347 edits met a rival
setting    edits  in conflict  final value
setting-1    114          105  v346
setting-2    120          102  v344
setting-3    113          101  v347

Stranded slices: 4, with 47.00% of the line
round   share  cause                intervals
  247   0.20%  device 76 died       0.110110111*
  248  12.50%  return from 45 lost  0.101*
  249  34.28%  device 66 died       0.100* and 13 more
  543   0.02%  device 94 died       0.110110110101*

Device 0 ends with 53.00% of the line, and a clock of 21 counters.
```

Time passes in rounds, in each of which every running device gets a turn. After its totals, the
report has three parts.

- **Clock sizes** are given as the run goes on, beside what one counter for each device would come
  to.
- **Conflicts** are counted once some device holds both rivals, so a few edits are replaced or lost
  before they count.
- **Stranded slices** are listed with how each was lost. Each one makes later clocks larger for
  good, by about 8 counters at the defaults.

The same options and `--seed` always give the same run. Here are some others to try:

```sh
tmp/main                                  # 500 clones, 20 devices at a time, with some faults
tmp/main --clones 5000 --crash-every 0    # every slice comes back
tmp/main --loss 60 --patience 5           # many handovers are lost
tmp/main --clones 3 --trace               # every event is printed
tmp/main --help                           # every option is explained
```

The default run takes under a second, and 500 clones with 300 devices at a time take about 2. Each
message carries its sender's clock and all of its settings, and takes time in proportion to them.
Every round is simulated, so a long delay makes a long run: `--clones 2 --delay 1000000` takes about
12 seconds.

## A script

With `--script`, the program reads commands from standard input, and nothing is left to chance. In
this script, two clones edit the theme, and one of them settles the conflict. The other is destroyed
before it has told anyone of its last edit.

```sh
tmp/main --script <<'END'
clone 0 pixel
clone 0 galaxy
set pixel theme dark
set galaxy theme light
gossip galaxy pixel
show pixel
compare pixel#1 galaxy#1
set pixel theme blue
retire pixel
set galaxy locale fr
destroy galaxy
show 0
END
```

It prints:

```text
0 makes clone pixel, and sends it 0.1*
pixel accepts 0.1*
0 makes clone galaxy, and sends it 0.01*
galaxy accepts 0.01*
pixel#1 sets theme to dark
galaxy#1 sets theme to light
galaxy gossips to pixel
pixel hears from galaxy
pixel has 0.1*, and a clock of 3 counters
  theme: dark (pixel#1) or light (galaxy#1)
pixel#1 is concurrent with galaxy#1
pixel#2 sets theme to blue
pixel retires, and sends 0.1* to 0
0 accepts 0.1*
galaxy#2 sets locale to fr
galaxy is destroyed
0 has 0.00* 0.1*, and a clock of 2 counters
  theme: blue (pixel#2)
Stranded: 0.01*, as galaxy was destroyed
Lost edits: galaxy#2
```

After a script's last line, the program lists the stranded slices, and the **lost edits**, which are
those that no remaining device has seen.

### Commands

| Command | What it does |
|-|-|
| `clone A B` | A makes a clone with the new name B, and sends it part of its slice |
| `gossip A B` | A tells B all that it has seen |
| `retire A` | A finds an heir, the two share all that they've seen, and A sends its slice and is gone |
| `deliver LABEL` | delivers a message that was held back |
| `set A SETTING VALUE` | makes an edit. A's edits are named `A#1`, `A#2` and so on |
| `crash A`, `restart A` | A receives nothing in between |
| `destroy A` | A is gone, and its slice is stranded |
| `reclaim B` | gives device 0 the slice that B had when it was destroyed |
| `compare X Y` | says whether edit X is before, after, concurrent with or the same as edit Y |
| `show A` | prints A's slice, the size of its clock, and its settings with all their rivals |

The first three each send a message, which arrives at once unless the line ends with `as LABEL`.
Then it's held back, and arrives at each `deliver LABEL`, or never. A script has no rounds, so
nothing times out, or is resent or acknowledged.

A script has one command to a line, and `--script` takes no other option. Blank lines and those that
begin with `#` are skipped. A line ends with LF or CR LF, and any other CR makes it a bad line, even
in a comment. At the first bad line, the program prints `line N:` and the reason to standard error,
and exits with 2.

### Reclaiming a slice

If a destroyed device is known to be gone for good, a script can give its slice to device 0. Here
the clone's gossip is slow, so the script delivers it before it reclaims the slice:

```sh
tmp/main --script <<'END'
clone 0 a
set a retries 3
gossip a 0 as slow
destroy a
deliver slow
reclaim a
show 0
END
```

It prints:

```text
0 makes clone a, and sends it 0.1*
a accepts 0.1*
a#1 sets retries to 3
a gossips to 0
a is destroyed
0 hears from a
0 reclaims 0.1* from a
0 has 0.*, and a clock of 1 counter
  retries: 3 (a#1)
Stranded: none
Lost edits: none
```

`reclaim B` sends no message, and device 0's settings stay as they were. The slice is no longer
stranded, and is device 0's like any other that has come back. B is still gone, and its name is
still used. Nothing is reclaimed unless the script says so, and a handover that was never accepted
stays stranded.

It's a bad line if B wasn't destroyed, had no slice or has been reclaimed already, or if device 0 is
down. **It's also a bad line while the slice has an edit that device 0 hasn't seen,** as device 0's
clock would then seem to have seen it. Without `deliver slow`, the script above would stop with
`line 5: 0 hasn't seen a#1, which is recorded in a's slice`. If another device or a held message has
the edit, pass it to device 0 first. If it's lost for good, the slice stays stranded. So have a
device gossip to device 0 before it's destroyed.

### Time and memory

A script's time grows about as fast as its output. A slice is printed with a digit for each time
that it's been halved. So if a lab keeps halving the same slices, twice the clones print about four
times as much, take up to five times as long, and need up to about four times the memory. These were
measured on one core of a shared server, where times vary by a third or so.

In this table and the next, a **pool** is a fixed number of clones that are replaced one at a time.
A **base image** is one long-lived clone that all the others are made from. In a **chain**, each
clone is made from the one before.

| Script | Lines | Time | Memory | Output |
|-|-|-|-|-|
| 20 devices clone, edit, gossip and retire at random, with 8 settings | 100,000 | 0.7 s | 70 MB | 7 MB |
| The same, but a tenth of the clones are stranded | 100,000 | 4 s | 120 MB | 20 MB |
| The first, with 1,000 settings | 100,000 | 1.5 s | 120 MB | 32 MB |
| The first, with 26,000 settings | 100,000 | 14 s | 1.7 GB | 385 MB |
| A pool of 18 clones: one is cloned, the new one edits, and one retires at random | 99,964 | 12 s | 150 MB | 219 MB |
| That pool, but its clones are destroyed and reclaimed | 99,929 | 12 s | 80 MB | 72 MB |
| That pool, but it's always the oldest that retires | 99,964 | 40 s | 230 MB | 363 MB |
| 8,000 clones of a base image each edit, gossip, and are destroyed and reclaimed | 40,002 | 8 s | 1.2 GB | 129 MB |
| 5,000 clones of device 0 each make 11 edits, gossip and are destroyed | 70,000 | 1.4 s | 360 MB | 39 MB |
| A chain of 5,000 clones each make 18 edits and the next clone, and retire | 100,000 | 5 s | 490 MB | 52 MB |
| 15,000 handovers in a row are lost | 30,000 | 0.6 s | 560 MB | 227 MB |

## Keeping clocks small

A clock has a counter for each piece of the line that has a count of its own. Two halves of a slice
go back to one counter once one device holds them both. So clocks grow with the number of past
devices whenever a lab keeps halving slices, and the halves don't meet again. These are the ways
that we know of, with the size of device 0's last clock in the scripts that were timed above.

| Clocks grow if a lab | Why | Counters | To avoid it |
|-|-|-|-|
| Keeps one base image, and destroys and reclaims its clones | Each slice goes to device 0 and not to the base, whose own is halved again | 8,002 after 8,000 clones | Retire the base after every 20 clones, and make a new one from device 0 (22 counters). Or retire the clones (3), or make them from device 0 (2) |
| Keeps a pool whose clones are only made from each other | When a parent retires before its clone, their slices drain to device 0, and the pool halves what's left | 2,729 after 33,333 clones | Make every clone from device 0 (18 counters), or some of them. With every 19th, the clock ends with 46, though it passes 150 on the way |
| Makes each clone from the one before, which retires | Each slice is half of the last, and the other half goes to device 0 | 5,001 after 5,000 clones | Now and then, retire the last clone, and start a new chain from device 0 |
| Destroys clones and doesn't reclaim them, or loses handovers | A stranded slice never meets its other half | 5,001 after 5,000 clones | Retire clones, or have each gossip to device 0 before it's destroyed, and reclaim it. Deliver every handover |

In the first three, the growth isn't for good. Once the base, the pool or the chain has all retired,
device 0's clock is one counter again. But a slice whose handover or edit is lost stays stranded. A
random run makes clones from device 0 too, so if nothing is stranded, its clocks stay at about 60
counters at the defaults, even after 100,000 clones.

## How a handover works

A device gives a slice up before it sends it, and never takes it back. Whoever accepts the slice
records an event in it, so their clock shows any repeat to be spent, with no list of past handovers.
A retiring device asks for whoever holds its parent's first point. That heir answers with its own
first point, and stays long enough for the slice to arrive. The slice is addressed to that point,
which only ever changes hands along with a clock, so a later holder recognizes the repeat too.

When device 0 reclaims a slice, it takes the destroyed device's counts in that slice alone, so that
it doesn't seem to have seen that device's other edits. It keeps the rest of that clock apart, as a
**salvaged clock**, just to recognize repeats. That goes on with each handover, until the holder's
own clock has caught up.

## What's proved

These hold for every random run and every script, with any number of devices, however messages are
lost, delayed, repeated or misdelivered. They assume that a device which restarts has its latest
state, and that no message is forged.

- No two devices ever own overlapping slices.
- Each part of the line is in just one place: with a device, with a destroyed device whose slice
  hasn't been reclaimed, or in a handover that hasn't been accepted.
- A handover is accepted the first time that it reaches a device that it's addressed to and that
  hasn't retired, and never again.
- A silent device keeps its slice, however long it's silent. Nobody gets a destroyed device's slice
  unless it's reclaimed.
- Once every slice is back with one device, its clock is one counter, and it keeps no salvaged
  clock.
- One edit's clock is before another's exactly when the second edit had seen the first, on the same
  device or through a chain of messages. So a script's `compare` gives the true order of any two
  edits made so far, even lost ones.
- A device holds just the edits that it has seen and hasn't seen replaced, each once. An edit is
  only replaced by one to the same setting that had seen it, so rivals are all kept.
- A script's lost edits are exactly those that no remaining device has seen, oldest first.
- Reclaiming gives device 0 just the destroyed device's slice, sends no message, and leaves device
  0's settings as they were.
- If a destroyed device's slice is still there to reclaim, `reclaim` is refused exactly when device
  0 is down, or hasn't seen an edit that's recorded in that slice.

What an edit "had seen" is worked out from the messages alone, with no clock, by the short functions
at the top of src/history.stet.

These smaller facts are proved too:

- A slice can always be split in two, and simplifying a clock never makes it larger.
- Merging any two clocks finishes, unless the stack or memory runs out, and gives each point the
  higher of its two counts.
- A device keeps its first point when it makes a clone.
- A line that has a stray CR is never skipped, or read as a command. Cutting the input into lines is
  only tested.
- When a random run checks a device for conflicts, it finds just the edits that are held beside a
  rival.
- In the table of clock sizes, each round adds the clock of every device that has a slice to its
  row's count, total and largest size.

The proofs are about what each step does, such as making a clone or reclaiming a slice. **It's only
tested that a script's line or a random run takes the right step, on the right device.** So it's
only tested that nothing is reclaimed unless a script says so. Nor is it proved that the whole
program finishes: it could run out of memory, or stop at one of its own checks, as for a count that
overflows or a tree that's too deep.

## What's only tested

These are checked by tests, and aren't proved.

- If a random run loses no message and no device crashes, every slice comes back, whatever the
  patience. Nothing is proved about clock sizes while slices are out, or about a retiring device
  finding an heir.
- The lab looks for conflicts at every turn, and each reaches the trace and the report.
- The report's text is right, and its rows of clock sizes begin and end where they should. Its
  conflicts, final values and stranded slices are worked out again from the events of random runs.
  The printed averages, largest sizes and message counts are checked in three whole reports.
- A random run's stranded slices are just what device 0 lacks at the end.
- The simulation has the faults and timings that its options ask for.
- A script's lines are read and refused as described, its edits get the right names, each message
  reaches the right device, and its stranded slices and other text are printed correctly. Random
  scripts are checked against a model that has no clocks. The clock sizes that `show` prints are
  only checked in examples.
- Each part of the line is either shown with a device or listed as stranded, and never both. That's
  checked after each line of the random scripts that reclaim slices.
- Each of the four ways of running a lab makes clocks grow, and the advice keeps them small. That's
  tested with a few hundred clones, and the larger figures were measured.
- An edit is recorded at the first point of one of its device's intervals.
- A script that exits with 0 has had all of its commands carried out, however its lines end.
- The time for a message grows no faster than the lab does, and a script's time no faster than its
  output, each to within a factor of two.
- Four of the scripts in the table of times take under 20 seconds and 4 GB: the first pool, the base
  image, the clones of device 0 and the chain.

## Finding your way in the code

| In src/ | What's there |
|-|-|
| `point`, `slice`, `clock` | These are the trees. clock.stet has the paper's algorithm, and clock/trunks.stet has the speed-up for deep clocks |
| `edits`, `replica` | A replica is one device's clock and settings. replica/merging.stet merges two of them |
| `device` | This is the protocol that each device follows |
| `fleet`, `ledger`, `history` | The fleet holds all the devices and messages, and states the main rules. The other two prove them |
| `network`, `lab`, `tally`, `report` | These make a random run and its report |
| `command`, `script`, `edit_log`, `point_index`, `stranded` | These read and follow a script, and keep track of its edits and stranded slices |

`stet prove` checks the proofs, and `stet test --scripts` runs all the tests. Each module's tests
are beside it, and src/end_to_end/ tries the whole command. The shell scripts in test/ try the built
program on large inputs and measure its time. NOTES.md has the finer rules.
