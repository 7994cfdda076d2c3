# Notes

## Rules that must always hold

1. No two devices ever own overlapping slices, however often or late a handover is repeated. Each
   part of the number line is either held by one device or reported as stranded, and never both.
2. A silent device's slice is never given to another device, however long the silence lasts.
3. One edit's clock is before another's exactly when the second edit had seen the first. So a
   script's `compare` gives the true history, even for lost edits.
4. An edit is only replaced by an edit to the same setting that had seen it. No value wins a
   conflict: edits that hadn't seen each other are all kept, and shown as a conflict.
5. Devices that come and go leave nothing behind: once every slice is back, the clock is one counter.
6. If a random run loses no message and no device crashes, every slice comes back, whatever the
   patience.
7. A script's ending lists exactly the edits that no remaining device, running or down, has seen.
   So an edit that only an undelivered message has seen is lost.
8. A script that exits with 0 has had every one of its commands carried out.
9. A `reclaim` is refused while the slice has an edit that device 0 hasn't seen. If that edit is
   lost for good, the slice stays stranded.

## Other rules

### In every lab

- Device 0 never retires, and is never destroyed.
- If nobody answers for the first point of a retiring device's parent, the slice goes to the holder
  of a lower point, who needn't be an ancestor, and in the end to device 0.
- A clone can't edit or be cloned until its slice arrives.
- Nothing limits how often a slice is halved. Each lost handover halves the parent's again, so time,
  memory and output grow with the square of the number that are lost in a row.
- A device that crashes either comes back with its latest state, or never comes back. Restoring an
  older snapshot, or running one snapshot twice, would copy its slice. A lab must make each copy a
  clone, with a name that it has never used.

### In a random run

- A device that's down misses its messages, for up to twice `--patience` rounds. A crash's length
  has no option of its own, so a huge patience also makes outages, and the run, that long.
- The lab discards a clone that has waited for its slice for `--patience` plus `--delay` rounds.
- A retiring device keeps its slice until an heir answers. It asks each candidate for `--patience`
  rounds, and asks the last one, device 0, for as long as it takes.
- An heir knows how long a message can take, and stays for twice `--delay` rounds after it answers,
  so that the slice can reach it. It can't retire meanwhile, so clones last longer than
  `--lifetime`, and much longer if that's short or `--delay` is long. Only rule 6 depends on that.
- A handover that's no longer being resent is still accepted if a copy arrives.
- A message is repeated at most once, up to 20 times `--delay` rounds later.
- Each device gossips once a round, to one other at random. Edits that a device hadn't passed on
  when it died are lost.
- A device is checked for conflicts once a round, at its turn.
- A run ends when every clone has gone and no message is on its way. The final values are device 0's.
- The report shows only the first interval of a slice that has three or more. `--trace` has them all.
- A run exits with 0 whatever was stranded, and with 2 for a bad option.

### In a script

- `--script` with any other option exits with 2, even if that's `--help` or has its default value.
- A retiring device passes over devices that are down. It and its heir share all that they've seen
  even if the return never arrives, and the heir may retire straight away.
- A clone that has no slice yet can still gossip, hear gossip, crash and be destroyed.
- For `reclaim`, an edit is in just one slice. It's recorded at the first point of one of the
  intervals that its device had then, and goes wherever that point goes. So it may have been made by
  an earlier holder, and it counts even if it has been replaced. The refusal names the newest.
- Device 0 sees no edit by reclaiming a slice. Edits that the destroyed device had seen, and that
  are recorded elsewhere, don't stop the `reclaim`.
- A return that a destroyed device had accepted is a repeat to whoever holds its address later.
  `show` doesn't count the clock that they keep in order to know that.
- Any word can be a name, even `as`. A label may be the same word as a device's name.
- Only spaces and tabs separate words. A line that isn't UTF-8 is malformed, unless it's a comment.
- `show` writes a number of counters without commas, unlike a random run's report.
- A bad line prints nothing to standard output. Input that can't be read also exits with 2.
