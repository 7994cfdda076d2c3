# Notes

## Open questions about the spec

- **Who gets a slice back if the parent has gone?** The spec doesn't say. Here it goes to whoever
  now holds the first point of the parent's slice. If nobody answers for that, it goes to the holder
  of a lower point, who needn't be an ancestor, and in the end to device 0.
- **May a device know how long a message can take?** The spec doesn't say. Here an heir does, and
  puts off retiring until the slice has had time to reach it. Only rule 7 depends on that.
- **Can a stranded slice ever be recovered?** The spec only rules out a timeout as the reason.
  Nothing here recovers one, so each adds to every clock for good. At the defaults, 5,000 clones
  strand 83 slices, and clocks reach 676 counters.
- **Must a lab cope with thousands of lost handovers in a row?** The spec speaks of hundreds of
  devices. Each loss halves the parent's slice again, so time, memory and the report all grow with
  the square of their number. With `--loss 100`, 1,000 clones take a second or so, and 5,000 take
  36 s and 420 MB. Nothing limits that. The alternative is to refuse to split a very small slice.
- **Should a crash's length be an option of its own?** The spec doesn't say. Here it follows
  `--patience`, so a huge patience also makes outages, and the run, that long.
- **What does a crash destroy?** Here a device either comes back with its latest state, or never
  comes back. Restoring an older snapshot of a device, or running one snapshot twice, would copy
  its slice. A lab must make each copy a clone, with a name that it has never used.

## Rules that must always hold

1. No two devices ever own overlapping slices, however often or late a handover is repeated.
2. One edit's clock is before another's exactly when the second edit had seen the first.
3. A silent device's slice is never given to another device, however long the silence lasts.
4. An edit is only replaced by an edit to the same setting that had seen it. Edits that hadn't
   seen each other are all kept, and shown as a conflict.
5. Devices that come and go leave nothing behind: once every slice is back, the clock is one counter.
6. Every part of the number line is either held by a device or reported as stranded.
7. If no message is lost and no device crashes, every slice comes back, whatever the patience.

## Other rules

- Device 0 starts with the whole line. It never retires, and comes back from every crash.
- A device that's down misses its messages, for up to twice `--patience` rounds.
- A clone can't edit or be cloned until its slice arrives. The lab discards one that has waited for
  `--patience` plus `--delay` rounds.
- A retiring device keeps its slice until an heir answers. It asks each candidate for `--patience`
  rounds, and asks the last one, device 0, for as long as it takes.
- An heir stays for twice `--delay` rounds after it answers, so that the slice can reach it. It
  can't retire meanwhile, so clones last longer than `--lifetime`, and much longer if that's short
  or `--delay` is long.
- A handover that's no longer being resent is still accepted if a copy arrives.
- A message is repeated at most once, up to 20 times `--delay` rounds later.
- Each device gossips once a round, to one other at random. Edits that a device hadn't passed on
  when it died are lost.
- No value wins a conflict. All stay until a device that has seen them edits that setting.
- An edit counts as in conflict if some device, at its turn in a round, held it beside a rival.
- A run ends when every clone has gone and no message is on its way. The final values are device 0's.
- The report shows only the first interval of a slice that has three or more. `--trace` has them all.
- A run exits with 0 whatever was stranded, and with 2 for a bad option.
