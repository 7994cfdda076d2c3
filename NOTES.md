# Notes

## Open questions about the spec

- **Who gets a slice back if the parent has gone?** The spec doesn't say. Here it goes to whoever
  now holds the first point of the parent's slice, and if nobody answers for that, to an ancestor.
- **Can a stranded slice ever be recovered?** The spec only rules out a timeout as the reason.
  Nothing here recovers one, so each adds a little to every clock for good.
- **What does a crash destroy?** Here a device either comes back with its latest state, or never
  comes back. Restoring an older snapshot of a device, or running one snapshot twice, would copy
  its slice. A lab must make each copy a clone, with a name that it has never used.

## Rules that must always hold

1. No two devices ever own overlapping slices, however often or late a handover is repeated.
2. One edit's clock is before another's exactly when the second edit had seen the first.
3. A silent device's slice is never given to another device, however long the silence lasts.
4. An edit is only replaced by an edit to the same setting that had seen it. Edits that hadn't
   seen each other are all kept, and shown as a conflict.
5. Devices that come and go leave nothing behind: once every slice is back, the clock is one counter.
6. Every part of the number line is either held by a device or reported as stranded.
