// The slices that no device has, for a script's ending. A handover is here until it's accepted.
import ./device { Name }

pub type Cause = destroyed(Name) | lost_handover(sender: Name)

// A slice is known by its `text()`, which a script has to work out anyway. No two of these slices
// overlap, so their texts all differ, and sort in the same order as their first points.
pub type StrandedSlices { causes: Map<Text, Cause> }

pub fn StrandedSlices.new() -> StrandedSlices { StrandedSlices { causes: Map() } }

pub fn StrandedSlices.add(edit self, slice: Str, cause: Cause) { @causes[slice] = cause }

pub fn StrandedSlices.remove(edit self, slice: Str) {
  _ = @causes.swap_remove(slice) else panic("a device only gets a slice that no device had")
}

// Lists the slices along the number line.
pub fn StrandedSlices.in_order(self) -> List<(Str, Cause)> {
  var listed = List<(Str, Cause)>()
  for slice, cause in @causes { listed.push((slice, cause)) }
  listed.sort_by(((slice, _)) => slice)
  listed
}
