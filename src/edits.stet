// An edit to a setting, and the order in which a device keeps its edits.
import ./clock { TreeClock, count_at }
import ./point { Digits, point_at }

// A point whose count an edit raised, and the count that it raised it to. In a fleet, no two edits
// have the same mark, and a clock reaches an edit's mark exactly if it has seen that edit. The
// count comes first, so that `==` can tell most marks apart without reading their digits.
pub data Mark { count: Int, digits: Frozen<Digits> }

pub spec fn reaches(clock: TreeClock, mark: Mark) -> Bool {
  count_at(clock, point_at(mark.digits)) >= mark.count
}

// `clock` is the device's clock just after it made the edit. It comes last, so that `==` can tell
// two edits apart without reading it.
pub data EditFields { mark: Mark, setting: Text, new_value: Text, clock: TreeClock }

// Every device and message that has an edit shares it.
pub type Edit = Frozen<EditFields>

// Edits are kept in order of setting, and then of mark, so that two lists can be read side by side.
pub fn comes_before(a: Edit, b: Edit) -> Bool {
  if a.setting != b.setting { return a.setting < b.setting }
  if a.mark.digits != b.mark.digits { return a.mark.digits.value < b.mark.digits.value }
  a.mark.count < b.mark.count
}

pub fn is_same_edit(a: Edit, b: Edit) -> Bool { a.mark == b.mark and a.setting == b.setting }

pub spec fn are_sorted(edits: [Edit]) -> Bool {
  every j in 0..edits.size {
    every i in 0..j { comes_before(edits[i], edits[j]) }
  }
}

pub spec fn holds(edits: [Edit], made: Edit) -> Bool {
  any held in edits { is_same_edit(held, made) }
}

pub spec fn has_setting(edits: [Edit], setting: Str) -> Bool {
  any held in edits { held.setting == setting }
}

// Where a run of a list's edits begins and ends.
pub data Span { from: Size, to: Size }

// Returns where a setting's edits are, or where they would go if there are none.
pub fn around_setting(edits: [Edit], setting: Str) -> Span {
  proved require are_sorted(edits)
  claim result.from <= result.to <= edits.size
  claim every at, made in edits {
    (at < result.from) == (made.setting < setting) and (at < result.to) == (made.setting <= setting)
  }

  Span {
    from: edits.partition_point(made => made.setting < setting),
    to: edits.partition_point(made => made.setting <= setting),
  }
}
