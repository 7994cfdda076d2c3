// One device's copy of the shared settings.
import ./clock { TreeClock, count_at, is_ahead, is_at_most, is_maximum, is_raised_within }
import ./edits {
  Edit, EditFields, Mark, Span, are_sorted, around_setting, comes_before, has_setting, holds,
  is_same_edit, reaches,
}
import ./point { Point, after, point_at }
import ./slice { Slice, has_point, is_tidy, stride, tidy_is_empty }

part replica/merging

// `edits` has those that nothing has replaced yet. Several for one setting are a conflict.
pub type Replica { pub readonly clock: TreeClock, pub readonly edits: Frozen<List<Edit>> }
  claim every made in @edits { reaches(@clock, made.mark) }
  // No edit is held twice, which would show it as its own rival.
  claim @edits.all_distinct(made => made)
  claim are_sorted(@edits)

pub fn Replica.new() -> Replica { Replica { clock: :flat(0), edits: Frozen.of([]) } }

// The new edit takes the place of all that were held for its setting, and the others stay.
pub spec fn is_replacement(now: [Edit], was: [Edit], made: Edit) -> Bool {
  every held: Edit {
    now.has(held) == (held == made or (was.has(held) and held.setting != made.setting))
  }
}

// Gives the setting a new value, which settles any conflict that this replica has for it. Returns
// none if the slice is empty.
pub fn Replica.set(edit self, owned: Slice, setting: Str, value: Str) -> Edit? {
  claim if is_tidy(owned) { (result is none) == (owned is :empty) }
  claim if result is none { self == old self }
  claim if result is some(made) {
    made.setting == setting
      and made.new_value == value
      and made.clock == @clock
      and is_raised_within(@clock, old @clock, owned)
      and reaches(@clock, made.mark)
      and not reaches(old @clock, made.mark)
      and is_replacement(@edits, old @edits, made)
  }

  proof tidy_is_empty(owned)
  clock = try @clock.advance(owned)
  digits = clock.point_ahead_of(@clock) else panic("an event raises some count")
  mark = Mark { count: clock.count(digits), digits: Frozen.of(digits) }
  made = Frozen.of(EditFields { setting, new_value: value, clock, mark })
  @clock = clock
  replaced = around_setting(@edits, setting)
  @edits.edit_value(edits => {
    edits.remove_range(replaced.from, replaced.to)
    edits.insert(replaced.from, made)
  })

  made
}

// Records an event in a slice that has just been accepted, and then simplifies the clock over all
// that's now owned.
pub fn Replica.record_acceptance(edit self, accepted: Slice, owned: Slice) {
  proved require is_tidy(accepted) and accepted is not :empty
  proved require every point: Point {
    if has_point(accepted, point) { has_point(owned, point) }
  }

  claim is_raised_within(@clock, old @clock, owned) and is_ahead(@clock, old @clock, accepted)
  claim @edits == old @edits

  advanced = @clock.advance(accepted) else panic("a slice that's handed over is never empty")
  @clock = advanced.simplify(owned)
}

// Catches up with a destroyed device's last clock in the slice that's reclaimed from it, so that no
// count is used twice, and then simplifies the clock over all that's now owned.
pub fn Replica.catch_up(edit self, last_clock: TreeClock, reclaimed: Slice, owned: Slice) {
  proved require every point: Point {
    if has_point(reclaimed, point) { has_point(owned, point) }
  }

  claim is_raised_within(@clock, old @clock, owned) and not is_ahead(last_clock, @clock, reclaimed)
  claim @edits == old @edits

  @clock = @clock.merge_within(last_clock, reclaimed).simplify(owned)
}

pub fn Replica.has_seen(self, made: Edit) -> Bool {
  @clock.count(made.mark.digits) >= made.mark.count
}

// Each edit's value is listed under its setting, and nothing else is.
pub spec fn lists_values(values: Map<Text, List<Text>>, edits: [Edit]) -> Bool {
  (every made in edits {
    values.get(made.setting) is some(listed) and listed.has(made.new_value)
  })
    and every setting, listed in values {
      listed.size == edits.count(made => made.setting == setting) and every value in listed {
        any made in edits { made.setting == setting and made.new_value == value }
      }
    }
}

// Returns the values of each setting, with both in order.
pub fn Replica.values(self) -> Map<Text, List<Text>> {
  claim lists_values(result, @edits)

  var values = Map<Text, List<Text>>()
  for at, made in @edits {
    invariant lists_values(values, @edits[..at])

    values.get_or_insert(made.setting, []).push(made.new_value)
  }

  for _, edit rivals in values { rivals.sort() }
  values
}
