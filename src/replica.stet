// One device's copy of the shared settings.
import ./clock { TreeClock, count_at, is_ahead, is_at_most, is_maximum, is_raised_within }
import ./point { Digits, Point, point_at }
import ./slice { Slice, has_point, is_tidy, tidy_is_empty }

// A point whose count an edit raised, and the count that it raised it to. In a fleet, no two edits
// have the same mark, and a clock reaches an edit's mark exactly if it has seen that edit.
pub data Mark { digits: Frozen<Digits>, count: Int }

pub spec fn reaches(clock: TreeClock, mark: Mark) -> Bool {
  count_at(clock, point_at(mark.digits)) >= mark.count
}

// `clock` is the device's clock just after it made the edit.
pub data EditFields { new_value: Text, setting: Text, clock: TreeClock, mark: Mark }

// Every device and message that has an edit shares it.
pub type Edit = Frozen<EditFields>

// Edits are kept in order of setting, and then of mark, so that two lists can be read side by side.
fn comes_before(a: Edit, b: Edit) -> Bool {
  if a.setting != b.setting { return a.setting < b.setting }
  if a.mark.count != b.mark.count { return a.mark.count < b.mark.count }
  a.mark.digits.value < b.mark.digits.value
}

fn is_same_edit(a: Edit, b: Edit) -> Bool { a.mark == b.mark and a.setting == b.setting }

spec fn are_sorted(edits: [Edit]) -> Bool {
  every j in 0..edits.size {
    every i in 0..j { comes_before(edits[i], edits[j]) }
  }
}

// `edits` has those that nothing has replaced yet. Several for one setting are a conflict.
pub type Replica { pub readonly clock: TreeClock, pub readonly edits: Frozen<List<Edit>> }
  claim every made in @edits { reaches(@clock, made.mark) }
  // No edit is held twice, which would show it as its own rival.
  claim @edits.all_distinct(made => made)
  claim are_sorted(@edits)

pub fn Replica.new() -> Replica { Replica { clock: :flat(0), edits: Frozen.of([]) } }

// The new edit takes the place of all that were held for its setting, and the others stay.
pub spec fn is_replacement(now: [Edit], was: [Edit], made: Edit) -> Bool {
  every held: Edit {
    now.has(held) == (held == made or (was.has(held) and held.setting != made.setting))
  }
}

// Gives the setting a new value, which settles any conflict that this replica has for it. Returns
// none if the slice is empty.
pub fn Replica.set(edit self, owned: Slice, setting: Str, value: Str) -> Edit? {
  claim if is_tidy(owned) { (result is none) == (owned is :empty) }
  claim if result is none { self == old self }
  claim if result is some(made) {
    made.setting == setting
      and made.new_value == value
      and made.clock == @clock
      and is_raised_within(@clock, old @clock, owned)
      and reaches(@clock, made.mark)
      and not reaches(old @clock, made.mark)
      and is_replacement(@edits, old @edits, made)
  }

  proof tidy_is_empty(owned)
  clock = try @clock.advance(owned)
  digits = clock.point_ahead_of(@clock) else panic("an event raises some count")
  mark = Mark { count: clock.count(digits), digits: Frozen.of(digits) }
  made = Frozen.of(EditFields { setting, new_value: value, clock, mark })
  @clock = clock
  from = @edits.partition_point(held => held.setting < setting)
  to = @edits.partition_point(held => held.setting <= setting)
  @edits.edit_value(edits => {
    edits.remove_range(from, to)
    edits.insert(from, made)
  })

  made
}

// Records an event in a slice that has just been received, and then simplifies the clock over all
// that's now owned.
pub fn Replica.record_receipt(edit self, received: Slice, owned: Slice) {
  proved require is_tidy(received) and received is not :empty
  proved require every point: Point {
    if has_point(received, point) { has_point(owned, point) }
  }

  claim is_raised_within(@clock, old @clock, owned) and is_ahead(@clock, old @clock, received)
  claim @edits == old @edits

  advanced = @clock.advance(received) else panic("a slice that's handed over is never empty")
  @clock = advanced.simplify(owned)
}

// Catches up with a destroyed device's last clock in the slice that's reclaimed from it, so that no
// count is used twice, and then simplifies the clock over all that's now owned.
pub fn Replica.catch_up(edit self, last_clock: TreeClock, reclaimed: Slice, owned: Slice) {
  proved require every point: Point {
    if has_point(reclaimed, point) { has_point(owned, point) }
  }

  claim is_raised_within(@clock, old @clock, owned) and not is_ahead(last_clock, @clock, reclaimed)
  claim @edits == old @edits

  @clock = @clock.merge_within(last_clock, reclaimed).simplify(owned)
}

// A replica that has seen an edit and doesn't hold it has seen it replaced.
pub spec fn has_dropped(replica: Replica, made: Edit) -> Bool {
  reaches(replica.clock, made.mark) and not any held in replica.edits { is_same_edit(held, made) }
}

pub spec fn is_merge(merged: [Edit], mine: Replica, theirs: Replica) -> Bool {
  opaque
  every made: Edit {
    merged.has(made)
      == ((mine.edits.has(made) and not has_dropped(theirs, made))
        or (theirs.edits.has(made) and not reaches(mine.clock, made.mark)))
  }
}

// Takes in all that another replica in the fleet has seen. Hundreds of devices can leave it with
// thousands of rivals, so it reads the two lists side by side, and looks at each edit once.
pub fn Replica.merge(edit self, other: Replica) {
  claim is_maximum(@clock, old @clock, other.clock)
  claim if old @clock is :flat(_) and is_at_most(other.clock, old @clock) { @clock == old @clock }
  claim is_merge(@edits, old self, other)

  mine = @edits.value
  theirs = other.edits.value
  var merged = List<Edit>(), i = 0, j = 0
  while i < mine.size or j < theirs.size {
    invariant 0 <= i <= mine.size and 0 <= j <= theirs.size and are_sorted(merged)
    invariant every done in mine[..i] {
      every next in theirs[j..] { comes_before(done, next) }
    }

    invariant every done in theirs[..j] {
      every next in mine[i..] { comes_before(done, next) }
    }

    invariant every made: Edit {
      merged.has(made)
        == ((mine[..i].has(made) and not has_dropped(other, made))
          or (theirs[..j].has(made) and not reaches(@clock, made.mark)))
    }

    if i < mine.size and j < theirs.size and is_same_edit(mine[i], theirs[j]) {
      merged.push(mine[i])
      i += 1
      j += 1
    } else if j == theirs.size or (i < mine.size and comes_before(mine[i], theirs[j])) {
      if not other.has_reached(mine[i].mark) { merged.push(mine[i]) }
      i += 1
    } else {
      if not @has_reached(theirs[j].mark) { merged.push(theirs[j]) }
      j += 1
    }
  }

  @edits = Frozen.of(merged)
  @clock = @clock.merge(other.clock)
}

pub fn Replica.has_reached(self, mark: Mark) -> Bool { @clock.count(mark.digits) >= mark.count }

// Each edit's value is listed under its setting, and nothing else is.
pub spec fn lists_values(values: Map<Text, List<Text>>, edits: [Edit]) -> Bool {
  (every made in edits {
    values.get(made.setting) is some(listed) and listed.has(made.new_value)
  })
    and every setting, listed in values {
      listed.size == edits.count(made => made.setting == setting) and every value in listed {
        any made in edits { made.setting == setting and made.new_value == value }
      }
    }
}

// Returns the values of each setting, with both in order.
pub fn Replica.values(self) -> Map<Text, List<Text>> {
  claim lists_values(result, @edits)

  var values = Map<Text, List<Text>>()
  in_order = @edits.sorted_by(made => (made.setting[..], made.new_value[..]))
  for at, made in in_order {
    invariant lists_values(values, in_order[..at])

    values.get_or_insert(made.setting, []).push(made.new_value)
  }

  values
}
