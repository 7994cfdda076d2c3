// One device's copy of the shared settings.
import ./clock { TreeClock, count_at, is_ahead, is_at_most, is_maximum, is_raised_within }
import ./point { Digits, Point, point_at }
import ./slice { Slice, has_point, is_tidy, tidy_is_empty }

// A point whose count an edit raised, and the count that it raised it to. In a fleet, no two edits
// have the same mark, and a clock reaches an edit's mark exactly if it has seen that edit.
pub data Mark { digits: Frozen<Digits>, count: Int }

pub spec fn reaches(clock: TreeClock, mark: Mark) -> Bool {
  count_at(clock, point_at(mark.digits)) >= mark.count
}

// `clock` is the device's clock just after it made the edit.
pub data Edit { value: Text, setting: Text, clock: TreeClock, mark: Mark }

// `edits` has those that nothing has replaced yet. Several for one setting are a conflict.
pub type Replica { pub readonly clock: TreeClock, pub readonly edits: List<Edit> }
  claim every made in @edits { reaches(@clock, made.mark) }
  // No edit is held twice, which would show it as its own rival.
  claim @edits.all_distinct(made => made)

pub fn Replica.new() -> Replica { Replica { clock: :flat(0), edits: [] } }

// Gives the setting a new value, which settles any conflict that this replica has for it. Returns
// none if the slice is empty.
pub fn Replica.set(edit self, owned: Slice, setting: Str, value: Str) -> Edit? {
  claim if is_tidy(owned) { (result is none) == (owned is :empty) }
  claim if result is none { self == old self }
  claim if result is some(made) {
    made.setting == setting
      and made.value == value
      and made.clock == @clock
      and is_raised_within(@clock, old @clock, owned)
      and reaches(@clock, made.mark)
      and not reaches(old @clock, made.mark)
      and @edits == (old @edits).filter(kept => kept.setting != setting) + [made]
  }

  proof tidy_is_empty(owned)
  clock = try @clock.advance(owned)
  raised = clock.point_ahead_of(@clock) else panic("an event raises some count")
  digits = raised.digits()
  mark = Mark { count: clock.count(digits), digits: Frozen.of(digits) }
  made = Edit { setting, value, clock, mark }
  @clock = clock
  @edits.retain(kept => kept.setting != setting)
  @edits.push(made)
  made
}

// Records an event in a slice that has just been received, and then simplifies the clock over all
// that's now owned.
pub fn Replica.record_receipt(edit self, received: Slice, owned: Slice) {
  proved require is_tidy(received) and received is not :empty
  proved require every point: Point {
    if has_point(received, point) { has_point(owned, point) }
  }

  claim is_raised_within(@clock, old @clock, owned) and is_ahead(@clock, old @clock, received)
  claim @edits == old @edits

  advanced = @clock.advance(received) else panic("a slice that's handed over is never empty")
  @clock = advanced.simplify(owned)
}

// A replica that has seen an edit and doesn't hold it has seen it replaced.
pub spec fn has_dropped(replica: Replica, made: Edit) -> Bool {
  reaches(replica.clock, made.mark) and not any held in replica.edits { held.mark == made.mark }
}

pub spec fn is_merge(merged: [Edit], mine: Replica, theirs: Replica) -> Bool {
  opaque
  every made: Edit {
    merged.has(made)
      == ((mine.edits.has(made) and not has_dropped(theirs, made))
        or (theirs.edits.has(made) and not reaches(mine.clock, made.mark)))
  }
}

// Takes in all that another replica in the fleet has seen. Hundreds of devices can leave it with
// thousands of rivals, so it goes by their marks, and never compares one edit with another.
pub fn Replica.merge(edit self, other: Replica) {
  claim is_maximum(@clock, old @clock, other.clock)
  claim is_merge(@edits, old self, other)

  my_marks = @marks()  // These have all been reached, and are quicker to look up than the clock.
  their_marks = other.marks()
  unseen = other.edits.filter(made => not my_marks.has(made.mark) and not @has_reached(made.mark))
  @edits.retain(made => their_marks.has(made.mark) or not other.has_reached(made.mark))
  @edits.append(unseen)
  @clock = @clock.merge(other.clock)
}

fn Replica.marks(self) -> Set<Mark> { Set.of(@edits.map(made => made.mark)) }

pub fn Replica.has_reached(self, mark: Mark) -> Bool { @clock.count(mark.digits) >= mark.count }

// Each edit's value is listed under its setting, and nothing else is.
pub spec fn lists_values(values: Map<Text, List<Text>>, edits: [Edit]) -> Bool {
  (every made in edits {
    values.get(made.setting) is some(listed) and listed.has(made.value)
  })
    and every setting, listed in values {
      listed.size == edits.count(made => made.setting == setting) and every value in listed {
        any made in edits { made.setting == setting and made.value == value }
      }
    }
}

// Returns the values of each setting, with both in order.
pub fn Replica.values(self) -> Map<Text, List<Text>> {
  claim lists_values(result, @edits)

  var values = Map<Text, List<Text>>()
  in_order = @edits.sorted_by(made => (made.setting[..], made.value[..]))
  for at, made in in_order {
    invariant lists_values(values, in_order[..at])

    values.get_or_insert(made.setting, []).push(made.value)
  }

  values
}
