// One device's copy of the shared settings.
import ./clock { TreeClock, count_at, is_ahead, is_at_most, is_maximum, is_raised_within }
import ./point { Point }
import ./slice { Slice, has_point, is_tidy, tidy_is_empty }

// `clock` is the device's clock just after it made the edit, which raised the count at `mark`.
pub data Edit { value: Text, setting: Text, clock: TreeClock, mark: Frozen<Point> }

// `edits` has those that nothing has replaced yet. Several for one setting are a conflict.
pub type Replica { pub readonly clock: TreeClock, pub readonly edits: List<Edit> }
  claim every a in @edits {
    every b in @edits { not is_replacement(a, b) }
  }
  // No edit is held twice, which would show it as its own rival.
  claim @edits.all_distinct(made => made)

pub fn Replica.new() -> Replica { Replica { clock: :flat(0), edits: [] } }

pub spec fn is_replacement(later: Edit, earlier: Edit) -> Bool {
  opaque
  later.setting == earlier.setting
    and is_at_most(earlier.clock, later.clock)
    and not is_at_most(later.clock, earlier.clock)
}

// A clock that hasn't seen an edit falls short at its mark, which saves comparing most whole trees.
fn Edit.replaces(self, other: Edit) -> Bool {
  claim result == is_replacement(self, other)

  @setting == other.setting
    and @clock.count(other.mark) >= other.clock.count(other.mark)
    and @clock.compare(other.clock) is :after
}

// Gives the setting a new value, which settles any conflict that this replica has for it. Returns
// none if the slice is empty.
pub fn Replica.set(edit self, owned: Slice, setting: Str, value: Str) -> Edit? {
  claim if is_tidy(owned) { (result is none) == (owned is :empty) }
  claim if result is none { self == old self }
  claim if result is some(made) {
    made.setting == setting
      and made.value == value
      and made.clock == @clock
      and is_raised_within(@clock, old @clock, owned)
      and count_at(@clock, made.mark) > count_at(old @clock, made.mark)
      and @edits == (old @edits).filter(kept => kept.setting != setting) + [made]
  }

  proof tidy_is_empty(owned)
  clock = try @clock.advance(owned)
  mark = clock.point_ahead_of(@clock) else panic("an event raises some count")
  made = Edit { setting, value, clock, mark: Frozen.of(mark) }
  @clock = clock
  @edits.retain(kept => kept.setting != setting)
  prove every kept in @edits {
    not is_replacement(made, kept) and not is_replacement(kept, made)
  }

  @edits.push(made)
  made
}

// Records an event in a slice that has just been received, and then simplifies the clock over all
// that's now owned.
pub fn Replica.record_receipt(edit self, received: Slice, owned: Slice) {
  proved require is_tidy(received) and received is not :empty
  proved require every point: Point {
    if has_point(received, point) { has_point(owned, point) }
  }

  claim is_raised_within(@clock, old @clock, owned) and is_ahead(@clock, old @clock, received)
  claim @edits == old @edits

  advanced = @clock.advance(received) else panic("a slice that's handed over is never empty")
  @clock = advanced.simplify(owned)
}

// An edit is only dropped for one that replaces it, and none is made up.
pub spec fn is_merge(merged: [Edit], a: [Edit], b: [Edit]) -> Bool {
  opaque
  (every mine in a {
    merged.has(mine) or any theirs in b { is_replacement(theirs, mine) }
  })
    and (every theirs in b {
      merged.has(theirs) or any mine in a { is_replacement(mine, theirs) }
    })
    and every kept in merged { a.has(kept) or b.has(kept) }
}

// Takes in all that another replica has seen.
pub fn Replica.merge(edit self, other: Replica) {
  claim is_maximum(@clock, old @clock, other.clock)
  claim is_merge(@edits, old @edits, other.edits)

  unseen = other.edits.filter(theirs => not @edits.has(theirs))
  added = unseen.filter(theirs => not @edits.any(mine => mine.replaces(theirs)))
  @edits.retain(mine => not added.any(theirs => theirs.replaces(mine)))
  @edits.append(added)
  @clock = @clock.merge(other.clock)
}

// Each edit's value is listed under its setting, and nothing else is.
pub spec fn lists_values(values: Map<Text, List<Text>>, edits: [Edit]) -> Bool {
  (every made in edits {
    values.get(made.setting) is some(listed) and listed.has(made.value)
  })
    and every setting, listed in values {
      listed.size == edits.count(made => made.setting == setting) and every value in listed {
        any made in edits { made.setting == setting and made.value == value }
      }
    }
}

// Returns the values of each setting, with both in order.
pub fn Replica.values(self) -> Map<Text, List<Text>> {
  claim lists_values(result, @edits)

  var values = Map<Text, List<Text>>()
  in_order = @edits.sorted_by(made => (made.setting[..], made.value[..]))
  for at, made in in_order {
    invariant lists_values(values, in_order[..at])

    values.get_or_insert(made.setting, []).push(made.value)
  }

  values
}
