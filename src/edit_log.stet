// Every edit that a script has made, even those that are replaced or lost. An edit's number is its
// place in the log, and in the fleet's true history.
import ./edits { Edit, Mark }
import ./fleet { Fleet, first_name }
import ./history { History }
import ./point { Point, point_at }
import ./point_index { PointIndex, number_at }
import ./replica { Replica }
import ./slice { Slice, has_point }

pub data NamedEdit { name: Text, made: Edit }

pub type EditLog {
  pub readonly entries: List<NamedEdit>,  // oldest first
  pub readonly by_name: Map<Text, Int>,
  by_mark: Map<Mark, Int>,
  newest_by_point: PointIndex,
  indexed: Size,  // how many have been put in `newest_by_point`, which waits until it's needed
}
  // Each edit can be found by its name.
  claim every past in @entries { @by_name.has(past.name) }
  claim every name, number in @by_name {
    0 <= number < @entries.size and @entries[number].name == name
  }
  // Each point's marks only go up.
  claim every later, past in @entries { tops_earlier_marks(past.made.mark, @entries[..later]) }
  claim @indexed <= @entries.size and lists_newest(@newest_by_point, @entries[..@indexed])

// The log has every edit in the true history, in the same order.
pub spec fn EditLog.matches(self, history: History) -> Bool {
  @entries.size == history.edits.size
    and every number, past in @entries { past.made == history.edits[number].made }
}

pub spec fn tops_earlier_marks(mark: Mark, entries: [NamedEdit]) -> Bool {
  every earlier in entries {
    point_at(earlier.made.mark.digits) != point_at(mark.digits)
      or earlier.made.mark.count < mark.count
  }
}

// Each point that has a mark is listed with the edit whose mark is highest.
spec fn lists_newest(index: PointIndex, edits: [NamedEdit]) -> Bool {
  (every point: Point {
    if number_at(index, point) is some(number) {
      0 <= number < edits.size and point_at(edits[number].made.mark.digits) == point
    }
  })
    and every past in edits {
      number_at(index, point_at(past.made.mark.digits)) is some(newest)
        and past.made.mark.count <= edits[newest].made.mark.count
    }
}

pub fn EditLog.new() -> EditLog {
  EditLog { entries: [], by_name: Map(), by_mark: Map(), newest_by_point: :empty, indexed: 0 }
}

pub fn EditLog.add(edit self, take name: Text, take made: Edit) {
  proved require tops_earlier_marks(made.mark, @entries)

  @by_name[name] = @entries.size
  @by_mark[made.mark] = @entries.size
  @entries.push(NamedEdit { name, made })
}

// Returns the numbers of a replica's edits, in order of setting, and then oldest first.
pub fn EditLog.held_by(self, replica: Replica) -> List<Int> {
  var held = replica.edits.map(made => @by_mark[made.mark])
  held.sort_by(number => (@entries[number].made.setting[..], number))
  held
}

// Returns the numbers of the edits that no remaining device has seen, oldest first.
pub fn EditLog.lost_edits(self, fleet: Fleet) -> List<Int> {
  proved require @matches(fleet.history)
  claim every number: Int {
    result.has(number) == (0 <= number < fleet.history.edits.size and not fleet.remembers(number))
  }

  claim every at in 1..result.size { result[at - 1] < result[at] }

  var lost = List<Int>()
  for number, past in @entries {
    if not fleet.has_seen(past.made) { lost.push(number) }
  }

  lost
}

// Returns the newest edit that's recorded in the slice and that device 0 hasn't seen. Whoever has
// seen a point's newest edit has seen its earlier ones. This only changes the log's index.
pub fn EditLog.missed_edit(edit self, fleet: Fleet, slice: Slice) -> Int? {
  require fleet.devices.has(first_name)
  proved require @matches(fleet.history)
  claim @entries == old @entries
  claim (result is none) == fleet.is_caught_up(slice)
  claim if result is some(number) {
    0 <= number < @entries.size
      and has_point(slice, point_at(@entries[number].made.mark.digits))
      and not fleet.history.seen_by_device[first_name].has(number)
  }

  @update_index()
  replica = fleet.devices[first_name].replica
  in_slice = @newest_by_point.within(slice)
  in_slice.filter(number => not replica.has_seen(@entries[number].made)).max()
}

// This takes a step for each digit of each edit's mark, and most scripts never need it.
fn EditLog.update_index(edit self) {
  claim identical(self, EditLog {
    ..old self,
    newest_by_point: @newest_by_point,
    indexed: @entries.size,
  })

  for number in @indexed..@entries.size {
    // A point's marks only go up, so each edit is the newest so far at its point.
    invariant lists_newest(@newest_by_point, @entries[..number])

    @newest_by_point.put(@entries[number].made.mark.digits, number)
  }

  @indexed = @entries.size
}
