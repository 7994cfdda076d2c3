import random
import ./slice { stride }

// The plain version of a clock: a count for each eighth of the line.
type Count = Int where 0 <= it <= 2
type Cells = [Count; 8]

fn clock_of(cells: [Int]) -> TreeClock {
  if cells.all(count => count == cells[0]) { return :flat(cells[0]) }
  :halves(
    Frozen.of(clock_of(cells[..cells.size / 2])),
    Frozen.of(clock_of(cells[cells.size / 2..])),
  )
}

fn counts(cells: Cells) -> List<Int> { cells.map(count => Int(count)) }

test "each way that two clocks can compare" {
  expect clock_of([1, 2]).compare(clock_of([1, 2])) == :same
  expect clock_of([1, 1]).compare(clock_of([1, 2])) == :before
  expect clock_of([2, 2]).compare(clock_of([1, 2])) == :after
  expect clock_of([2, 1]).compare(clock_of([1, 2])) == :concurrent
}

test "a merged clock is as small as it can be" (a: Cells, b: Cells) {
  highest = List.filled_by(8, i => max(Int(a[i]), Int(b[i])))
  expect clock_of(counts(a)).merge(clock_of(counts(b))) == clock_of(highest)
}

test "a clock's size is its number of counts" {
  expect clock_of([3, 3, 3, 3]).counters() == 1
  expect clock_of([3, 3, 1, 2]).counters() == 3
}

const left_half: Slice = :halves(:whole, :empty)
const last_quarter: Slice = :halves(:empty, :halves(:empty, :whole))

test "a merge within a slice takes in nothing from outside it" {
  expect clock_of([1, 4, 0, 0]).merge_within(clock_of([3]), left_half) == clock_of([3, 4, 0, 0])
  expect clock_of([1, 1, 2, 0]).merge_within(clock_of([5, 2]), last_quarter) == clock_of([1, 2])
}

test "an event raises only its owner's slice" {
  expect clock_of([0]).advance(left_half) == clock_of([1, 0])
  expect clock_of([4]).advance(last_quarter) == clock_of([4, 4, 4, 5])
  expect clock_of([4]).advance(:empty) is none
}

test "an event catches up with a neighbor if that shrinks the tree" {
  expect clock_of([1, 2, 7, 7]).advance(left_half) == :flat(7)
  expect clock_of([1, 1, 9, 3]).advance(last_quarter) == clock_of([1, 1, 9, 9])
  expect clock_of([1, 5, 2, 3]).advance(:whole) == :flat(5)
}

test "an event adds no branch if the slice has a count of its own already" {
  second_quarter = Slice.halves(:halves(:empty, :whole), :empty)
  pieces = second_quarter.union(last_quarter)
  expect clock_of([0, 0, 0, 1]).advance(pieces) == clock_of([0, 0, 0, 2])
  expect clock_of([0, 1, 0, 0]).advance(pieces) == clock_of([0, 2, 0, 0])
}

test "simplifying doesn't count as an event if there's nothing to merge" {
  expect clock_of([5, 2]).simplify(left_half) == clock_of([5, 2])
  expect clock_of([2, 5]).simplify(left_half) == :flat(5)
}

fn plain_slice(owned: Slice) -> Slice {
  match owned {
    :empty | :whole => owned
    :halves(left, right) => :halves(plain_slice(left), plain_slice(right))
    :within(path, inner) => slice.spelled_out(path, plain_slice(inner))
  }
}

fn plain_clock(clock: TreeClock) -> TreeClock {
  :halves(left, right) = clock.opened() else return clock
  :halves(Frozen.of(plain_clock(left)), Frozen.of(plain_clock(right)))
}

// A slice and a clock that may have trunks, beside the same clock with none.
type Owner { owned: Slice, clock: TreeClock, plain: TreeClock }

fn Owner.advance(edit self) {
  next = @clock.advance(@owned) else panic("an owner has a slice")
  plain = @plain.advance(plain_slice(@owned)) else panic("an owner has a slice")
  expect next.point_ahead_of(@clock) == plain.point_ahead_of(@plain)
  @clock = next
  @plain = plain
}

fn Owner.clone(edit self) -> Owner {
  (kept, given) = @owned.split()
  @owned = kept
  Owner { ..self, owned: given }
}

// Claims give a clock's counts only loosely, but the sizes and marks that are printed need more.
test "trunks make no difference to a clock's shape" (seed: Int) {
  set_time_limit(120s)
  var rng = random.new(seed)
  var owners: List<Owner> = [Owner { owned: :whole, clock: :flat(0), plain: :flat(0) }]
  for _ in 0..stride * rng.between(1, 2) - rng.below(4) {
    var child = owners[0].clone()
    if rng.chance(0.5) { swap(edit child, edit owners[0]) }
    if rng.chance(0.1) { owners[0].advance() }
    owners.push(child)
  }

  // The deepest owners come first, and are busiest.
  owners[1..].reverse()
  for _ in 0..80 {
    a = rng.below(min(owners.size, 6))
    b = rng.below(if rng.chance(0.7) { min(owners.size, 6) } else { owners.size })
    other = copy owners[b]
    edit owner = owners[a]
    expect owner.clock.compare(other.clock) == owner.plain.compare(other.plain)
    match rng.below(6) {
      0 | 1 => owner.advance()
      2 => {
        owner.clock = owner.clock.merge(other.clock)
        owner.plain = owner.plain.merge(other.plain)
      }
      3 => {
        child = owner.clone()
        owners.insert(0, child)
      }
      _ if a == b => {}
      _ => {
        owner.owned = owner.owned.union(other.owned)
        owner.clock = owner.clock.merge_within(other.clock, other.owned).simplify(owner.owned)
        owner.plain = owner.plain.merge_within(other.plain, plain_slice(other.owned))
          .simplify(plain_slice(owner.owned))
        _ = owners.remove(b)
      }
    }

    expect owners.first_items(7).all(kept => plain_clock(kept.clock) == kept.plain)
    expect owners[0].clock.counters() == owners[0].plain.counters()
  }
}

test "an event in a deep slice leaves the trunk above it as it was" {
  var owned = Slice.whole
  for _ in 0..stride + 1 { owned = owned.split().1 }
  first = TreeClock.flat(0).advance(owned) else panic("the slice isn't empty")
  expect first is :trunk(trunk, _)
    and first.advance(owned) is some(:trunk(same, _))
    and same == trunk
  expect first.counters() == stride + 2
}
