// The plain version of a clock: a count for each eighth of the line.
type Count = Int where 0 <= it <= 2
type Cells = [Count; 8]

fn clock_of(cells: [Int]) -> TreeClock {
  if cells.all(count => count == cells[0]) { return :flat(cells[0]) }
  :halves(
    Frozen.of(clock_of(cells[..cells.size / 2])),
    Frozen.of(clock_of(cells[cells.size / 2..])),
  )
}

fn counts(cells: Cells) -> List<Int> { cells.map(count => Int(count)) }

test "each way that two clocks can compare" {
  expect clock_of([1, 2]).compare(clock_of([1, 2])) == :same
  expect clock_of([1, 1]).compare(clock_of([1, 2])) == :before
  expect clock_of([2, 2]).compare(clock_of([1, 2])) == :after
  expect clock_of([2, 1]).compare(clock_of([1, 2])) == :concurrent
}

test "a merged clock is as small as it can be" (a: Cells, b: Cells) {
  highest = List.filled_by(8, i => max(Int(a[i]), Int(b[i])))
  expect clock_of(counts(a)).merge(clock_of(counts(b))) == clock_of(highest)
}

test "a clock's size is its number of counts" {
  expect clock_of([3, 3, 3, 3]).counters() == 1
  expect clock_of([3, 3, 1, 2]).counters() == 3
}

const left_half: Slice = :halves(:whole, :empty)
const last_quarter: Slice = :halves(:empty, :halves(:empty, :whole))

test "a merge within a slice takes in nothing from outside it" {
  expect clock_of([1, 4, 0, 0]).merge_within(clock_of([3]), left_half) == clock_of([3, 4, 0, 0])
  expect clock_of([1, 1, 2, 0]).merge_within(clock_of([5, 2]), last_quarter) == clock_of([1, 2])
}

test "an event raises only its owner's slice" {
  expect clock_of([0]).advance(left_half) == clock_of([1, 0])
  expect clock_of([4]).advance(last_quarter) == clock_of([4, 4, 4, 5])
  expect clock_of([4]).advance(:empty) is none
}

test "an event catches up with a neighbor if that shrinks the tree" {
  expect clock_of([1, 2, 7, 7]).advance(left_half) == :flat(7)
  expect clock_of([1, 1, 9, 3]).advance(last_quarter) == clock_of([1, 1, 9, 9])
  expect clock_of([1, 5, 2, 3]).advance(:whole) == :flat(5)
}

test "an event adds no branch if the slice has a count of its own already" {
  second_quarter = Slice.halves(:halves(:empty, :whole), :empty)
  pieces = second_quarter.union(last_quarter)
  expect clock_of([0, 0, 0, 1]).advance(pieces) == clock_of([0, 0, 0, 2])
  expect clock_of([0, 1, 0, 0]).advance(pieces) == clock_of([0, 2, 0, 0])
}

test "simplifying doesn't count as an event if there's nothing to merge" {
  expect clock_of([5, 2]).simplify(left_half) == clock_of([5, 2])
  expect clock_of([2, 5]).simplify(left_half) == :flat(5)
}
