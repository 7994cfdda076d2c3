// The plain version of a clock: a count for each eighth of the line.
type Count = Int where 0 <= it <= 2
type Cells = [Count; 8]

fn clock_of(cells: [Int]) -> TreeClock {
  if cells.all(count => count == cells[0]) { return :flat(cells[0]) }
  :halves(clock_of(cells[..cells.size / 2]), clock_of(cells[cells.size / 2..]))
}

fn counts(cells: Cells) -> List<Int> { cells.map(count => Int(count)) }

test "each way that two clocks can compare" {
  expect clock_of([1, 2]).compare(clock_of([1, 2])) == :same
  expect clock_of([1, 1]).compare(clock_of([1, 2])) == :before
  expect clock_of([2, 2]).compare(clock_of([1, 2])) == :after
  expect clock_of([2, 1]).compare(clock_of([1, 2])) == :concurrent
}

test "a merged clock is as small as it can be" (a: Cells, b: Cells) {
  highest = List.filled_by(8, i => max(Int(a[i]), Int(b[i])))
  expect clock_of(counts(a)).merge(clock_of(counts(b))) == clock_of(highest)
}

test "a clock's size is its number of counts" {
  expect clock_of([3, 3, 3, 3]).counters() == 1
  expect clock_of([3, 3, 1, 2]).counters() == 3
}
