// What only the proofs about clocks use.
part of clock

spec fn has_same_counts(a: TreeClock, b: TreeClock) -> Bool {
  every point: Point { count_at(a, point) == count_at(b, point) }
}

// Tells the prover where each half's points are on the whole line.
proof fn halves_of(clock: TreeClock) {
  require clock is not :trunk(_, _)
  claim every point: Point {
    count_at(clock.left(), point) == count_at(clock, :left(point))
  }

  claim every point: Point {
    count_at(clock.right(), point) == count_at(clock, :right(point))
  }
}

proof fn slice_halves(slice: Slice) {
  claim if slice is :halves(left, right) {
    (every point: Point { has_point(left, point) == has_point(slice, :left(point)) })
      and every point: Point { has_point(right, point) == has_point(slice, :right(point)) }
  }
}

// The count at a point of a clock that has this trunk and crown.
spec fn count_in(path: [u8], sides: [TreeClock], crown: TreeClock, point: Point) -> Int {
  require sides.size == path.size

  steps = point.steps_along(path)
  if steps == path.size { return count_at(crown, point.below(steps)) }
  count_at(sides[steps], point.below(steps + 1))
}

spec fn leaves_in(sides: [TreeClock]) -> Int { sides.sum(side => leaf_count(side)) }

spec fn are_sides_at_most(a: [TreeClock], b: [TreeClock]) -> Bool {
  a.size == b.size and every at, side in a { is_at_most(side, b[at]) }
}

// Two clocks that are aligned to one path can be compared by their sides and their crowns.
proof fn compare_aligned(a: Aligned, b: Aligned) {
  require a.trunk.path == b.trunk.path
  claim is_at_most(a.clock(), b.clock())
    == (are_sides_at_most(a.trunk.sides, b.trunk.sides) and is_at_most(a.crown, b.crown))

  path = a.trunk.path
  prove every point: Point {
    count_at(a.crown, point) == count_at(a.clock(), point.in_interval(path))
  }

  prove every at, side in a.trunk.sides {
    every point: Point {
      count_at(side, point) == count_at(a.clock(), point.beside(path, at))
    }
  }
}

spec fn node_count(clock: TreeClock) -> Int {
  claim result >= 0

  match clock {
    :flat(_) => 0
    :halves(left, right) => 1 + node_count(left) + node_count(right)
    :trunk(trunk, crown) => 1 + trunk.sides.sum(side => 1 + node_count(side)) + node_count(crown)
  }
}

spec fn nodes_in(sides: [TreeClock]) -> Int { sides.sum(side => node_count(side)) }

spec fn are_no_larger(sides: [TreeClock], crown: TreeClock, whole: TreeClock) -> Bool {
  nodes_in(sides) + node_count(crown) <= node_count(whole)
}

// The half of a clock that a digit picks.
spec fn half_of(clock: TreeClock, digit: u8) -> TreeClock {
  claim every point: Point {
    if point.is_in_right_half() == (digit == 1) {
      count_at(result, point.within_half()) == count_at(clock, point)
    }
  }

  claim if clock is :flat(_) { result == clock } else { node_count(result) < node_count(clock) }

  match clock {
    :flat(_) => clock
    :halves(left, right) => if digit == 1 { right } else { left }
    :trunk(trunk, crown) => {
      first = trunk.path.first() else return half_of(crown, digit)
      if (first == 1) != (digit == 1) { return trunk.sides[0] }
      :trunk(Trunk { path: trunk.path[1..], sides: trunk.sides[1..] }, crown)
    }
  }
}

// The plain version of `merge`. Claims use this, so that they don't lean on the code that they
// check.
pub spec fn maximum(a: TreeClock, b: TreeClock) -> TreeClock {
  claim is_maximum(result, a, b)
  decreases node_count(a) + node_count(b)

  if a is :flat(m) and b is :flat(n) { return :flat(max(m, n)) }
  :halves(maximum(half_of(a, 0), half_of(b, 0)), maximum(half_of(a, 1), half_of(b, 1)))
}
