// A clock gives each point on the number line a count: the event half of an interval tree clock.
// A device only ever raises the counts in its own slice.
//
// This follows "Interval Tree Clocks" by Almeida, Baquero and Fonte (2008). The trees have the
// same shape as theirs, but each leaf holds its whole count, and not an offset from its parent's.
import ./point { Point }

pub type TreeClock = flat(Int) | halves(TreeClock, TreeClock)

pub type Order = same | before | after | concurrent

// Every claim about a clock is in terms of its count at each point.
pub spec fn count_at(clock: TreeClock, point: Point) -> Int {
  match clock {
    :flat(count) => count
    :halves(left, right) =>
      count_at(if point.is_in_right_half() { right } else { left }, point.within_half())
  }
}

pub spec fn is_at_most(a: TreeClock, b: TreeClock) -> Bool {
  every point: Point { count_at(a, point) <= count_at(b, point) }
}

pub spec fn is_maximum(top: TreeClock, a: TreeClock, b: TreeClock) -> Bool {
  every point: Point {
    count_at(top, point) == max(count_at(a, point), count_at(b, point))
  }
}

// Puts two halves side by side, and merges them if they have the same count throughout.
fn from_halves(take left: TreeClock, take right: TreeClock) -> TreeClock {
  claim every point: Point {
    count_at(result, point) == count_at(:halves(old left, old right), point)
  }

  if left is :flat(a) and right is :flat(b) and a == b { return left }
  :halves(left, right)
}

fn TreeClock.left(self) -> read TreeClock {
  if self is :halves(left, _) { left } else { self }
}

fn TreeClock.right(self) -> read TreeClock {
  if self is :halves(_, right) { right } else { self }
}

// Tells the prover where each half's points are on the whole line.
proof fn halves_of(clock: TreeClock) {
  claim every point: Point {
    count_at(clock.left(), point) == count_at(clock, :left(point))
  }

  claim every point: Point {
    count_at(clock.right(), point) == count_at(clock, :right(point))
  }
}

// Whether `other` has seen all that this clock has.
pub fn TreeClock.is_covered_by(self, other: TreeClock) -> Bool {
  claim result == is_at_most(self, other)

  proof halves_of(self)
  proof halves_of(other)
  if self is :flat(a) and other is :flat(b) { return a <= b }
  @left().is_covered_by(other.left()) and @right().is_covered_by(other.right())
}

pub fn TreeClock.compare(self, other: TreeClock) -> Order {
  claim (result is :same | :before) == is_at_most(self, other)
  claim (result is :same | :after) == is_at_most(other, self)

  match (@is_covered_by(other), other.is_covered_by(self)) {
    (true, true) => :same
    (true, false) => :before
    (false, true) => :after
    (false, false) => :concurrent
  }
}

// Returns the clock that has seen just what these two have.
pub fn TreeClock.merge(self, other: TreeClock) -> TreeClock {
  claim is_maximum(result, self, other)

  if self is :flat(a) and other is :flat(b) { return :flat(max(a, b)) }
  from_halves(@left().merge(other.left()), @right().merge(other.right()))
}

// The clock's size: how many counts it stores.
pub fn TreeClock.counters(self) -> Int {
  match self {
    :flat(_) => 1
    :halves(left, right) => left.counters() + right.counters()
  }
}
