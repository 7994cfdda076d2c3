// A clock gives each point on the number line a count: the event half of an interval tree clock.
// A device only ever raises the counts in its own slice.
//
// This follows "Interval Tree Clocks" by Almeida, Baquero and Fonte (2008). The trees have the
// same shape as theirs, but each leaf holds its whole count, and not an offset from its parent's.
//
// Trunks are a speed-up for deep trees, and change no answer. An operation that meets one, or meets
// a slice's `within`, hands over to its `deep_` twin in clock/trunks.stet. To follow the algorithm,
// skip those lines.
import ./point { Digits, Point, after, intervals_nest, point_at, shared_digits, trimmed }
import ./slice { Slice, has_point }

part clock/lemmas, clock/reading, clock/trunks

// Every message and edit has a clock, so copies share their branches. A trunk's crown isn't flat.
pub type TreeClock =
  | flat(Int)
  | halves(Frozen<TreeClock>, Frozen<TreeClock>)
  | trunk(Frozen<Trunk>, crown: Frozen<TreeClock>)

pub type Order = same | before | after | concurrent

// Every claim about a clock is in terms of its count at each point.
pub spec fn count_at(clock: TreeClock, point: Point) -> Int {
  match clock {
    :flat(count) => count
    :halves(left, right) =>
      count_at(if point.is_in_right_half() { right } else { left }, point.within_half())
    :trunk(trunk, crown) => {
      steps = point.steps_along(trunk.path)
      if steps == trunk.path.size { return count_at(crown, point.below(steps)) }
      count_at(trunk.sides[steps], point.below(steps + 1))
    }
  }
}

pub spec fn is_at_most(a: TreeClock, b: TreeClock) -> Bool {
  every point: Point { count_at(a, point) <= count_at(b, point) }
}

pub spec fn is_maximum(top: TreeClock, a: TreeClock, b: TreeClock) -> Bool {
  every point: Point {
    count_at(top, point) == max(count_at(a, point), count_at(b, point))
  }
}

// Whether `a` has a higher count than `b` somewhere in the slice.
pub spec fn is_ahead(a: TreeClock, b: TreeClock, slice: Slice) -> Bool {
  any point: Point {
    has_point(slice, point) and count_at(a, point) > count_at(b, point)
  }
}

// No count has fallen, and those outside the slice are as they were.
pub spec fn is_raised_within(now: TreeClock, was: TreeClock, slice: Slice) -> Bool {
  every point: Point {
    if has_point(slice, point) {
      count_at(now, point) >= count_at(was, point)
    } else {
      count_at(now, point) == count_at(was, point)
    }
  }
}

pub spec fn leaf_count(clock: TreeClock) -> Int {
  claim result >= 1

  match clock {
    :flat(_) => 1
    :halves(left, right) => leaf_count(left) + leaf_count(right)
    :trunk(trunk, crown) => leaves_in(trunk.sides) + leaf_count(crown)
  }
}

// --- Compare ---

// Whether `other` has seen all that this clock has.
pub fn TreeClock.is_covered_by(self, other: TreeClock) -> Bool {
  claim result == is_at_most(self, other)
  decreases (node_count(self) + node_count(other), 1)

  if self is :flat(a) and other is :flat(b) { return a <= b }
  if either_has_trunk(self, other) { return @deep_is_covered_by(other) }
  proof halves_of(self)
  @left().is_covered_by(other.left()) and @right().is_covered_by(other.right())
}

pub fn TreeClock.compare(self, other: TreeClock) -> Order {
  claim (result is :same | :before) == is_at_most(self, other)
  claim (result is :same | :after) == is_at_most(other, self)

  match (@is_covered_by(other), other.is_covered_by(self)) {
    (true, true) => :same
    (true, false) => :before
    (false, true) => :after
    (false, false) => :concurrent
  }
}

// Whether this clock has seen something happen in the slice that `other` hasn't.
pub fn TreeClock.is_ahead_of(self, other: TreeClock, slice: Slice) -> Bool {
  claim result == is_ahead(self, other, slice)

  if self is not :trunk(_, _) {
    proof halves_of(self)
  }

  match slice {
    :empty => false
    :whole => not @is_covered_by(other)
    :halves(_, _) if either_has_trunk(self, other) => @deep_is_ahead_of(other, slice)
    :halves(left, right) =>
      @left().is_ahead_of(other.left(), left) or @right().is_ahead_of(other.right(), right)
    :within(_, _) => @deep_is_ahead_of(other, slice)
  }
}

// --- Merge ---

// Returns the clock that has seen just what these two have. The paper calls this "join".
pub fn TreeClock.merge(self, other: TreeClock) -> TreeClock {
  claim is_maximum(result, self, other)
  claim if self is :flat(_) and is_at_most(other, self) { result == self }

  // It returns for any two clocks, unless the stack or memory runs out.
  claim terminates
  claim never panics except ["deep recursion", "deep values"]

  // A new clone shares the whole of its parent's clock.
  if self is :flat(_) and @compare(other) is :before { return other }
  @raised_to(other) else self
}

// Returns none if `other` adds nothing. Stranded slices can give a clock thousands of counts that
// never change again, so the branches that stay as they were are shared, and not built anew.
fn TreeClock.raised_to(self, other: TreeClock) -> TreeClock? {
  claim (result is none) == is_at_most(other, self)
  claim if result is some(raised) { is_maximum(raised, self, other) }
  decreases (node_count(self) + node_count(other), 2)

  if self is :flat(a) and other is :flat(b) {
    return if a < b { other } else { none }
  }

  if either_has_trunk(self, other) { return @deep_raised_to(other) }
  proof halves_of(other)
  left = @left().raised_to(other.left())
  right = @right().raised_to(other.right())
  if left is none and right is none { return none }
  @with_halves(left, right)
}

// Merges with `other` in the slice, and keeps this clock's counts everywhere else.
pub fn TreeClock.merge_within(self, other: TreeClock, slice: Slice) -> TreeClock {
  claim is_raised_within(result, self, slice) and not is_ahead(other, result, slice)

  match slice {
    :empty => self
    :whole => @merge(other)
    :halves(_, _) if either_has_trunk(self, other) => @deep_merge_within(other, slice)
    :halves(left, right) => from_halves(
      @left().merge_within(other.left(), left),
      @right().merge_within(other.right(), right),
    )
    :within(_, _) => @deep_merge_within(other, slice)
  }
}

// --- Record an event, by fill or by grow ---

// Records a new event in the owner's slice, by simplifying the tree if it can. Returns none if the
// slice is empty.
pub fn TreeClock.advance(self, owned: Slice) -> TreeClock? {
  claim if result is some(next) {
    is_raised_within(next, self, owned) and is_ahead(next, self, owned)
  }

  claim if owned is :whole { result is some(:flat(_)) }

  claim if result is none {
    every point: Point { not has_point(owned, point) }
  }

  if @simplified(owned).clock is some(simpler) and simpler.is_ahead_of(self, owned) {
    return simpler
  }

  (try @grow(owned)).clock
}

// Raises counts in the owner's slice to match their neighbors, so that branches merge. The paper
// calls this "fill".
pub fn TreeClock.simplify(self, owned: Slice) -> TreeClock {
  claim is_raised_within(result, self, owned)
  claim leaf_count(result) <= leaf_count(self)
  claim if owned is :whole { result is :flat(_) }

  @simplified(owned).clock else self
}

// The clock is none if it stays as it was. Finding `lowest` again at each level would take time for
// the square of the tree's depth.
type Simplified { clock: TreeClock?, lowest: Int }

fn TreeClock.simplified(self, owned: Slice) -> Simplified {
  spec clock = result.clock else self
  claim is_raised_within(clock, self, owned) and leaf_count(clock) <= leaf_count(self)
  claim if owned is :whole { clock is :flat(_) }
  claim if self is :flat(_) { result.clock is none }

  if self is :flat(_) { return @unchanged() }
  match owned {
    :empty => @unchanged()
    :whole => @level(@highest())
    :halves(_, _) if self is :trunk(_, _) => @deep_simplified(owned)
    :halves(:whole, owned_right) => {
      neighbor = @right().simplified(owned_right)
      @side_by_side(@left().level(neighbor.lowest), neighbor)
    }
    :halves(owned_left, :whole) => {
      neighbor = @left().simplified(owned_left)
      @side_by_side(neighbor, @right().level(neighbor.lowest))
    }
    :halves(owned_left, owned_right) =>
      @side_by_side(@left().simplified(owned_left), @right().simplified(owned_right))
    :within(_, _) => @deep_simplified(owned)
  }
}

fn TreeClock.unchanged(self) -> Simplified { Simplified { clock: none, lowest: @lowest() } }

// Raises all of a clock to its highest count, or to `at_least`.
fn TreeClock.level(self, at_least: Int) -> Simplified {
  count = max(@highest(), at_least)
  Simplified { clock: if self == :flat(count) { none } else { :flat(count) }, lowest: count }
}

fn TreeClock.side_by_side(self, take left: Simplified, take right: Simplified) -> Simplified {
  proved require self is not :trunk(_, _)

  lowest = min(left.lowest, right.lowest)
  if left.clock is none and right.clock is none { return Simplified { clock: none, lowest } }
  Simplified { clock: @with_halves(left.clock, right.clock), lowest }
}

// A clock with one interval raised.
type Growth { clock: TreeClock, cost: Cost }

// How many branches it takes to raise an interval, and how deep that is. Branches count first.
type Cost { added_branches: Int, depth: Int }

Cost is Ordered

fn Cost.plus(self, added_branches: Int, depth: Int) -> Cost {
  Cost { added_branches: @added_branches + added_branches, depth: @depth + depth }
}

// Raises the interval of the slice that costs least, or returns none if the slice is empty.
fn TreeClock.grow(self, owned: Slice) -> Growth? {
  claim if result is some(growth) {
    is_raised_within(growth.clock, self, owned) and is_ahead(growth.clock, self, owned)
  }

  claim if owned is :whole { result is some(growth) and growth.clock is :flat(_) }

  claim if result is none {
    every point: Point { not has_point(owned, point) }
  }

  proof slice_halves(owned)
  match owned {
    :empty => none
    :whole => Growth { clock: :flat(@highest() + 1), cost: Cost { added_branches: 0, depth: 0 } }
    :halves(_, _) if self is :trunk(_, _) => @deep_grow(owned)
    :halves(owned_left, owned_right) => {
      added = if self is :flat(_) { 1 } else { 0 }
      in_left = @left().grow(owned_left)
      in_right = @right().grow(owned_right)
      if in_left is some(left) and not (in_right is some(right) and right.cost < left.cost) {
        return Growth { clock: @with_halves(left.clock, none), cost: left.cost.plus(added, 1) }
      }

      right = try in_right
      Growth { clock: @with_halves(none, right.clock), cost: right.cost.plus(added, 1) }
    }
    :within(_, _) => @deep_grow(owned)
  }
}

// --- Halves ---

// Each half of a flat clock is the same flat clock.
fn TreeClock.left(self) -> read TreeClock {
  proved require self is not :trunk(_, _)

  if self is :halves(left, _) { left } else { self }
}

fn TreeClock.right(self) -> read TreeClock {
  proved require self is not :trunk(_, _)

  if self is :halves(_, right) { right } else { self }
}

// Puts two halves side by side, and merges them if they have the same count throughout.
fn from_halves(take left: TreeClock, take right: TreeClock) -> TreeClock {
  claim every point: Point {
    count_at(result, point) == count_at(:halves(old left, old right), point)
  }

  claim leaf_count(result) <= leaf_count(old left) + leaf_count(old right)

  if left is :flat(a) and right is :flat(b) and a == b { return left }
  :halves(Frozen.of(left), Frozen.of(right))
}

// Puts new halves in place of either or both of a clock's, and shares one that stays.
fn TreeClock.with_halves(self, take left: TreeClock?, take right: TreeClock?) -> TreeClock {
  proved require self is not :trunk(_, _)
  spec new_left = old left else @left()
  spec new_right = old right else @right()
  claim has_same_counts(result, :halves(new_left, new_right))
  claim leaf_count(result) <= leaf_count(new_left) + leaf_count(new_right)

  if self is :halves(kept_left, kept_right) {
    if right is none and left is some(new) and new is not :flat(_) {
      return :halves(Frozen.of(new), kept_right)
    }

    if left is none and right is some(new) and new is not :flat(_) {
      return :halves(kept_left, Frozen.of(new))
    }
  }

  from_halves(left else @left(), right else @right())
}
