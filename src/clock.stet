// A clock gives each point on the number line a count: the event half of an interval tree clock.
// A device only ever raises the counts in its own slice.
//
// This follows "Interval Tree Clocks" by Almeida, Baquero and Fonte (2008). The trees have the
// same shape as theirs, but each leaf holds its whole count, and not an offset from its parent's.
import ./point { Digits, Point, after, intervals_nest, point_at, shared_digits, trimmed }
import ./slice { Slice, has_point }

// Every message and edit has a clock, so copies share their branches. A trunk's crown isn't flat.
pub type TreeClock =
  | flat(Int)
  | halves(Frozen<TreeClock>, Frozen<TreeClock>)
  | trunk(Frozen<Trunk>, crown: Frozen<TreeClock>)

// Many levels of a tree at once, on the way to a deep slice. At each level, the path's digit picks
// the half that leads on to the crown, and the other half is that level's side. An event in the
// crown leaves a trunk as it is, so it's shared by many clocks, and needn't be read to merge them.
pub type Trunk { path: Frozen<Digits>, sides: List<TreeClock> } where sides.size == path.size

pub type Order = same | before | after | concurrent

// Every claim about a clock is in terms of its count at each point.
pub spec fn count_at(clock: TreeClock, point: Point) -> Int {
  match clock {
    :flat(count) => count
    :halves(left, right) =>
      count_at(if point.is_in_right_half() { right } else { left }, point.within_half())
    :trunk(trunk, crown) => {
      steps = point.steps_along(trunk.path)
      if steps == trunk.path.size { return count_at(crown, point.below(steps)) }
      count_at(trunk.sides[steps], point.below(steps + 1))
    }
  }
}

pub spec fn is_at_most(a: TreeClock, b: TreeClock) -> Bool {
  every point: Point { count_at(a, point) <= count_at(b, point) }
}

pub spec fn is_maximum(top: TreeClock, a: TreeClock, b: TreeClock) -> Bool {
  every point: Point {
    count_at(top, point) == max(count_at(a, point), count_at(b, point))
  }
}

// Whether `a` has a higher count than `b` somewhere in the slice.
pub spec fn is_ahead(a: TreeClock, b: TreeClock, slice: Slice) -> Bool {
  any point: Point {
    has_point(slice, point) and count_at(a, point) > count_at(b, point)
  }
}

// No count has fallen, and those outside the slice are as they were.
pub spec fn is_raised_within(now: TreeClock, was: TreeClock, slice: Slice) -> Bool {
  every point: Point {
    if has_point(slice, point) {
      count_at(now, point) >= count_at(was, point)
    } else {
      count_at(now, point) == count_at(was, point)
    }
  }
}

spec fn has_same_counts(a: TreeClock, b: TreeClock) -> Bool {
  every point: Point { count_at(a, point) == count_at(b, point) }
}

// Puts two halves side by side, and merges them if they have the same count throughout.
fn from_halves(take left: TreeClock, take right: TreeClock) -> TreeClock {
  claim every point: Point {
    count_at(result, point) == count_at(:halves(old left, old right), point)
  }

  claim leaf_count(result) <= leaf_count(old left) + leaf_count(old right)

  if left is :flat(a) and right is :flat(b) and a == b { return left }
  :halves(Frozen.of(left), Frozen.of(right))
}

// Puts new halves in place of either or both of a clock's, and shares one that stays.
fn TreeClock.with_halves(self, take left: TreeClock?, take right: TreeClock?) -> TreeClock {
  spec new_left = old left else @left()
  spec new_right = old right else @right()
  claim has_same_counts(result, :halves(new_left, new_right))
  claim leaf_count(result) <= leaf_count(new_left) + leaf_count(new_right)

  if self is :halves(kept_left, kept_right) {
    if right is none and left is some(new) and new is not :flat(_) {
      return :halves(Frozen.of(new), kept_right)
    }

    if left is none and right is some(new) and new is not :flat(_) {
      return :halves(kept_left, Frozen.of(new))
    }
  }

  from_halves(left else @left(), right else @right())
}

// A trunk has to be opened before these can give its halves.
fn TreeClock.left(self) -> read TreeClock {
  if self is :halves(left, _) { left } else { self }
}

fn TreeClock.right(self) -> read TreeClock {
  if self is :halves(_, right) { right } else { self }
}

// Tells the prover where each half's points are on the whole line.
proof fn halves_of(clock: TreeClock) {
  require clock is not :trunk(_, _)
  claim every point: Point {
    count_at(clock.left(), point) == count_at(clock, :left(point))
  }

  claim every point: Point {
    count_at(clock.right(), point) == count_at(clock, :right(point))
  }
}

// The count at a point of a clock that has these parts.
spec fn count_in(path: [u8], sides: [TreeClock], crown: TreeClock, point: Point) -> Int {
  require sides.size == path.size

  steps = point.steps_along(path)
  if steps == path.size { return count_at(crown, point.below(steps)) }
  count_at(sides[steps], point.below(steps + 1))
}

// Puts a crown on a trunk. A flat crown may merge with the sides next to it.
fn from_trunk(take trunk: Frozen<Trunk>, take crown: TreeClock) -> TreeClock {
  claim has_same_counts(result, :trunk(old trunk, old crown))
  claim leaf_count(result) <= leaf_count(:trunk(old trunk, old crown))

  if crown is :flat(_) { return spelled_out(trunk.path, trunk.sides, crown) }
  :trunk(trunk, Frozen.of(crown))
}

// Writes out the levels of a trunk, one by one.
fn spelled_out(path: [u8], sides: [TreeClock], take crown: TreeClock) -> TreeClock {
  require sides.size == path.size
  claim every point: Point {
    count_at(result, point) == count_in(path, sides, old crown, point)
  }

  claim leaf_count(result) <= leaves_in(sides) + leaf_count(old crown)
  claim node_count(result) <= sides.sum(side => 1 + node_count(side)) + node_count(old crown)

  first = path.first() else return crown
  rest = spelled_out(path[1..], sides[1..], crown)
  if first == 1 { from_halves(sides[0], rest) } else { from_halves(rest, sides[0]) }
}

// Returns the same clock, with no trunk at its top.
fn TreeClock.opened(self) -> TreeClock {
  claim has_same_counts(result, self) and leaf_count(result) <= leaf_count(self)
  claim result is not :trunk(_, _)
  claim if self is :trunk(_, _) { node_count(result) < node_count(self) } else { result == self }
  decreases node_count(self)

  :trunk(trunk, crown) = self else return self
  spelled_out(trunk.path, trunk.sides, crown).opened()
}

// A clock that's been taken apart along a path. That took `added` levels that it didn't have.
type Parts { trunk: Frozen<Trunk>, crown: TreeClock, added: Int }

spec fn Parts.clock(self) -> TreeClock { :trunk(@trunk, @crown) }

// This takes no time if the clock starts with a trunk that has the path.
fn TreeClock.along(self, path: Frozen<Digits>) -> Parts {
  claim result.trunk.path == path and has_same_counts(result.clock(), self)
  claim result.crown is :flat(_) or leaf_count(result.clock()) <= leaf_count(self)
  claim every point: Point {
    count_at(result.crown, point) == count_at(self, point.in_interval(path))
  }

  claim are_no_larger(result.trunk.sides, result.crown, self)

  if self is :trunk(trunk, crown) and trunk.path == path { return Parts { trunk, crown, added: 0 } }
  var sides = List<TreeClock>()
  sides.reserve(path.size)
  (crown, added) = @add_sides(path, edit sides)
  Parts { trunk: Frozen.of(Trunk { path, sides }), crown, added }
}

fn TreeClock.add_sides(self, path: [u8], edit sides: List<TreeClock>) -> (TreeClock, Int) {
  spec depth = (old sides).size
  claim sides.size == depth + path.size and sides[..depth] == old sides
  claim every point: Point {
    count_in(path, sides[depth..], result.0, point) == count_at(self, point)
  }

  claim result.0 is :flat(_) or leaves_in(sides[depth..]) + leaf_count(result.0) <= leaf_count(self)
  claim are_no_larger(sides[depth..], result.0, self)
  decreases node_count(self)

  first = path.first() else return (self, 0)
  match self {
    :flat(_) => {
      sides.grow_by(path.size, self)
      (self, path.size)
    }
    :halves(left, right) => {
      (side, onward) = if first == 1 { (left, right) } else { (right, left) }
      sides.push(side)
      onward.add_sides(path[1..], edit sides)
    }
    :trunk(_, _) => @opened().add_sides(path, edit sides)
  }
}

// Returns the clock's counts in the interval that has these digits.
pub fn TreeClock.in_interval(self, path: [u8]) -> TreeClock {
  claim every point: Point {
    if point.steps_along(path) == path.size {
      count_at(result, point.below(path.size)) == count_at(self, point)
    }
  }

  @along(Frozen.of(copy path)).crown
}

// Returns the path of a trunk that either clock starts with.
fn trunk_path(a: TreeClock, b: TreeClock) -> read Frozen<Digits>? {
  if a is :trunk(trunk, _) { return trunk.path }
  if b is :trunk(trunk, _) { return trunk.path }
  none
}

spec fn are_sides_at_most(a: [TreeClock], b: [TreeClock]) -> Bool {
  a.size == b.size and every at, side in a { is_at_most(side, b[at]) }
}

// Two clocks that have the same path can be compared part by part.
proof fn compare_by_parts(a: Parts, b: Parts) {
  require a.trunk.path == b.trunk.path
  claim is_at_most(a.clock(), b.clock())
    == (are_sides_at_most(a.trunk.sides, b.trunk.sides) and is_at_most(a.crown, b.crown))

  path = a.trunk.path
  prove every point: Point {
    count_at(a.crown, point) == count_at(a.clock(), point.in_interval(path))
  }

  prove every at, side in a.trunk.sides {
    every point: Point {
      count_at(side, point) == count_at(a.clock(), point.beside(path, at))
    }
  }
}

spec fn node_count(clock: TreeClock) -> Int {
  claim result >= 0

  match clock {
    :flat(_) => 0
    :halves(left, right) => 1 + node_count(left) + node_count(right)
    :trunk(trunk, crown) => 1 + trunk.sides.sum(side => 1 + node_count(side)) + node_count(crown)
  }
}

spec fn are_no_larger(sides: [TreeClock], crown: TreeClock, whole: TreeClock) -> Bool {
  node_count(crown) <= node_count(whole)
    and every side in sides { node_count(side) <= node_count(whole) }
}

// The half of a clock that a digit picks.
spec fn half_of(clock: TreeClock, digit: u8) -> TreeClock {
  claim every point: Point {
    if point.is_in_right_half() == (digit == 1) {
      count_at(result, point.within_half()) == count_at(clock, point)
    }
  }

  claim if clock is :flat(_) { result == clock } else { node_count(result) < node_count(clock) }

  match clock {
    :flat(_) => clock
    :halves(left, right) => if digit == 1 { right } else { left }
    :trunk(trunk, crown) => {
      first = trunk.path.first() else return half_of(crown, digit)
      if (first == 1) != (digit == 1) { return trunk.sides[0] }
      :trunk(Trunk { path: trunk.path[1..], sides: trunk.sides[1..] }, crown)
    }
  }
}

// What proofs use in place of `merge`, which isn't proved to return.
pub spec fn maximum(a: TreeClock, b: TreeClock) -> TreeClock {
  claim is_maximum(result, a, b)
  decreases node_count(a) + node_count(b)

  if a is :flat(m) and b is :flat(n) { return :flat(max(m, n)) }
  :halves(maximum(half_of(a, 0), half_of(b, 0)), maximum(half_of(a, 1), half_of(b, 1)))
}

// Whether `other` has seen all that this clock has.
pub fn TreeClock.is_covered_by(self, other: TreeClock) -> Bool {
  claim result == is_at_most(self, other)
  decreases node_count(self) + node_count(other)

  if self is :flat(a) and other is :flat(b) { return a <= b }
  if trunk_path(self, other) is some(path) {
    mine = @along(path)
    theirs = other.along(path)
    proof compare_by_parts(mine, theirs)
    if mine.trunk != theirs.trunk {
      for at, side in mine.trunk.sides {
        if not side.is_covered_by(theirs.trunk.sides[at]) { return false }
      }
    }

    return mine.crown.is_covered_by(theirs.crown)
  }

  proof halves_of(self)
  @left().is_covered_by(other.left()) and @right().is_covered_by(other.right())
}

pub fn TreeClock.compare(self, other: TreeClock) -> Order {
  claim (result is :same | :before) == is_at_most(self, other)
  claim (result is :same | :after) == is_at_most(other, self)

  match (@is_covered_by(other), other.is_covered_by(self)) {
    (true, true) => :same
    (true, false) => :before
    (false, true) => :after
    (false, false) => :concurrent
  }
}

// Returns the clock that has seen just what these two have.
pub fn TreeClock.merge(self, other: TreeClock) -> TreeClock {
  claim is_maximum(result, self, other)
  claim if self is :flat(_) and is_at_most(other, self) { result == self }

  // A new clone shares the whole of its parent's clock.
  if self is :flat(_) and @compare(other) is :before { return other }
  @raised_to(other) else self
}

// Returns none if `other` adds nothing. Stranded slices can give a clock thousands of counts that
// never change again, so the branches that stay as they were are shared, and not built anew.
fn TreeClock.raised_to(self, other: TreeClock) -> TreeClock? {
  claim (result is none) == is_at_most(other, self)
  claim if result is some(raised) { is_maximum(raised, self, other) }

  if self is :flat(a) and other is :flat(b) {
    return if a < b { other } else { none }
  }

  if trunk_path(self, other) is some(path) { return @along(path).raised_to(other.along(path)) }
  proof halves_of(other)
  left = @left().raised_to(other.left())
  right = @right().raised_to(other.right())
  if left is none and right is none { return none }
  @with_halves(left, right)
}

fn Parts.raised_to(self, other: Parts) -> TreeClock? {
  proved require @trunk.path == other.trunk.path
  claim (result is none) == is_at_most(other.clock(), @clock())
  claim if result is some(raised) { is_maximum(raised, @clock(), other.clock()) }

  proof compare_by_parts(other, self)
  trunk = raised_trunk(@trunk, other.trunk)
  crown = @crown.raised_to(other.crown)
  if trunk is none and crown is none { return none }
  from_trunk(trunk else @trunk, crown else @crown)
}

// Returns none if their sides add nothing, and shares their trunk if mine add nothing.
fn raised_trunk(mine: Frozen<Trunk>, theirs: Frozen<Trunk>) -> Frozen<Trunk>? {
  proved require mine.path == theirs.path
  claim (result is none) == are_sides_at_most(theirs.sides, mine.sides)
  claim if result is some(raised) {
    raised.path == mine.path
      and every at, side in raised.sides { is_maximum(side, mine.sides[at], theirs.sides[at]) }
  }

  if mine == theirs { return none }
  var sides = List<TreeClock>(), is_raised = false
  sides.reserve(mine.sides.size)
  for at, side in mine.sides {
    invariant sides.size == at
      and every i, done in sides { is_maximum(done, mine.sides[i], theirs.sides[i]) }

    invariant is_raised == any i in 0..at { not is_at_most(theirs.sides[i], mine.sides[i]) }

    raised = side.raised_to(theirs.sides[at])
    if raised is not none { is_raised = true }
    sides.push(raised else side)
  }

  if not is_raised { return none }
  if sides == theirs.sides { theirs } else { Frozen.of(Trunk { path: mine.path, sides }) }
}

// Merges with `other` in the slice, and keeps this clock's counts everywhere else.
pub fn TreeClock.merge_within(self, other: TreeClock, slice: Slice) -> TreeClock {
  claim is_raised_within(result, self, slice) and not is_ahead(other, result, slice)

  match slice {
    :empty => self
    :whole => @merge(other)
    :halves(_, _) if trunk_path(self, other) is not none =>
      @opened().merge_within(other.opened(), slice)
    :halves(left, right) => from_halves(
      @left().merge_within(other.left(), left),
      @right().merge_within(other.right(), right),
    )
    :within(path, inner) => {
      mine = @along(path)
      from_trunk(mine.trunk, mine.crown.merge_within(other.along(path).crown, inner))
    }
  }
}

// Returns the count at the point that has these digits.
pub fn TreeClock.count(self, digits: [u8]) -> Int {
  claim result == count_at(self, point_at(digits))

  match self {
    :flat(count) => count
    :halves(left, right) => if digits.first() == 1 {
      right.count(after(digits, 1))
    } else {
      left.count(after(digits, 1))
    }
    :trunk(trunk, crown) => {
      steps = shared_digits(digits, trunk.path)
      if steps == trunk.path.size { return crown.count(after(digits, steps)) }
      trunk.sides[steps].count(after(digits, steps + 1))
    }
  }
}

// Returns the first point where this clock has a higher count than `other`, if there is one.
pub fn TreeClock.point_ahead_of(self, other: TreeClock) -> Digits? {
  claim if result is some(point) { is_ahead_at(self, other, point_at(point)) }
  claim if result is none { is_at_most(self, other) }

  var digits = Digits()
  if @add_point_ahead_of(other, edit digits) { trimmed(digits) } else { none }
}

spec fn is_ahead_at(a: TreeClock, b: TreeClock, point: Point) -> Bool {
  count_at(a, point) > count_at(b, point)
}

fn TreeClock.add_point_ahead_of(self, other: TreeClock, edit digits: Digits) -> Bool {
  spec depth = (old digits).size
  claim digits.size >= depth and digits[..depth] == old digits
  claim if result {
    is_ahead_at(self, other, point_at(digits[depth..]))
  } else {
    digits.size == depth and is_at_most(self, other)
  }

  if self is :flat(a) and other is :flat(b) { return a > b }
  if trunk_path(self, other) is some(path) {
    mine = @along(path)
    theirs = other.along(path)
    if mine.trunk != theirs.trunk {
      return @opened().add_point_ahead_of(other.opened(), edit digits)
    }

    digits.extend(path)
    if mine.crown.add_point_ahead_of(theirs.crown, edit digits) {
      proof intervals_nest(path, digits[depth + path.size..])
      return true
    }

    digits.truncate(digits.size - path.size)
    return false
  }

  digits.push(0)
  if @left().add_point_ahead_of(other.left(), edit digits) { return true }
  digits[digits.size - 1] = 1
  if @right().add_point_ahead_of(other.right(), edit digits) { return true }
  _ = digits.pop()
  false
}

// Whether this clock has seen something happen in the slice that `other` hasn't.
pub fn TreeClock.is_ahead_of(self, other: TreeClock, slice: Slice) -> Bool {
  claim result == is_ahead(self, other, slice)

  if self is not :trunk(_, _) {
    proof halves_of(self)
  }

  match slice {
    :empty => false
    :whole => not @is_covered_by(other)
    :halves(_, _) if trunk_path(self, other) is not none =>
      @opened().is_ahead_of(other.opened(), slice)
    :halves(left, right) =>
      @left().is_ahead_of(other.left(), left) or @right().is_ahead_of(other.right(), right)
    :within(path, inner) => @along(path).crown.is_ahead_of(other.along(path).crown, inner)
  }
}

proof fn slice_halves(slice: Slice) {
  claim if slice is :halves(left, right) {
    (every point: Point { has_point(left, point) == has_point(slice, :left(point)) })
      and every point: Point { has_point(right, point) == has_point(slice, :right(point)) }
  }
}

fn TreeClock.highest(self) -> Int {
  claim every point: Point { count_at(self, point) <= result }
  claim if self is :flat(count) { result == count }

  match self {
    :flat(count) => count
    :halves(left, right) => max(left.highest(), right.highest())
    :trunk(trunk, crown) => {
      var top = crown.highest()
      for at, side in trunk.sides {
        invariant every point: Point { count_at(crown, point) <= top }
        invariant every i in 0..at {
          every point: Point { count_at(trunk.sides[i], point) <= top }
        }

        top = max(top, side.highest())
      }

      top
    }
  }
}

fn TreeClock.lowest(self) -> Int {
  match self {
    :flat(count) => count
    :halves(left, right) => min(left.lowest(), right.lowest())
    :trunk(trunk, crown) => trunk.lowest_with(crown.lowest())
  }
}

fn Trunk.lowest_with(self, in_crown: Int) -> Int {
  var bottom = in_crown
  for side in @sides { bottom = min(bottom, side.lowest()) }
  bottom
}

// Raises counts in the owner's slice to match their neighbors, so that branches merge. The paper
// calls this "fill".
pub fn TreeClock.simplify(self, owned: Slice) -> TreeClock {
  claim is_raised_within(result, self, owned)
  claim leaf_count(result) <= leaf_count(self)
  claim if owned is :whole { result is :flat(_) }

  @simplified(owned).clock else self
}

// The clock is none if it stays as it was. Finding `lowest` again at each level would take time for
// the square of the tree's depth.
type Simplified { clock: TreeClock?, lowest: Int }

fn TreeClock.simplified(self, owned: Slice) -> Simplified {
  spec clock = result.clock else self
  claim is_raised_within(clock, self, owned) and leaf_count(clock) <= leaf_count(self)
  claim if owned is :whole { clock is :flat(_) }
  claim if self is :flat(_) { result.clock is none }

  if self is :flat(_) { return @unchanged() }
  match owned {
    :empty => @unchanged()
    :whole => @level(@highest())
    :halves(_, _) if self is :trunk(_, _) => @opened().simplified(owned)
    :halves(:whole, owned_right) => {
      neighbor = @right().simplified(owned_right)
      @side_by_side(@left().level(neighbor.lowest), neighbor)
    }
    :halves(owned_left, :whole) => {
      neighbor = @left().simplified(owned_left)
      @side_by_side(neighbor, @right().level(neighbor.lowest))
    }
    :halves(owned_left, owned_right) =>
      @side_by_side(@left().simplified(owned_left), @right().simplified(owned_right))
    :within(path, inner) => {
      parts = @along(path)
      crown = parts.crown.simplified(inner)
      Simplified {
        lowest: parts.trunk.lowest_with(crown.lowest),
        clock: crown.clock.map(new => from_trunk(parts.trunk, new)),
      }
    }
  }
}

fn TreeClock.unchanged(self) -> Simplified { Simplified { clock: none, lowest: @lowest() } }

// Raises all of a clock to its highest count, or to `at_least`.
fn TreeClock.level(self, at_least: Int) -> Simplified {
  count = max(@highest(), at_least)
  Simplified { clock: if self == :flat(count) { none } else { :flat(count) }, lowest: count }
}

fn TreeClock.side_by_side(self, take left: Simplified, take right: Simplified) -> Simplified {
  lowest = min(left.lowest, right.lowest)
  if left.clock is none and right.clock is none { return Simplified { clock: none, lowest } }
  Simplified { clock: @with_halves(left.clock, right.clock), lowest }
}

// A clock with one interval raised. The cost is the branches that this added, and then its depth.
type Growth { clock: TreeClock, cost: (Int, Int) }

// Raises the interval of the slice that costs least, or returns none if the slice is empty.
fn TreeClock.grow(self, owned: Slice) -> Growth? {
  claim if result is some(growth) {
    is_raised_within(growth.clock, self, owned) and is_ahead(growth.clock, self, owned)
  }

  claim if owned is :whole { result is some(growth) and growth.clock is :flat(_) }

  claim if result is none {
    every point: Point { not has_point(owned, point) }
  }

  proof slice_halves(owned)
  match owned {
    :empty => none
    :whole => Growth { clock: :flat(@highest() + 1), cost: (0, 0) }
    :halves(_, _) if self is :trunk(_, _) => @opened().grow(owned)
    :halves(owned_left, owned_right) => {
      added = if self is :flat(_) { 1 } else { 0 }
      in_left = @left().grow(owned_left)
      in_right = @right().grow(owned_right)
      if in_left is some(left) and not (in_right is some(right) and right.cost < left.cost) {
        return Growth {
          clock: @with_halves(left.clock, none),
          cost: (left.cost.0 + added, left.cost.1 + 1),
        }
      }

      right = try in_right
      Growth {
        clock: @with_halves(none, right.clock),
        cost: (right.cost.0 + added, right.cost.1 + 1),
      }
    }
    :within(path, inner) => {
      parts = @along(path)
      crown = try parts.crown.grow(inner)
      Growth {
        clock: from_trunk(parts.trunk, crown.clock),
        cost: (crown.cost.0 + parts.added, crown.cost.1 + path.size),
      }
    }
  }
}

// Records a new event in the owner's slice, by simplifying the tree if it can. Returns none if the
// slice is empty.
pub fn TreeClock.advance(self, owned: Slice) -> TreeClock? {
  claim if result is some(next) {
    is_raised_within(next, self, owned) and is_ahead(next, self, owned)
  }

  claim if owned is :whole { result is some(:flat(_)) }

  claim if result is none {
    every point: Point { not has_point(owned, point) }
  }

  if @simplified(owned).clock is some(simpler) and simpler.is_ahead_of(self, owned) {
    return simpler
  }

  (try @grow(owned)).clock
}

pub spec fn leaf_count(clock: TreeClock) -> Int {
  claim result >= 1

  match clock {
    :flat(_) => 1
    :halves(left, right) => leaf_count(left) + leaf_count(right)
    :trunk(trunk, crown) => leaves_in(trunk.sides) + leaf_count(crown)
  }
}

spec fn leaves_in(sides: [TreeClock]) -> Int { sides.sum(side => leaf_count(side)) }

// The clock's size: how many counts it stores.
pub fn TreeClock.counters(self) -> Int {
  claim result == leaf_count(self)

  match self {
    :flat(_) => 1
    :halves(left, right) => left.counters() + right.counters()
    :trunk(trunk, crown) => trunk.sides.sum(side => side.counters()) + crown.counters()
  }
}
