// Trunks, which make deep clocks fast.
//
// Each `deep_` function gives the same answer as the operation that it's named for. It aligns its
// clocks to one path, which is the slice's if it has a slice, and then does that operation on their
// sides and crowns. Where no path will do, it opens the trunks and starts the operation again.
//
// An operation gives its twin the same clocks that it got, so their `decreases` end with a rank.
part of clock

// Many levels of a tree at once, on the way to a deep slice. At each level, the path's digit picks
// the half that leads on to the crown, and the other half is that level's side. An event in the
// crown leaves a trunk as it is, so it's shared by many clocks, and needn't be read to merge them.
pub type Trunk { path: Frozen<Digits>, sides: List<TreeClock> } where sides.size == path.size

// Puts a crown on a trunk. A flat crown may merge with the sides next to it.
fn from_trunk(take trunk: Frozen<Trunk>, take crown: TreeClock) -> TreeClock {
  claim has_same_counts(result, :trunk(old trunk, old crown))
  claim leaf_count(result) <= leaf_count(:trunk(old trunk, old crown))

  if crown is :flat(_) { return spelled_out(trunk.path, trunk.sides, crown) }
  :trunk(trunk, Frozen.of(crown))
}

// Writes out the levels of a trunk, one by one.
fn spelled_out(path: [u8], sides: [TreeClock], take crown: TreeClock) -> TreeClock {
  require sides.size == path.size
  claim every point: Point {
    count_at(result, point) == count_in(path, sides, old crown, point)
  }

  claim leaf_count(result) <= leaves_in(sides) + leaf_count(old crown)
  claim node_count(result) <= sides.sum(side => 1 + node_count(side)) + node_count(old crown)

  first = path.first() else return crown
  rest = spelled_out(path[1..], sides[1..], crown)
  if first == 1 { from_halves(sides[0], rest) } else { from_halves(rest, sides[0]) }
}

// Returns the same clock, with no trunk at its top.
fn TreeClock.opened(self) -> TreeClock {
  claim has_same_counts(result, self) and leaf_count(result) <= leaf_count(self)
  claim result is not :trunk(_, _)
  claim if self is :trunk(_, _) { node_count(result) < node_count(self) } else { result == self }
  decreases node_count(self)

  :trunk(trunk, crown) = self else return self
  spelled_out(trunk.path, trunk.sides, crown).opened()
}

// A clock that's been rewritten as a trunk with a given path, and a crown. Where the path goes
// deeper than the clock did, that adds branches.
type Aligned { trunk: Frozen<Trunk>, crown: TreeClock, added_branches: Int }

spec fn Aligned.clock(self) -> TreeClock { :trunk(@trunk, @crown) }

// This takes no time if the clock starts with a trunk that has the path. That's the usual case, so
// it's inline, as is `align`.
inline fn TreeClock.aligned_to(self, path: Frozen<Digits>) -> Aligned {
  claim result.trunk.path == path and has_same_counts(result.clock(), self)
  claim result.crown is :flat(_) or leaf_count(result.clock()) <= leaf_count(self)
  claim every point: Point {
    count_at(result.crown, point) == count_at(self, point.in_interval(path))
  }

  claim are_no_larger(result.trunk.sides, result.crown, self)

  if self is :trunk(trunk, crown) and trunk.path == path {
    return Aligned { trunk, crown, added_branches: 0 }
  }

  var sides = List<TreeClock>()
  sides.reserve(path.size)
  (crown, added_branches) = @add_sides(path, edit sides)
  Aligned { trunk: Frozen.of(Trunk { path, sides }), crown, added_branches }
}

fn TreeClock.add_sides(self, path: [u8], edit sides: List<TreeClock>) -> (TreeClock, Int) {
  spec depth = (old sides).size
  claim sides.size == depth + path.size and sides[..depth] == old sides
  claim every point: Point {
    count_in(path, sides[depth..], result.0, point) == count_at(self, point)
  }

  claim result.0 is :flat(_) or leaves_in(sides[depth..]) + leaf_count(result.0) <= leaf_count(self)
  claim are_no_larger(sides[depth..], result.0, self)
  decreases node_count(self)

  first = path.first() else return (self, 0)
  match self {
    :flat(_) => {
      sides.grow_by(path.size, self)
      (self, path.size)
    }
    :halves(left, right) => {
      (side, onward) = if first == 1 { (left, right) } else { (right, left) }
      sides.push(side)
      onward.add_sides(path[1..], edit sides)
    }
    :trunk(_, _) => @opened().add_sides(path, edit sides)
  }
}

// Returns the counts in the interval that has these digits, as if that were the whole line.
pub fn TreeClock.narrowed_to(self, path: [u8]) -> TreeClock {
  claim every point: Point {
    if point.steps_along(path) == path.size {
      count_at(result, point.below(path.size)) == count_at(self, point)
    }
  }

  @aligned_to(Frozen.of(copy path)).crown
}

fn either_has_trunk(a: TreeClock, b: TreeClock) -> Bool { a is :trunk(_, _) or b is :trunk(_, _) }

// Aligns two clocks to the path of a trunk that one of them starts with.
inline fn align(a: TreeClock, b: TreeClock) -> (Aligned, Aligned) {
  proved require either_has_trunk(a, b)

  path = match (a, b) {
    (:trunk(trunk, _), _) | (_, :trunk(trunk, _)) => trunk.path
    else => panic("one of the clocks has a trunk")
  }

  (a.aligned_to(path), b.aligned_to(path))
}

// --- The operations ---

fn TreeClock.deep_is_covered_by(self, other: TreeClock) -> Bool {
  proved require either_has_trunk(self, other)
  claim result == is_at_most(self, other)
  decreases (node_count(self) + node_count(other), 0)

  (mine, theirs) = align(self, other)
  proof compare_aligned(mine, theirs)
  if mine.trunk != theirs.trunk {
    for at, side in mine.trunk.sides {
      if not side.is_covered_by(theirs.trunk.sides[at]) { return false }
    }
  }

  mine.crown.is_covered_by(theirs.crown)
}

fn TreeClock.deep_is_ahead_of(self, other: TreeClock, slice: Slice) -> Bool {
  claim result == is_ahead(self, other, slice)

  :within(path, inner) = slice else return @opened().is_ahead_of(other.opened(), slice)
  @aligned_to(path).crown.is_ahead_of(other.aligned_to(path).crown, inner)
}

fn TreeClock.deep_add_point_ahead_of(self, other: TreeClock, edit digits: Digits) -> Bool {
  proved require either_has_trunk(self, other)
  claim ends_search(result, self, other, old digits, digits)

  // If the sides differ, the first point may be in any of them.
  (mine, theirs) = align(self, other)
  if mine.trunk != theirs.trunk {
    return @opened().add_point_ahead_of(other.opened(), edit digits)
  }

  path = mine.trunk.path
  depth = digits.size
  digits.extend(path)
  if mine.crown.add_point_ahead_of(theirs.crown, edit digits) {
    proof intervals_nest(path, digits[depth + path.size..])
    return true
  }

  digits.truncate(depth)
  false
}

fn TreeClock.deep_raised_to(self, other: TreeClock) -> TreeClock? {
  proved require either_has_trunk(self, other)
  claim (result is none) == is_at_most(other, self)
  claim if result is some(raised) { is_maximum(raised, self, other) }
  decreases (node_count(self) + node_count(other), 1)

  (mine, theirs) = align(self, other)
  proof compare_aligned(theirs, mine)
  trunk = raised_trunk(mine.trunk, theirs.trunk)
  crown = mine.crown.raised_to(theirs.crown)
  if trunk is none and crown is none { return none }
  from_trunk(trunk else mine.trunk, crown else mine.crown)
}

// Returns none if their sides add nothing, and shares their trunk if mine add nothing.
fn raised_trunk(mine: Frozen<Trunk>, theirs: Frozen<Trunk>) -> Frozen<Trunk>? {
  proved require mine.path == theirs.path
  claim (result is none) == are_sides_at_most(theirs.sides, mine.sides)
  claim if result is some(raised) {
    raised.path == mine.path
      and every at, side in raised.sides { is_maximum(side, mine.sides[at], theirs.sides[at]) }
  }

  decreases (nodes_in(mine.sides) + nodes_in(theirs.sides), 3)

  if mine == theirs { return none }
  var sides = List<TreeClock>(), is_raised = false
  sides.reserve(mine.sides.size)
  for at, side in mine.sides {
    invariant sides.size == at
      and every i, done in sides { is_maximum(done, mine.sides[i], theirs.sides[i]) }

    invariant is_raised == any i in 0..at { not is_at_most(theirs.sides[i], mine.sides[i]) }

    raised = side.raised_to(theirs.sides[at])
    if raised is not none { is_raised = true }
    sides.push(raised else side)
  }

  if not is_raised { return none }
  if sides == theirs.sides { theirs } else { Frozen.of(Trunk { path: mine.path, sides }) }
}

fn TreeClock.deep_merge_within(self, other: TreeClock, slice: Slice) -> TreeClock {
  claim is_raised_within(result, self, slice) and not is_ahead(other, result, slice)

  :within(path, inner) = slice else return @opened().merge_within(other.opened(), slice)
  mine = @aligned_to(path)
  from_trunk(mine.trunk, mine.crown.merge_within(other.aligned_to(path).crown, inner))
}

fn TreeClock.deep_simplified(self, owned: Slice) -> Simplified {
  spec clock = result.clock else self
  claim is_raised_within(clock, self, owned) and leaf_count(clock) <= leaf_count(self)

  :within(path, inner) = owned else return @opened().simplified(owned)
  mine = @aligned_to(path)
  crown = mine.crown.simplified(inner)
  Simplified {
    lowest: mine.trunk.lowest_with(crown.lowest),
    clock: crown.clock.map(new => from_trunk(mine.trunk, new)),
  }
}

fn Trunk.lowest_with(self, in_crown: Int) -> Int {
  var bottom = in_crown
  for side in @sides { bottom = min(bottom, side.lowest()) }
  bottom
}

fn TreeClock.deep_grow(self, owned: Slice) -> Growth? {
  claim if result is some(growth) {
    is_raised_within(growth.clock, self, owned) and is_ahead(growth.clock, self, owned)
  }

  claim if result is none {
    every point: Point { not has_point(owned, point) }
  }

  :within(path, inner) = owned else return @opened().grow(owned)
  mine = @aligned_to(path)
  crown = try mine.crown.grow(inner)
  Growth {
    clock: from_trunk(mine.trunk, crown.clock),
    cost: crown.cost.plus(mine.added_branches, path.size),
  }
}
