// Trunks, which make deep clocks fast.
part of clock

// Many levels of a tree at once, on the way to a deep slice. At each level, the path's digit picks
// the half that leads on to the crown, and the other half is that level's side. An event in the
// crown leaves a trunk as it is, so it's shared by many clocks, and needn't be read to merge them.
pub type Trunk { path: Frozen<Digits>, sides: List<TreeClock> } where sides.size == path.size

// Puts a crown on a trunk. A flat crown may merge with the sides next to it.
fn from_trunk(take trunk: Frozen<Trunk>, take crown: TreeClock) -> TreeClock {
  claim has_same_counts(result, :trunk(old trunk, old crown))
  claim leaf_count(result) <= leaf_count(:trunk(old trunk, old crown))

  if crown is :flat(_) { return spelled_out(trunk.path, trunk.sides, crown) }
  :trunk(trunk, Frozen.of(crown))
}

// Writes out the levels of a trunk, one by one.
fn spelled_out(path: [u8], sides: [TreeClock], take crown: TreeClock) -> TreeClock {
  require sides.size == path.size
  claim every point: Point {
    count_at(result, point) == count_in(path, sides, old crown, point)
  }

  claim leaf_count(result) <= leaves_in(sides) + leaf_count(old crown)
  claim node_count(result) <= sides.sum(side => 1 + node_count(side)) + node_count(old crown)

  first = path.first() else return crown
  rest = spelled_out(path[1..], sides[1..], crown)
  if first == 1 { from_halves(sides[0], rest) } else { from_halves(rest, sides[0]) }
}

// Returns the same clock, with no trunk at its top.
fn TreeClock.opened(self) -> TreeClock {
  claim has_same_counts(result, self) and leaf_count(result) <= leaf_count(self)
  claim result is not :trunk(_, _)
  claim if self is :trunk(_, _) { node_count(result) < node_count(self) } else { result == self }
  decreases node_count(self)

  :trunk(trunk, crown) = self else return self
  spelled_out(trunk.path, trunk.sides, crown).opened()
}

// A clock that's been rewritten as a trunk with a given path, and a crown. Where the path goes
// deeper than the clock did, that adds branches.
type Aligned { trunk: Frozen<Trunk>, crown: TreeClock, added_branches: Int }

spec fn Aligned.clock(self) -> TreeClock { :trunk(@trunk, @crown) }

// This takes no time if the clock starts with a trunk that has the path.
fn TreeClock.aligned_to(self, path: Frozen<Digits>) -> Aligned {
  claim result.trunk.path == path and has_same_counts(result.clock(), self)
  claim result.crown is :flat(_) or leaf_count(result.clock()) <= leaf_count(self)
  claim every point: Point {
    count_at(result.crown, point) == count_at(self, point.in_interval(path))
  }

  claim are_no_larger(result.trunk.sides, result.crown, self)

  if self is :trunk(trunk, crown) and trunk.path == path {
    return Aligned { trunk, crown, added_branches: 0 }
  }

  var sides = List<TreeClock>()
  sides.reserve(path.size)
  (crown, added_branches) = @add_sides(path, edit sides)
  Aligned { trunk: Frozen.of(Trunk { path, sides }), crown, added_branches }
}

fn TreeClock.add_sides(self, path: [u8], edit sides: List<TreeClock>) -> (TreeClock, Int) {
  spec depth = (old sides).size
  claim sides.size == depth + path.size and sides[..depth] == old sides
  claim every point: Point {
    count_in(path, sides[depth..], result.0, point) == count_at(self, point)
  }

  claim result.0 is :flat(_) or leaves_in(sides[depth..]) + leaf_count(result.0) <= leaf_count(self)
  claim are_no_larger(sides[depth..], result.0, self)
  decreases node_count(self)

  first = path.first() else return (self, 0)
  match self {
    :flat(_) => {
      sides.grow_by(path.size, self)
      (self, path.size)
    }
    :halves(left, right) => {
      (side, onward) = if first == 1 { (left, right) } else { (right, left) }
      sides.push(side)
      onward.add_sides(path[1..], edit sides)
    }
    :trunk(_, _) => @opened().add_sides(path, edit sides)
  }
}

// Returns the counts in the interval that has these digits, as if that were the whole line.
pub fn TreeClock.narrowed_to(self, path: [u8]) -> TreeClock {
  claim every point: Point {
    if point.steps_along(path) == path.size {
      count_at(result, point.below(path.size)) == count_at(self, point)
    }
  }

  @aligned_to(Frozen.of(copy path)).crown
}

// Returns the path of a trunk that either clock starts with.
fn trunk_path(a: TreeClock, b: TreeClock) -> read Frozen<Digits>? {
  if a is :trunk(trunk, _) { return trunk.path }
  if b is :trunk(trunk, _) { return trunk.path }
  none
}

fn Aligned.raised_to(self, other: Aligned) -> TreeClock? {
  proved require @trunk.path == other.trunk.path
  claim (result is none) == is_at_most(other.clock(), @clock())
  claim if result is some(raised) { is_maximum(raised, @clock(), other.clock()) }

  proof compare_aligned(other, self)
  trunk = raised_trunk(@trunk, other.trunk)
  crown = @crown.raised_to(other.crown)
  if trunk is none and crown is none { return none }
  from_trunk(trunk else @trunk, crown else @crown)
}

// Returns none if their sides add nothing, and shares their trunk if mine add nothing.
fn raised_trunk(mine: Frozen<Trunk>, theirs: Frozen<Trunk>) -> Frozen<Trunk>? {
  proved require mine.path == theirs.path
  claim (result is none) == are_sides_at_most(theirs.sides, mine.sides)
  claim if result is some(raised) {
    raised.path == mine.path
      and every at, side in raised.sides { is_maximum(side, mine.sides[at], theirs.sides[at]) }
  }

  if mine == theirs { return none }
  var sides = List<TreeClock>(), is_raised = false
  sides.reserve(mine.sides.size)
  for at, side in mine.sides {
    invariant sides.size == at
      and every i, done in sides { is_maximum(done, mine.sides[i], theirs.sides[i]) }

    invariant is_raised == any i in 0..at { not is_at_most(theirs.sides[i], mine.sides[i]) }

    raised = side.raised_to(theirs.sides[at])
    if raised is not none { is_raised = true }
    sides.push(raised else side)
  }

  if not is_raised { return none }
  if sides == theirs.sides { theirs } else { Frozen.of(Trunk { path: mine.path, sides }) }
}

fn Trunk.lowest_with(self, in_crown: Int) -> Int {
  var bottom = in_crown
  for side in @sides { bottom = min(bottom, side.lowest()) }
  bottom
}
