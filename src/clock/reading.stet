// Reads a clock's counts, and its size.
part of clock

// Returns the count at the point that has these digits.
pub fn TreeClock.count(self, digits: [u8]) -> Int {
  claim result == count_at(self, point_at(digits))

  match self {
    :flat(count) => count
    :halves(left, right) => if digits.first() == 1 {
      right.count(after(digits, 1))
    } else {
      left.count(after(digits, 1))
    }
    :trunk(trunk, crown) => {
      steps = shared_digits(digits, trunk.path)
      if steps == trunk.path.size { return crown.count(after(digits, steps)) }
      trunk.sides[steps].count(after(digits, steps + 1))
    }
  }
}

// Returns the first point where this clock has a higher count than `other`, if there is one.
pub fn TreeClock.point_ahead_of(self, other: TreeClock) -> Digits? {
  claim if result is some(point) { is_ahead_at(self, other, point_at(point)) }
  claim if result is none { is_at_most(self, other) }

  var digits = Digits()
  if @add_point_ahead_of(other, edit digits) { trimmed(digits) } else { none }
}

spec fn is_ahead_at(a: TreeClock, b: TreeClock, point: Point) -> Bool {
  count_at(a, point) > count_at(b, point)
}

// A search that finds a point where `a` is ahead adds its digits. If there's none, it adds nothing.
spec fn ends_search(is_found: Bool, a: TreeClock, b: TreeClock, was: [u8], now: [u8]) -> Bool {
  now.size >= was.size
    and now[..was.size] == was
    and if is_found {
      is_ahead_at(a, b, point_at(now[was.size..]))
    } else {
      now.size == was.size and is_at_most(a, b)
    }
}

fn TreeClock.add_point_ahead_of(self, other: TreeClock, edit digits: Digits) -> Bool {
  claim ends_search(result, self, other, old digits, digits)

  if self is :flat(a) and other is :flat(b) { return a > b }
  if either_has_trunk(self, other) { return @deep_add_point_ahead_of(other, edit digits) }
  digits.push(0)
  if @left().add_point_ahead_of(other.left(), edit digits) { return true }
  digits[digits.size - 1] = 1
  if @right().add_point_ahead_of(other.right(), edit digits) { return true }
  _ = digits.pop()
  false
}

fn TreeClock.highest(self) -> Int {
  claim every point: Point { count_at(self, point) <= result }
  claim if self is :flat(count) { result == count }

  match self {
    :flat(count) => count
    :halves(left, right) => max(left.highest(), right.highest())
    :trunk(trunk, crown) => {
      var top = crown.highest()
      for at, side in trunk.sides {
        invariant every point: Point { count_at(crown, point) <= top }
        invariant every i in 0..at {
          every point: Point { count_at(trunk.sides[i], point) <= top }
        }

        top = max(top, side.highest())
      }

      top
    }
  }
}

fn TreeClock.lowest(self) -> Int {
  match self {
    :flat(count) => count
    :halves(left, right) => min(left.lowest(), right.lowest())
    :trunk(trunk, crown) => trunk.lowest_with(crown.lowest())
  }
}

// The clock's size: how many counts it stores.
pub fn TreeClock.counters(self) -> Int {
  claim result == leaf_count(self)

  match self {
    :flat(_) => 1
    :halves(left, right) => left.counters() + right.counters()
    :trunk(trunk, crown) => trunk.sides.sum(side => side.counters()) + crown.counters()
  }
}
