// A slice is a share of the number line: the identity half of an interval tree clock.
import ./point { Digits, Point, after, intervals_nest, point_at, trimmed }

pub type Slice = empty | whole | halves(Slice, Slice)

// Every claim about a slice is in terms of the points that it has.
pub spec fn has_point(slice: Slice, point: Point) -> Bool {
  match slice {
    :empty => false
    :whole => true
    :halves(left, right) =>
      has_point(if point.is_in_right_half() { right } else { left }, point.within_half())
  }
}

pub spec fn are_apart(a: Slice, b: Slice) -> Bool {
  every point: Point { not (has_point(a, point) and has_point(b, point)) }
}

pub spec fn is_union(both: Slice, a: Slice, b: Slice) -> Bool {
  every point: Point {
    has_point(both, point) == (has_point(a, point) or has_point(b, point))
  }
}

// A tidy slice is written in its shortest form. Every slice that's made here from tidy ones is
// tidy.
pub spec fn is_tidy(slice: Slice) -> Bool {
  :halves(left, right) = slice else return true
  is_tidy(left) and is_tidy(right) and (left != right or left is :halves(_, _))
}

// A tidy slice has a point unless it's written `:empty`.
pub proof fn tidy_is_empty(slice: Slice) {
  claim if is_tidy(slice) and slice is not :empty {
    any point: Point { has_point(slice, point) }
  }

  spec first = first_point_of(slice)
}

// A tidy slice lacks a point unless it's written `:whole`.
pub proof fn tidy_is_whole(slice: Slice) {
  claim if is_tidy(slice) and slice is not :whole {
    any point: Point { not has_point(slice, point) }
  }

  if slice is :halves(left, right) {
    tidy_is_whole(left)
    tidy_is_whole(right)
    prove every point: Point { has_point(left, point) == has_point(slice, :left(point)) }
    prove every point: Point { has_point(right, point) == has_point(slice, :right(point)) }
  }
}

// Puts two halves side by side, and merges them if they're both empty or both whole.
fn from_halves(take left: Slice, take right: Slice) -> Slice {
  claim every point: Point {
    has_point(result, point) == has_point(:halves(old left, old right), point)
  }

  claim if is_tidy(old left) and is_tidy(old right) { is_tidy(result) }

  if left is :empty and right is :empty { return :empty }
  if left is :whole and right is :whole { return :whole }
  :halves(left, right)
}

pub fn Slice.has(self, point: [u8]) -> Bool {
  claim result == has_point(self, point_at(point))

  match self {
    :empty => false
    :whole => true
    :halves(left, right) => if point.first() == 1 {
      right.has(after(point, 1))
    } else {
      left.has(after(point, 1))
    }
  }
}

// A tidy slice's lowest point.
pub spec fn first_point_of(slice: Slice) -> Point {
  claim if is_tidy(slice) and slice is not :empty { has_point(slice, result) }

  match slice {
    :empty | :whole => :start
    :halves(:empty, right) => first_point_of(right).in_half(1)
    :halves(left, _) => first_point_of(left).in_half(0)
  }
}

// Returns a tidy slice's lowest point, or none if it's empty.
pub fn Slice.first_point(self) -> Digits? {
  claim (result is none) == (self is :empty)
  claim if result is some(first) { point_at(first) == first_point_of(self) }

  if self is :empty { return none }
  var digits = Digits()
  @add_first_point(edit digits)
  trimmed(digits)
}

fn Slice.add_first_point(self, edit digits: Digits) {
  claim point_at(digits) == first_point_of(self).in_interval(old digits)

  proof intervals_nest(digits, [0])
  proof intervals_nest(digits, [1])
  match self {
    :empty | :whole => {}
    :halves(:empty, right) => {
      digits.push(1)
      right.add_first_point(edit digits)
    }
    :halves(left, _) => {
      digits.push(0)
      left.add_first_point(edit digits)
    }
  }
}

pub fn Slice.union(self, other: Slice) -> Slice {
  claim is_union(result, self, other)
  claim if is_tidy(self) and is_tidy(other) {
    is_tidy(result) and (result is :empty) == (self is :empty and other is :empty)
  }

  match self {
    :empty => other
    :whole => :whole
    :halves(left, right) => match other {
      :empty => self
      :whole => :whole
      :halves(other_left, other_right) =>
        from_halves(left.union(other_left), right.union(other_right))
    }
  }
}

// Returns the part to keep, which has the slice's first point, and the part to give away.
pub fn Slice.split(self) -> (Slice, Slice) {
  claim is_union(self, result.0, result.1)
  claim are_apart(result.0, result.1)
  claim if is_tidy(self) { first_point_of(result.0) == first_point_of(self) }

  // A slice can always be split again, however small it is.
  claim if is_tidy(self) and self is not :empty {
    is_tidy(result.0) and is_tidy(result.1) and result.0 is not :empty and result.1 is not :empty
  }

  match self {
    :empty => (:empty, :empty)
    :whole => (:halves(:whole, :empty), :halves(:empty, :whole))
    :halves(:empty, right) => {
      (kept, given) = right.split()
      (:halves(:empty, kept), :halves(:empty, given))
    }
    :halves(left, :empty) => {
      (kept, given) = left.split()
      (:halves(kept, :empty), :halves(given, :empty))
    }
    :halves(left, right) => (:halves(left, :empty), :halves(:empty, right))
  }
}

// Returns the fraction of the number line that the slice covers, rounded to a float.
pub fn Slice.share(self) -> F64 {
  match self {
    :empty => 0.0
    :whole => 1.0
    :halves(left, right) => (left.share() + right.share()) / 2.0
  }
}

// Lists the slice's intervals in order, each by the binary digits that all its points begin with.
// So "0.01*" runs from a quarter up to a half, and "0.*" is the whole line.
pub fn Slice.intervals(self) -> List<Text> {
  var intervals = List<Text>(), digits = "0."
  @add_intervals(edit digits, edit intervals)
  intervals
}

fn Slice.add_intervals(self, edit digits: Text, edit intervals: List<Text>) {
  match self {
    :empty => {}
    :whole => intervals.push("{digits}*")
    :halves(left, right) => {
      digits.push('0')
      left.add_intervals(edit digits, edit intervals)
      _ = digits.pop()
      digits.push('1')
      right.add_intervals(edit digits, edit intervals)
      _ = digits.pop()
    }
  }
}
