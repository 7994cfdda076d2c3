// A point on the number line from 0 up to 1, written as a binary fraction. Each digit picks the
// left or the right half of what remains, so `:left(:right(:start))` is 0.01, or a quarter.
pub type Point = start | left(Point) | right(Point)

pub fn Point.is_in_right_half(self) -> Bool { self is :right(_) }

// Returns the same point, measured within the half that it's in.
pub fn Point.within_half(self) -> read Point {
  match self {
    :start => self
    :left(rest) | :right(rest) => rest
  }
}

// The opposite of `within_half`, for the left half. It adds no zero that would be the last digit,
// so that equal points are written alike.
pub fn Point.in_left_half(take self) -> Point {
  if self is :start { :start } else { :left(self) }
}

// A point's binary digits, with the first one last. Unlike a Point, they're quick to hash.
pub type Digits = List<u8>

pub spec fn point_at(digits: [u8]) -> Point {
  first = digits.last() else return :start
  rest = point_at(digits[..digits.size - 1])
  if first == 1 { :right(rest) } else { :left(rest) }
}

pub fn Point.digits(self) -> Digits {
  claim point_at(result) == self

  match self {
    :start => []
    :left(rest) => rest.digits() + [0]
    :right(rest) => rest.digits() + [1]
  }
}

// Drops the last binary 1, so 0.1011 becomes 0.101, and 0 stays as it is. If a slice was made by
// halving another, this takes its first point to that one's.
pub fn Point.rounded_down(self) -> Point {
  match self {
    :start | :right(:start) => :start
    :left(rest) => rest.rounded_down().in_left_half()
    :right(rest) => :right(rest.rounded_down())
  }
}

expect Point.right(:left(:right(:right(:start)))).rounded_down() == :right(:left(:right(:start)))
expect Point.right(:left(:right(:start))).rounded_down() == :right(:start)
expect Point.left(:right(:start)).rounded_down() == :start
expect Point.start.rounded_down() == :start
