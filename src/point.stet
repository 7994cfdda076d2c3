// A point on the number line from 0 up to 1 is a binary fraction. Each digit picks the left or the
// right half of what remains, so [0, 1] is 0.01, or a quarter. Zeros at the end make no difference.
pub type Digits = List<u8>

// Claims take a point a digit at a time, so to them a quarter is `:left(:right(:start))`.
pub type Point = start | left(Point) | right(Point)

pub spec fn Point.is_in_right_half(self) -> Bool { self is :right(_) }

// Returns the same point, measured within the half that it's in.
pub spec fn Point.within_half(self) -> Point {
  match self {
    :start => self
    :left(rest) | :right(rest) => rest
  }
}

// The opposite of `within_half`. It adds no zero that would be the last digit, so that equal points
// are written alike.
pub spec fn Point.in_half(self, digit: u8) -> Point {
  if digit == 1 { return :right(self) }
  if self is :start { :start } else { :left(self) }
}

// Takes a point that's measured within the interval that has these digits, and measures it on the
// whole line.
pub spec fn Point.in_interval(self, digits: [u8]) -> Point {
  first = digits.first() else return self
  @in_interval(digits[1..]).in_half(first)
}

pub spec fn point_at(digits: [u8]) -> Point { Point.start.in_interval(digits) }

pub proof fn intervals_nest(outer: [u8], inner: [u8]) {
  claim every point: Point {
    point.in_interval(outer + inner) == point.in_interval(inner).in_interval(outer)
  }

  if not outer.is_empty() {
    intervals_nest(outer[1..], inner)
    prove (outer + inner)[1..] == outer[1..] + inner
  }
}

// Returns the same point, measured within the interval that its first digits pick.
pub fn after(digits: [u8], depth: Size) -> [u8] { digits[min(depth, digits.size)..] }

// Drops the zeros at the end.
pub fn trimmed(digits: [u8]) -> [u8] {
  claim point_at(result) == point_at(digits)

  size = (digits.find_last(1) else -1) + 1
  proof zeros_are_the_start(digits[size..])
  proof intervals_nest(digits[..size], digits[size..])
  prove digits[..size] + digits[size..] == digits
  digits[..size]
}

pub proof fn zeros_are_the_start(digits: [u8]) {
  claim (point_at(digits) is :start) == not digits.has(1)

  if not digits.is_empty() { zeros_are_the_start(digits[1..]) }
}

// Drops the last binary 1, so 0.1011 becomes 0.101, and 0 stays as it is. If a slice was made by
// halving another, this takes its first point to that one's.
pub fn rounded_down(digits: [u8]) -> Digits {
  last_one = digits.find_last(1) else return []
  trimmed(digits[..last_one])
}

expect rounded_down([1, 0, 1, 1]) == [1, 0, 1]
expect rounded_down([1, 0, 1]) == [1]
expect rounded_down([0, 1]).is_empty()
expect rounded_down([]).is_empty()
