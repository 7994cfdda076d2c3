// A point on the number line from 0 up to 1 is a binary fraction. Each digit picks the left or the
// right half of what remains, so [0, 1] is 0.01, or a quarter. Zeros at the end make no difference.
pub type Digits = List<u8>

// Claims take a point a digit at a time, so to them a quarter is `:left(:right(:start))`.
pub type Point = start | left(Point) | right(Point)

pub spec fn Point.is_in_right_half(self) -> Bool { self is :right(_) }

// Returns the same point, measured within the half that it's in.
pub spec fn Point.within_half(self) -> Point {
  match self {
    :start => self
    :left(rest) | :right(rest) => rest
  }
}

// The opposite of `within_half`. It adds no zero that would be the last digit, so that equal points
// are written alike.
pub spec fn Point.in_half(self, digit: u8) -> Point {
  if digit == 1 { return :right(self) }
  if self is :start { :start } else { :left(self) }
}

// Takes a point that's measured within the interval that has these digits, and measures it on the
// whole line.
pub spec fn Point.in_interval(self, digits: [u8]) -> Point {
  claim result.steps_along(digits) == digits.size and result.below(digits.size) == self

  first = digits.first() else return self
  @in_interval(digits[1..]).in_half(first)
}

pub spec fn point_at(digits: [u8]) -> Point { Point.start.in_interval(digits) }

pub proof fn intervals_nest(outer: [u8], inner: [u8]) {
  claim every point: Point {
    point.in_interval(outer + inner) == point.in_interval(inner).in_interval(outer)
  }

  if not outer.is_empty() { intervals_nest(outer[1..], inner) }
}

// How many of the path's digits the point begins with.
pub spec fn Point.steps_along(self, path: [u8]) -> Int {
  claim 0 <= result <= path.size
  decreases path.size

  first = path.first() else return 0
  if @is_in_right_half() != (first == 1) { return 0 }
  1 + @within_half().steps_along(path[1..])
}

// The same point, measured within the interval that its first digits pick.
pub spec fn Point.below(self, depth: Int) -> Point {
  decreases max(depth, 0)

  if depth <= 0 { self } else { @within_half().below(depth - 1) }
}

// Like `in_interval`, for the interval that leaves a path after some steps.
pub spec fn Point.beside(self, path: [u8], steps: Int) -> Point {
  require 0 <= steps < path.size
  claim result.steps_along(path) == steps and result.below(steps + 1) == self

  if steps == 0 {
    return @in_half(if path[0] == 1 { 0 } else { 1 })
  }

  @beside(path[1..], steps - 1).in_half(path[0])
}

// Returns the same point, measured within the interval that its first digits pick.
pub fn after(digits: [u8], depth: Size) -> [u8] {
  claim point_at(result) == point_at(digits).below(depth)

  proof digits_below(digits, depth)
  digits[min(depth, digits.size)..]
}

proof fn digits_below(digits: [u8], depth: Size) {
  claim point_at(digits).below(depth) == point_at(digits[min(depth, digits.size)..])
  decreases depth

  if depth > 0 { digits_below(digits[min(1, digits.size)..], depth - 1) }
}

// Returns how many of the path's digits a point begins with.
pub fn shared_digits(digits: [u8], path: [u8]) -> Size {
  claim result == point_at(digits).steps_along(path)

  proof steps_end_at_a_difference(digits, path)
  for at in digits.common_prefix(path).size..path.size {
    if (digits.get(at) == 1) != (path[at] == 1) { return at }
  }

  path.size
}

proof fn steps_end_at_a_difference(digits: [u8], path: [u8]) {
  spec steps = point_at(digits).steps_along(path)
  claim every at in 0..steps { (digits.get(at) == 1) == (path[at] == 1) }
  claim steps == path.size or (digits.get(steps) == 1) != (path[steps] == 1)

  if not path.is_empty() {
    steps_end_at_a_difference(digits[min(1, digits.size)..], path[1..])
  }
}

// Drops the zeros at the end.
pub fn trimmed(digits: [u8]) -> [u8] {
  claim point_at(result) == point_at(digits)

  size = (digits.find_last(1) else -1) + 1
  proof zeros_are_the_start(digits[size..])
  digits[..size]
}

pub proof fn zeros_are_the_start(digits: [u8]) {
  claim (point_at(digits) is :start) == not digits.has(1)

  if not digits.is_empty() { zeros_are_the_start(digits[1..]) }
}

// Drops the last binary 1, so 0.1011 becomes 0.101, and 0 stays as it is. If a slice was made by
// halving another, this takes its first point to that one's.
pub fn rounded_down(digits: [u8]) -> Digits {
  last_one = digits.find_last(1) else return []
  trimmed(digits[..last_one])
}

expect rounded_down([1, 0, 1, 1]) == [1, 0, 1]
expect rounded_down([1, 0, 1]) == [1]
expect rounded_down([0, 1]).is_empty()
expect rounded_down([]).is_empty()
