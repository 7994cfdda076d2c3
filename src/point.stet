// A point on the number line from 0 up to 1, written as a binary fraction. Each digit picks the
// left or the right half of what remains, so `:left(:right(:start))` is 0.01, or a quarter.
pub type Point = start | left(Point) | right(Point)

pub fn Point.is_in_right_half(self) -> Bool { self is :right(_) }

// Returns the same point, measured within the half that it's in.
pub fn Point.within_half(self) -> Point {
  match self {
    :start => :start
    :left(rest) | :right(rest) => rest
  }
}

// The opposite of `within_half`, for the left half. It adds no zero that would be the last digit,
// so that equal points are written alike.
pub fn Point.in_left_half(self) -> Point {
  if self is :start { :start } else { :left(self) }
}
