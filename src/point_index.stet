// Numbers filed under points of the line, so that a slice's can be found without reading the rest.
import ./point { Point, point_at, zeros_are_the_start }
import ./slice { Slice, has_point, spelled_out }

// `first` is what's filed under the interval's first point.
pub type PointIndex = empty | node(first: Int?, left: PointIndex, right: PointIndex)

pub spec fn number_at(index: PointIndex, point: Point) -> Int? {
  :node(first, left, right) = index else return none
  match point {
    :start => first
    :left(rest) => number_at(left, rest)
    :right(rest) => number_at(right, rest)
  }
}

// Files a number under the point that has these digits, in place of any that was there.
pub fn PointIndex.put(edit self, digits: [u8], number: Int) {
  require digits.is_empty() or digits.last() == 1
  claim number_at(self, point_at(digits)) == number
  claim every point: Point {
    point == point_at(digits) or number_at(self, point) == number_at(old self, point)
  }

  proof zeros_are_the_start(digits)
  if self is :empty { self = :node(none, :empty, :empty) }
  if edit self is :node(first, left, right) {
    match digits.first() {
      none => first = number
      some(1) => right.put(digits[1..], number)
      some(_) => left.put(digits[1..], number)
    }
  }
}

// Returns the numbers that are filed under the slice's points.
pub fn PointIndex.within(self, slice: Slice) -> List<Int> {
  claim every point: Point {
    if has_point(slice, point) and number_at(self, point) is some(number) { result.has(number) }
  }

  claim every number in result {
    any point: Point { has_point(slice, point) and number_at(self, point) == number }
  }

  :node(first, left, right) = self else return []
  prove every point: Point { number_at(left, point) == number_at(self, :left(point)) }
  prove every point: Point { number_at(right, point) == number_at(self, :right(point)) }
  var numbers = match slice {
    :empty => return []
    :whole => left.within(slice) + right.within(slice)
    :halves(in_left, in_right) => left.within(in_left) + right.within(in_right)
    :within(path, inner) => return @within(spelled_out(path, copy inner.value))
  }

  if first is some(number) and slice.has([]) { numbers.push(number) }
  numbers
}
