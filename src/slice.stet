// A slice is a share of the number line: the identity half of an interval tree clock.
import ./point { Digits, Point, after, intervals_nest, point_at, shared_digits, trimmed }

// A slice has a level for each time that it's been halved, and there may be thousands. So `within`
// stands for many levels at once, which each have one empty half. Its digits pick the other halves.
pub type Slice = empty | whole | halves(Slice, Slice) | within(Frozen<Digits>, Frozen<Slice>)

// Each `within` has this many digits, and starts at a multiple of it, so that they line up with
// each other and with the trunks of clocks. Only speed depends on that.
pub const stride = 64

// Every claim about a slice is in terms of the points that it has.
pub spec fn has_point(slice: Slice, point: Point) -> Bool {
  match slice {
    :empty => false
    :whole => true
    :halves(left, right) =>
      has_point(if point.is_in_right_half() { right } else { left }, point.within_half())
    :within(path, inner) =>
      point.steps_along(path) == path.size and has_point(inner, point.below(path.size))
  }
}

pub spec fn are_apart(a: Slice, b: Slice) -> Bool {
  every point: Point { not (has_point(a, point) and has_point(b, point)) }
}

pub spec fn is_union(both: Slice, a: Slice, b: Slice) -> Bool {
  every point: Point {
    has_point(both, point) == (has_point(a, point) or has_point(b, point))
  }
}

// A tidy slice has no levels that it could do without. Every slice that's made here from tidy ones
// is tidy.
pub spec fn is_tidy(slice: Slice) -> Bool {
  match slice {
    :empty | :whole => true
    :halves(left, right) => is_tidy(left) and is_tidy(right) and (left != right or is_divided(left))
    :within(_, inner) => is_tidy(inner) and is_divided(inner)
  }
}

spec fn is_divided(slice: Slice) -> Bool { slice is :halves(_, _) | :within(_, _) }

// A tidy slice has a point unless it's written `:empty`.
pub proof fn tidy_is_empty(slice: Slice) {
  claim if is_tidy(slice) and slice is not :empty {
    any point: Point { has_point(slice, point) }
  }

  spec first = first_point_of(slice)
}

// A tidy slice lacks a point unless it's written `:whole`.
pub proof fn tidy_is_whole(slice: Slice) {
  claim if is_tidy(slice) and slice is not :whole {
    any point: Point { not has_point(slice, point) }
  }

  if slice is :halves(left, right) {
    tidy_is_whole(left)
    tidy_is_whole(right)
    prove every point: Point { has_point(left, point) == has_point(slice, :left(point)) }
    prove every point: Point { has_point(right, point) == has_point(slice, :right(point)) }
  }

  if slice is :within(path, inner) {
    tidy_is_whole(inner)
    prove every point: Point {
      has_point(inner, point) == has_point(slice, point.in_interval(path))
    }
  }
}

// Puts two halves side by side, and merges them if they're both empty or both whole.
fn from_halves(take left: Slice, take right: Slice) -> Slice {
  claim every point: Point {
    has_point(result, point) == has_point(:halves(old left, old right), point)
  }

  claim if is_tidy(old left) and is_tidy(old right) { is_tidy(result) }

  if left is :empty and right is :empty { return :empty }
  if left is :whole and right is :whole { return :whole }
  :halves(left, right)
}

// Writes out the levels of a `within`, one by one.
pub fn spelled_out(path: [u8], take inner: Slice) -> Slice {
  claim every point: Point {
    has_point(result, point)
      == (point.steps_along(path) == path.size and has_point(old inner, point.below(path.size)))
  }

  claim if is_tidy(old inner) {
    is_tidy(result)
      and (result is :empty) == (old inner is :empty)
      and (result is not :whole or old inner is :whole)
  }

  first = path.first() else return inner
  rest = spelled_out(path[1..], inner)
  if first == 1 { from_halves(:empty, rest) } else { from_halves(rest, :empty) }
}

// The two have the same points, and if the first is tidy, so is the second.
spec fn is_rewritten(was: Slice, now: Slice) -> Bool {
  (every point: Point { has_point(now, point) == has_point(was, point) })
    and if is_tidy(was) {
      is_tidy(now)
        and (now is :empty) == (was is :empty)
        and (now is :whole) == (was is :whole)
        and first_point_of(now) == first_point_of(was)
    }
}

// Writes as many of the slice's top levels as it can with `within`. The level just above a whole
// interval is left out, since a clock is simplified there.
fn Slice.packed(self) -> Slice {
  claim is_rewritten(self, result)

  if self is :within(path, inner) { return :within(path, Frozen.of(inner.packed())) }
  var path = Digits()
  inner = @descend(stride, edit path) else return self
  :within(Frozen.of(path), Frozen.of(inner.packed()))
}

// Goes down through levels that each have one empty half, and adds their digits to the path.
fn Slice.descend(self, levels: Size, edit path: Digits) -> read Slice? {
  spec depth = (old path).size
  claim path.size >= depth and path[..depth] == old path
  claim if result is some(inner) {
    is_divided(inner)
      and is_divided(self)
      and (every point: Point {
        has_point(self, point)
          == (point.steps_along(path[depth..]) == levels and has_point(inner, point.below(levels)))
      })
      and path.size == depth + levels
      and if is_tidy(self) {
        is_tidy(inner) and first_point_of(self) == first_point_of(inner).in_interval(path[depth..])
      }
  }

  match self {
    :halves(_, _) | :within(_, _) if levels == 0 => self
    :halves(:empty, right) => {
      path.push(1)
      right.descend(levels - 1, edit path)
    }
    :halves(left, :empty) => {
      path.push(0)
      left.descend(levels - 1, edit path)
    }
    else => none
  }
}

pub fn Slice.has(self, point: [u8]) -> Bool {
  claim result == has_point(self, point_at(point))

  match self {
    :empty => false
    :whole => true
    :halves(left, right) => if point.first() == 1 {
      right.has(after(point, 1))
    } else {
      left.has(after(point, 1))
    }
    :within(path, inner) =>
      shared_digits(point, path) == path.size and inner.has(after(point, path.size))
  }
}

// A tidy slice's lowest point.
pub spec fn first_point_of(slice: Slice) -> Point {
  claim if is_tidy(slice) and slice is not :empty { has_point(slice, result) }

  match slice {
    :empty | :whole => :start
    :halves(:empty, right) => first_point_of(right).in_half(1)
    :halves(left, _) => first_point_of(left).in_half(0)
    :within(path, inner) => first_point_of(inner).in_interval(path)
  }
}

// Returns a tidy slice's lowest point, or none if it's empty.
pub fn Slice.first_point(self) -> Digits? {
  claim (result is none) == (self is :empty)
  claim if result is some(first) { point_at(first) == first_point_of(self) }

  if self is :empty { return none }
  var digits = Digits()
  @add_first_point(edit digits)
  trimmed(digits)
}

fn Slice.add_first_point(self, edit digits: Digits) {
  claim point_at(digits) == first_point_of(self).in_interval(old digits)

  proof intervals_nest(digits, [0])
  proof intervals_nest(digits, [1])
  match self {
    :empty | :whole => {}
    :halves(:empty, right) => {
      digits.push(1)
      right.add_first_point(edit digits)
    }
    :halves(left, _) => {
      digits.push(0)
      left.add_first_point(edit digits)
    }
    :within(path, inner) => {
      proof intervals_nest(digits, path)
      digits.extend(path)
      inner.add_first_point(edit digits)
    }
  }
}

pub fn Slice.union(self, other: Slice) -> Slice {
  claim is_union(result, self, other)
  claim if is_tidy(self) and is_tidy(other) {
    is_tidy(result) and (result is :empty) == (self is :empty and other is :empty)
  }

  match (self, other) {
    (:whole, _) | (_, :whole) => :whole
    (:empty, _) => copy other
    (_, :empty) => copy self
    (:halves(left, right), :halves(other_left, other_right)) =>
      from_halves(left.union(other_left), right.union(other_right))
    (:within(path, inner), :within(other_path, other_inner)) if path == other_path => {
      both = inner.union(other_inner)
      if both is :whole { spelled_out(path, both) } else { :within(path, Frozen.of(both)) }
    }
    (:within(path, inner), _) => spelled_out(path, copy inner.value).union(other)
    (_, :within(path, inner)) => @union(spelled_out(path, copy inner.value))
  }
}

// Returns the part to keep, which has the slice's first point, and the part to give away.
pub fn Slice.split(self) -> (Slice, Slice) {
  claim is_split(self, result.0, result.1)

  (kept, given) = @halved()
  (kept.packed(), given.packed())
}

pub spec fn is_split(slice: Slice, kept: Slice, given: Slice) -> Bool {
  is_union(slice, kept, given)
    and are_apart(kept, given)
    and if is_tidy(slice) {
      // A slice can always be split again, however small it is.
      first_point_of(kept) == first_point_of(slice)
        and if slice is not :empty {
          is_tidy(kept) and is_tidy(given) and is_divided(kept) and is_divided(given)
        }
    }
}

fn Slice.halved(self) -> (Slice, Slice) {
  claim is_split(self, result.0, result.1)

  match self {
    :empty => (:empty, :empty)
    :whole => (:halves(:whole, :empty), :halves(:empty, :whole))
    :halves(:empty, right) => {
      (kept, given) = right.halved()
      (:halves(:empty, kept), :halves(:empty, given))
    }
    :halves(left, :empty) => {
      (kept, given) = left.halved()
      (:halves(kept, :empty), :halves(given, :empty))
    }
    :halves(left, right) => (:halves(left, :empty), :halves(:empty, right))
    :within(path, inner) => {
      (kept, given) = inner.halved()
      (:within(path, Frozen.of(kept)), :within(path, Frozen.of(given)))
    }
  }
}

// Returns the fraction of the number line that the slice covers, rounded to a float.
pub fn Slice.share(self) -> F64 {
  match self {
    :empty => 0.0
    :whole => 1.0
    :halves(left, right) => (left.share() + right.share()) / 2.0
    :within(path, inner) => spelled_out(path, copy inner.value).share()
  }
}

// Lists the slice's intervals in order, each by the binary digits that all its points begin with.
// So "0.01*" runs from a quarter up to a half, and "0.*" is the whole line.
pub fn Slice.intervals(self) -> List<Text> {
  var intervals = List<Text>(), digits: List<u8> = ['0', '.']
  @add_intervals(edit digits, edit intervals)
  intervals
}

// The slice as it's printed: its intervals, with a space between them.
pub fn Slice.text(self) -> Text { @intervals().join(" ") }

fn Slice.add_intervals(self, edit digits: List<u8>, edit intervals: List<Text>) {
  match self {
    :empty => {}
    :whole => intervals.push((digits + ['*']).into_text() else panic("digits are ASCII"))
    :halves(left, right) => {
      digits.push('0')
      left.add_intervals(edit digits, edit intervals)
      _ = digits.pop()
      digits.push('1')
      right.add_intervals(edit digits, edit intervals)
      _ = digits.pop()
    }
    :within(path, inner) => {
      depth = digits.size
      digits.extend(path.map(digit => '0' + digit))
      inner.add_intervals(edit digits, edit intervals)
      digits.truncate(depth)
    }
  }
}
