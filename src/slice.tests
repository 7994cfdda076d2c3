import random

test "a slice is halved, and its first point stays with the part that's kept" {
  (left, right) = Slice.whole.split()
  expect left.intervals() == ["0.0*"] and right.intervals() == ["0.1*"]

  (kept, given) = right.split()
  expect kept.intervals() == ["0.10*"] and given.intervals() == ["0.11*"]
  expect kept.first_point() == right.first_point()
  expect given.share() == 0.25
}

test "a slice in two pieces is split between them" {
  (left, right) = Slice.whole.split()
  pieces = left.split().0.union(right.split().1)
  expect pieces.intervals() == ["0.00*", "0.11*"] and pieces.text() == "0.00* 0.11*"
  expect pieces.split() == (left.split().0, right.split().1)
}

test "an empty slice has no points" {
  expect Slice.empty.first_point() is none
  expect Slice.empty.intervals().is_empty() and Slice.empty.share() == 0.0
}

type Choices = List<u8> where it.size <= 100

test "parts that come back in any order make the whole line again" (
  splits: Choices,
  joins: Choices,
) {
  var parts: List<Slice> = [:whole]
  for choice in splits {
    at = Int(choice) % parts.size
    (kept, given) = parts[at].split()
    expect kept.first_point() == parts[at].first_point()
    parts[at] = kept
    parts.push(given)
  }

  var joined = Slice.empty
  for choice in joins {
    if not parts.is_empty() {
      joined = joined.union(parts.swap_remove(Int(choice) % parts.size))
    }
  }

  for part in parts { joined = joined.union(part) }
  expect joined == :whole
}

test "a deep slice is written, found and put back like any other" (seed: Int, depth: u8) {
  var rng = random.new(seed), deep = Slice.whole, rest = List<Slice>(), digits = Digits()
  for _ in 0..Int(depth) {
    digit = u8(rng.below(2))
    (left, right) = deep.split()
    deep = if digit == 1 { right } else { left }
    rest.push(if digit == 1 { left } else { right })
    digits.push(digit)
  }

  expect deep.intervals() == ["0.{digits.map(digit => "{digit}").join("")}*"]
  expect deep.first_point() == trimmed(digits) and deep.share() == F64(0.5).powi(Int(depth))
  expect deep.has(trimmed(digits)) and deep.has(digits + [1])
  for part in rest {
    expect not part.has(digits) and part.first_point() is some(first) and not deep.has(first)
  }

  rng.shuffle(edit rest)
  for part in rest { deep = deep.union(part) }
  expect deep == :whole
}
