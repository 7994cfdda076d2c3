test "a slice has the last number that was filed under each of its points" {
  var index = PointIndex.empty
  expect index.within(:whole).is_empty()

  // These are 0, 0.1, 0.01, 0.11 and 0.1 again.
  index.put([], 1)
  index.put([1], 2)
  index.put([0, 1], 3)
  index.put([1, 1], 4)
  index.put([1], 5)

  (left, right) = Slice.whole.split()
  expect index.within(:whole).sorted() == [1, 3, 4, 5]
  expect index.within(left).sorted() == [1, 3]
  expect index.within(right.split().0.split().0) == [5]
  expect index.within(right.split().0.split().1).is_empty()
}
