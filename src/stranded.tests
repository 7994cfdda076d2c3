test "slices are listed along the line, until they're removed" {
  var stranded = StrandedSlices.new()
  stranded.add("0.11*", :destroyed(1))
  stranded.add("0.101*", :destroyed(2))
  stranded.add("0.01* 0.100*", :lost_handover(3))
  stranded.remove("0.101*")
  expect stranded.in_order() == [("0.01* 0.100*", :lost_handover(3)), ("0.11*", :destroyed(1))]
}
