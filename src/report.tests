test final_value {
  []           => "none (every edit was lost)"
  ["v1"]       => "v1"
  ["v1", "v2"] => "v1 or v2 (unsettled)"
}

test "a tiny slice isn't shown as nothing, nor the rest as everything" {
  var tiny = Slice.whole, rest = Slice.empty
  for _ in 0..70 {
    (kept, given) = tiny.split()
    (tiny, rest) = (kept, rest.union(given))
  }

  expect percent(tiny) == "<0.01%" and percent(rest) == ">99.99%"
  expect percent(rest.union(tiny)) == "100%"
}

test "the table abbreviates a slice that's in many pieces" {
  quarter = Slice.halves(:whole, :empty)
  two = Slice.halves(quarter, quarter)
  expect first_intervals(two) == "0.00* 0.10*"
  expect first_intervals(:halves(two, two)) == "0.000* and 3 more"
}
