fn arcs_for(sectors: [Int]) -> Text {
  var ring = empty_ring
  for sector in sectors { ring[sector] = true }
  arcs_of(ring).map(arc => "{arc}").join(" ")
}

test "neighboring sectors make one arc, even over the crown" {
  expect arcs_for([0, 1, 5, 10, 11]) == "5-6 10-2"
  expect arcs_for([0, 2, 3]) == "12-1 2-4"
  expect arcs_for([11]) == "11-12"
  expect arcs_for(List.filled_by(12, i => i)) == "all"
}
