const usual = Rules {}

test "each rule can be met to the minute" {
  expect usual.faults([240, 360]).is_empty()
  expect usual.faults([239, 360]) == [:too_little_rest(599)]
  expect usual.faults([359, 241]) == [:no_long_rest(359)]
  expect usual.faults([239, 1, 360]) == [:too_many_pieces(599)]
}

test "breaks beyond the required rest do no harm" {
  expect usual.faults([60, 360, 90, 240, 60]).is_empty()
}

test "a day can break two rules" {
  expect usual.faults([]) == [:too_little_rest(0), :no_long_rest(0)]
  expect usual.faults([200, 200, 200]) == [:no_long_rest(200), :too_many_pieces(400)]
}
