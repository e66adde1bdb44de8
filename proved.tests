test "each group that's offered is accepted, conflicts, or names an unknown item" {
  history = offer_all(["a", "b", "c"], [["a", "b"], ["a", "z"], ["b", "c"], ["a", "c"], []])
  expect history.accepted == [["a", "b"], ["b", "c"], []]
  expect history.conflicting == [["a", "c"]]
}
