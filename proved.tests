test "each group that's offered is accepted, conflicts, or names an unknown item" {
  offers = offer_all(["a", "b", "c"], [["a", "b"], ["a", "z"], ["b", "c"], ["a", "c"], []])
  expect offers.accepted == [["a", "b"], ["b", "c"], []]
  expect offers.conflicting == [["a", "c"]]
}

test "a tree that has made room for a group can be rebuilt from its listing" {
  var tree = offer_all(["a", "b", "c"], [["a", "b"], ["b", "c"]]).tree
  expect make_room(edit tree, ["a", "c"]).map(lost => lost.number) == [2]
  expect try_out(edit tree, "trial", ["b"])
  expect rebuild(tree, ["a", "b", "c"]).outline() == "[b a c]"
}
