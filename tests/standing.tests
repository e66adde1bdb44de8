// Numbers, names, lists and removes groups, through the package's public calls.

import pqtree { PqTree, StandingGroup }

test "every accepted group stands under the next number, and a refusal uses none" {
  var tree = PqTree<Int>.new([30, 10, 40, 20])
  expect tree.groups().is_empty()
  tree.add_group([10, 30, 10])
  tree.add_group([40, 10])
  expect tree.add_group([10, 20]) fails :conflict
  expect tree.add_group([10, 50]) fails :unknown_item(1)
  tree.add_group([])
  tree.add_group([20])
  tree.add_group([30, 10])
  tree.add_group([10, 30, 40])
  expect tree.groups().map(group => group.number) == [1, 2, 3, 4, 5, 6]
  expect tree.groups().map(group => group.members)
    == [[30, 10], [10, 40], [], [20], [30, 10], [30, 10, 40]]
}

test "a tree of no items has standing groups too" {
  var tree = PqTree<Int>.new([])
  tree.add_group([])
  expect tree.groups() == [StandingGroup { number: 1, members: [] }]
}
