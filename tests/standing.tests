// Numbers, names, lists and removes groups, through the package's public calls.

import pqtree { NameInUse, PqTree, StandingGroup }

test "every accepted group stands under the next number, and a refusal uses none" {
  var tree = PqTree<Int>.new([30, 10, 40, 20])
  expect tree.groups().is_empty()
  tree.add_group([10, 30, 10])
  tree.add_group([40, 10])
  expect tree.add_group([10, 20]) fails :conflict
  expect tree.add_group([10, 50]) fails :unknown_item(1)
  tree.add_group([])
  tree.add_group([20])
  tree.add_group([30, 10])
  tree.add_group([10, 30, 40])
  expect tree.groups().map(group => group.number) == [1, 2, 3, 4, 5, 6]
  expect tree.groups().map(group => group.members)
    == [[30, 10], [10, 40], [], [20], [30, 10], [30, 10, 40]]
}

test "a tree of no items has standing groups too" {
  var tree = PqTree<Int>.new([])
  tree.add_group([])
  expect tree.groups() == [StandingGroup { number: 1, name: none, members: [] }]
}

test "a named group shares the numbers, and a name in use is refused first" {
  var tree = PqTree<Text>.new(["name", "price", "weight", "tax"])
  expect tree.add_named_group("billing", ["tax", "price", "tax"]) == 1
  tree.add_group(["name", "price"])
  expect tree.add_named_group("shipping", ["price", "weight"]) fails :conflict
  expect tree.add_named_group("billing", ["color"]) fails NameInUse {}
  expect tree.add_named_group("billing", ["price", "weight"]) fails NameInUse {}
  expect tree.add_named_group("billing", ["tax", "weight"]) fails NameInUse {}
  expect tree.add_named_group("shipping", ["weight", "color"]) fails :unknown_item(1)
  expect tree.add_named_group("shipping", ["weight"]) == 3
  expect tree.groups() == [
    StandingGroup<Text> { number: 1, name: "billing", members: ["price", "tax"] },
    StandingGroup<Text> { number: 2, name: none, members: ["name", "price"] },
    StandingGroup<Text> { number: 3, name: "shipping", members: ["weight"] },
  ]

  expect tree.count() == 4
}

test "a name is any text, and is compared exactly" {
  var tree = PqTree<Int>.new([1])
  tree.add_group([])
  for at, name in ["", " ", "a", "A", "a ", "1", "\u{e9}", "e\u{301}", "\n"] {
    expect tree.add_named_group(name, []) == at + 2
    expect tree.add_named_group(name, []) fails NameInUse {}
    expect tree.groups()[at + 1].name == name
  }
}
