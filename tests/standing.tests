// Numbers, names, lists and removes groups, through the package's public calls.

import pqtree { NameInUse, NoSuchGroup, PqTree, StandingGroup }
import ./helpers { numbers, tree_of }

test "every accepted group stands under the next number, and a refusal uses none" {
  var tree = PqTree<Int>.new([30, 10, 40, 20])
  expect tree.groups().is_empty()
  tree.add_group([10, 30, 10])
  tree.add_group([40, 10])
  expect tree.add_group([10, 20]) fails :conflict
  expect tree.add_group([10, 50]) fails :unknown_item(1)
  tree.add_group([])
  tree.add_group([20])
  tree.add_group([30, 10])
  tree.add_group([10, 30, 40])
  expect numbers(tree.groups()) == [1, 2, 3, 4, 5, 6]
  expect tree.groups().map(group => group.members)
    == [[30, 10], [10, 40], [], [20], [30, 10], [30, 10, 40]]
}

test "a tree of no items has standing groups too" {
  var tree = PqTree<Int>.new([])
  tree.add_group([])
  expect tree.groups() == [StandingGroup { number: 1, name: none, members: [] }]
  tree.remove_group(1)
  expect tree.groups().is_empty() and tree.count() == 1
}

test "a named group shares the numbers, and a name in use is refused first" {
  var tree = PqTree<Text>.new(["name", "price", "weight", "tax"])
  expect tree.add_named_group("billing", ["tax", "price", "tax"]) == 1
  tree.add_group(["name", "price"])
  expect tree.add_named_group("shipping", ["price", "weight"]) fails :conflict
  expect tree.add_named_group("billing", ["color"]) fails NameInUse {}
  expect tree.add_named_group("billing", ["price", "weight"]) fails NameInUse {}
  expect tree.add_named_group("billing", ["tax", "weight"]) fails NameInUse {}
  expect tree.add_named_group("shipping", ["weight", "color"]) fails :unknown_item(1)
  expect tree.add_named_group("shipping", ["weight"]) == 3
  expect tree.groups() == [
    StandingGroup<Text> { number: 1, name: "billing", members: ["price", "tax"] },
    StandingGroup<Text> { number: 2, name: none, members: ["name", "price"] },
    StandingGroup<Text> { number: 3, name: "shipping", members: ["weight"] },
  ]

  expect tree.count() == 4
}

test "a name is any text, and is compared exactly" {
  var tree = PqTree<Int>.new([1])
  tree.add_group([])
  for at, name in ["", " ", "a", "A", "a ", "1", "\u{e9}", "e\u{301}", "\n"] {
    expect tree.add_named_group(name, []) == at + 2
    expect tree.add_named_group(name, []) fails NameInUse {}
    expect tree.groups()[at + 1].name == name
  }
}

test "a removal frees just what no other standing group holds" {
  var tree = tree_of("abcd", "ab bc abc ab")
  expect tree.count() == 4
  tree.remove_group(1)
  expect tree.count() == 4
  tree.remove_group(4)
  expect tree.count() == 8 and tree.outline() == "((a (b c)) d)"
  tree.remove_group(2)
  expect tree.count() == 12 and tree.outline() == "((a b c) d)"
  tree.remove_group(3)
  expect tree.count() == 24 and tree.groups().is_empty()
  tree.add_group([])
  expect tree.groups() == [StandingGroup { number: 5, name: none, members: [] }]
}

test "removing a group that doesn't stand changes nothing" {
  var tree = tree_of("abcd", "")
  tree.add_named_group("billing", ['a', 'b'])
  tree.add_named_group("gone", ['b', 'c'])
  tree.add_group(['d'])
  tree.remove_group(2)
  before = tree.groups()
  expect tree.remove_group(each(2, 0, 4, -1, Int.min_value(), Int.max_value())) fails NoSuchGroup {}
  expect tree.remove_named_group(each("Billing", "gone", "", "1")) fails NoSuchGroup {}
  expect tree.groups() == before and tree.outline() == "((a b) c d)"
}

test "a removal frees the name but not the number, and brings no refused group back" {
  var tree = tree_of("abc", "")
  tree.add_group(['a', 'b'])
  tree.add_named_group("x", ['b', 'c'])
  expect tree.add_group(['a', 'c']) fails :conflict
  if each(true, false) { tree.remove_group(2) } else { tree.remove_named_group("x") }
  expect tree.outline() == "((a b) c)"
  expect tree.add_named_group("x", []) == 3
}

test "a copy has the same groups, names and next number, and is independent" {
  var tree = tree_of("abc", "")
  expect tree.add_named_group("x", ['a', 'b']) == 1

  var other = copy tree
  expect other.add_named_group("x", []) fails NameInUse {}
  other.remove_named_group("x")
  expect other.add_named_group("x", ['b', 'c']) == 2

  expect tree.groups() == [StandingGroup<Char> { number: 1, name: "x", members: ['a', 'b'] }]
  expect tree.add_named_group("y", []) == 2
  expect other.groups() == [StandingGroup<Char> { number: 2, name: "x", members: ['b', 'c'] }]
}
