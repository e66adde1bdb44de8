// Asks what's in a proposed group's way, through the package's public calls.

import pqtree { NoSuchGroup, PqTree }
import ./helpers { long_chain, numbers, tree_of }

test "older groups are kept, even if more have to be given up" {
  (letters, groups, given_up) = each(
    ("abcdef", "ab ef bc cd", "[4]"),
    ("abcde", "ab bc cd ae", "[3, 4]"),  // Removing 1 alone would do.
    ("abcdef", "ab de df ac", "[3, 4]"),
    ("abcd", "ab ac ab ac", "[2, 4]"),
    ("abcd", "ab cd", "[]"),
  )

  expect "{numbers(tree_of(letters, groups).to_give_up_for(['a', 'd']))}" == given_up
}

test "a tree of no items has nothing in the way" {
  var tree = tree_of("", "")
  tree.add_group([])
  expect tree.clash_with([]).is_empty() and tree.to_give_up_for([]).is_empty()
  expect tree.clash_with(['a']) fails :unknown_item(0)
  expect tree.to_give_up_for(['a']) fails :unknown_item(0)
}

test "the clash is the one whose highest numbers are lowest" {
  (letters, groups, clash) = each(
    ("abcdef", "ab ef bc cd", "[1, 3, 4]"),  // 3 shares no item with the proposed group.
    ("abcde", "ab bc cd ae", "[1, 2, 3]"),   // 1 and 4 is shorter.
    ("abcdef", "ab de df ac", "[2, 3]"),     // 1 and 4 starts lower.
    ("abcd", "ab ab ac ac", "[1, 3]"),       // 2 and 3 ties on the highest.
    ("abcd", "ab cd", "[]"),
  )

  expect "{numbers(tree_of(letters, groups).clash_with(['a', 'd']))}" == clash
}

test "once one clash is broken, the next is given" {
  var tree = tree_of("abcdef", "ab de df ac")
  tree.remove_group(3)
  expect numbers(tree.clash_with(['a', 'd'])) == [1, 4]
  expect numbers(tree.to_give_up_for(['a', 'd'])) == [4]
}

test "a refusal is explained and resolved" {
  var tree = PqTree<Text>.new(["name", "price", "weight", "tax"])
  tree.add_named_group("billing", ["tax", "price", "tax"])
  tree.add_group(["name", "price"])
  tree.add_named_group("shipping", ["weight"])
  listing = tree.groups()

  expect tree.clash_with(["weight", "tax"]).is_empty()
  expect tree.to_give_up_for(["weight", "tax"]).is_empty()
  expect tree.clash_with(["price", "weight", "color"]) fails :unknown_item(2)
  expect tree.to_give_up_for(["price", "weight", "color"]) fails :unknown_item(2)
  expect tree.clash_with(["price", "weight"]) == listing[..2]
  expect tree.to_give_up_for(["price", "weight"]) == [listing[1]]
  expect tree.groups() == listing and tree.count() == 4

  tree.remove_group(2)
  expect tree.count() == 12
  expect tree.remove_group(each(2, 0)) fails NoSuchGroup {}
  expect tree.remove_named_group("Billing") fails NoSuchGroup {}
  expect tree.add_named_group("freight", ["price", "weight"]) == 4
  expect tree.outline() == "(name [weight price tax])"
}

test "a short clash is found at the end of a long chain" {
  var tree = long_chain()
  expect numbers(tree.clash_with([990, 1000])) == [989, 990]
  expect numbers(tree.to_give_up_for([990, 1000])) == [990]
  tree.remove_group(990)
  expect tree.count() == 8
  expect tree.add_named_group("shortcut", [990, 1000]) == 1000
  expect tree.count() == 2
}

test "a group that would close a ring clashes with the whole chain" {
  tree = long_chain()
  expect tree.clash_with([1, 1000]) == tree.groups()
  expect numbers(tree.to_give_up_for([1, 1000])) == [999]
}
