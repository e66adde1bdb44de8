// Drops items, through the package's public calls.

import pqtree { NameInUse, NoSuchItem, PqTree, StandingGroup, TooLarge }
import ./helpers { items_below, long_chain, numbers, tree_of }

fn listing<T: Key + Copy + Owned + Shown>(tree: PqTree<T>) -> List<Text> {
  tree.groups().map(group => {
    members = group.members.map(item => "{item}").join(", ")
    "{group.number} {group.name else "-"} [{members}]"
  })
}

test "a dropped item is gone, and is unknown from then on" {
  var tree = PqTree<Text>.new(["name", "price", "weight", "tax"])
  expect tree.add_named_group("billing", ["price", "tax"]) == 1
  expect tree.count() == 12
  before = tree.groups()
  tree.drop_item("weight")
  expect tree.count() == 4 and tree.outline() == "(name (price tax))" and tree.groups() == before

  expect tree.drop_item(each("weight", "color")) fails NoSuchItem {}
  expect tree.add_group(["name", "weight"]) fails :unknown_item(1)
  expect tree.clash_with(["name", "weight"]) fails :unknown_item(1)
  expect tree.to_give_up_for(["name", "weight"]) fails :unknown_item(1)
  expect tree.count() == 4 and tree.outline() == "(name (price tax))" and tree.groups() == before
}

test "a drop takes the item out of its groups, and uses no number" {
  var tree = tree_of("abcde", "")
  tree.add_named_group("x", ['a', 'b', 'c'])
  tree.add_group(['d', 'e'])
  expect tree.count() == 24
  tree.drop_item('b')
  expect tree.count() == 8 and listing(tree) == ["1 x [a, c]", "2 - [d, e]"]
  expect tree.add_named_group("y", ['c', 'd']) == 3
  expect tree.outline() == "[a c d e]"
}

test "a group still stands with one member or none" {
  var tree = tree_of("abcde", "ab bc cd")
  tree.drop_item('a')
  expect tree.outline() == "([b c d] e)" and tree.count() == 4
  tree.drop_item('b')
  expect tree.outline() == "((c d) e)" and tree.count() == 4
  expect listing(tree) == ["1 - []", "2 - [c]", "3 - [c, d]"]
  tree.remove_group(3)
  expect tree.count() == 6
}

test "dropping the last item leaves a tree of no items, whose groups keep their names" {
  var tree = tree_of("a", "")
  tree.add_named_group("solo", ['a'])
  tree.drop_item('a')
  expect tree.count() == 1 and tree.orderings().list() == [[]] and tree.shape() is none
  expect tree.groups() == [StandingGroup<Char> { number: 1, name: "solo", members: [] }]
  expect tree.add_named_group("solo", []) fails NameInUse {}
  expect tree.drop_item('a') fails NoSuchItem {}
}

test "a drop from a copy doesn't affect the original, nor the other way round" {
  var tree = tree_of("abc", "ab")
  var other = copy tree
  other.drop_item('c')
  tree.drop_item('a')
  expect other.orderings().list() == [['a', 'b'], ['b', 'a']] and listing(other) == ["1 - [a, b]"]
  expect tree.orderings().list() == [['b', 'c'], ['c', 'b']] and listing(tree) == ["1 - [b]"]
}

test "a drop can bring the count into range, and leaves the other items in their order" {
  items = List.filled_by(21, at => at + 1)
  var tree = PqTree<Int>.new(items)
  expect tree.count() fails TooLarge {}
  tree.drop_item(7)
  expect tree.count() == 2_432_902_008_176_640_000
  expect tree.ordering() == items[..6] + items[7..]
}

test "a chain of 1,000 items can lose both its ends, and still explain a refusal" {
  items = List.filled_by(1000, at => at + 1)
  var tree = long_chain()
  tree.drop_item(1000)
  tree.drop_item(1)
  expect tree.count() == 2 and tree.ordering() == items[1..999] and tree.groups().size == 999
  expect numbers(tree.clash_with([997, 999])) == [996, 997]
  expect numbers(tree.to_give_up_for([997, 999])) == [997]
}

test "a drop brings no refused group back" {
  var tree = tree_of("abcd", "ab bc")
  expect tree.add_group(['b', 'd']) fails :conflict
  tree.drop_item('a')
  expect tree.outline() == "((b c) d)" and listing(tree) == ["1 - [b]", "2 - [b, c]"]
}

test "items that were only tied together through the dropped one come apart" {
  var tree = tree_of("abcd", "ab bc")
  expect tree.outline() == "([a b c] d)"
  tree.drop_item('b')
  expect tree.outline() == "(a c d)" and tree.count() == 6
  tree.add_group(['a', 'd'])
  tree.add_group(['c', 'd'])
  expect tree.outline() == "[a d c]"
}

test "a drop can rearrange the other items" {
  var tree = tree_of("adbc", "ab bc")
  expect tree.ordering() == ['a', 'b', 'c', 'd'] and tree.count() == 4
  tree.drop_item('b')
  expect tree.ordering() == ['a', 'd', 'c'] and tree.count() == 6
  tree.add_group(['a', 'c'])
  expect listing(tree) == ["1 - [a]", "2 - [c]", "3 - [a, c]"]
  expect tree.ordering() == ['a', 'c', 'd'] and tree.count() == 4
}

test "grouping a dropped item's old neighbors doesn't always restore the tie" {
  var tree = tree_of("abxcde", "abx xcd")
  expect tree.count() == 16
  tree.drop_item('x')
  expect tree.count() == 24

  var neighbors = copy tree
  neighbors.add_group(['b', 'c'])
  expect neighbors.count() == 4

  tree.add_group(['a', 'b', 'c', 'd'])
  expect tree.count() == 16 and tree.outline() == "(((a b) (c d)) e)"
}

test "a drop can make room for a group that was refused" {
  var tree = tree_of("abcde", "ab bc cd")
  expect tree.add_group(['a', 'd']) fails :conflict
  expect numbers(tree.clash_with(['a', 'd'])) == [1, 2, 3]
  tree.drop_item('b')
  expect tree.clash_with(['a', 'd']).is_empty() and tree.to_give_up_for(['a', 'd']).is_empty()
  tree.add_group(['a', 'd'])
  expect listing(tree) == ["1 - [a]", "2 - [c]", "3 - [c, d]", "4 - [a, d]"]
  expect tree.outline() == "([a d c] e)" and tree.count() == 4
}

// A group's members are kept as bits, 64 to a word.
test "groups keep their members when a drop moves them from one word to another" {
  var tree = PqTree<Int>.new(items_below(130))
  tree.add_group([63, 64, 65])
  tree.add_group([127, 128, 129])
  tree.drop_item(64)
  tree.drop_item(0)
  expect listing(tree) == ["1 - [63, 65]", "2 - [127, 128, 129]"]
  tree.add_group([65, 127])
  expect numbers(tree.groups()) == [1, 2, 3]
  expect numbers(tree.clash_with([65, 1])) == [1, 3]
  expect numbers(tree.to_give_up_for([65, 1])) == [3]
}

test "a group that drops have emptied can be removed by its name, which is then free" {
  var tree = tree_of("abc", "")
  expect tree.add_named_group("x", ['a', 'b']) == 1
  tree.drop_item('a')
  tree.drop_item('b')
  tree.remove_named_group("x")
  expect tree.add_named_group("x", ['c']) == 2
  expect listing(tree) == ["2 x [c]"] and tree.outline() == "c" and tree.count() == 1
}
