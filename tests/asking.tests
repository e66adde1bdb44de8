// Asks what's in a proposed group's way, through the package's public calls.

import pqtree { PqTree, StandingGroup }

// Each letter is an item, and each word is a group.
fn tree_of(letters: Str, groups: Str) -> PqTree<Char> {
  var tree = PqTree<Char>.new(letters.char_list())
  for group in groups.words() { tree.add_group(group.char_list()) }
  tree
}

fn numbers<T: Owned>(groups: [StandingGroup<T>]) -> List<Int> { groups.map(group => group.number) }

test "older groups are kept, even if more have to be given up" {
  (letters, groups, given_up) = each(
    ("abcdef", "ab ef bc cd", "[4]"),
    ("abcde", "ab bc cd ae", "[3, 4]"),  // Removing 1 alone would do.
    ("abcdef", "ab de df ac", "[3, 4]"),
    ("abcd", "ab ac ab ac", "[2, 4]"),
    ("abcd", "ab cd", "[]"),
  )

  expect "{numbers(tree_of(letters, groups).to_give_up_for(['a', 'd']))}" == given_up
}

test "a tree of no items has nothing in the way" {
  var tree = tree_of("", "")
  tree.add_group([])
  expect tree.to_give_up_for([]).is_empty()
  expect tree.to_give_up_for(['a']) fails :unknown_item(0)
}
