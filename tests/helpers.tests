// Trees and lists that several files of tests use.

import pqtree { PqTree, StandingGroup }

// Each letter is an item, and each word is a group.
pub fn tree_of(letters: Str, groups: Str) -> PqTree<Char> {
  var tree = PqTree<Char>.new(letters.char_list())
  for group in groups.words() { tree.add_group(group.char_list()) }
  tree
}

// The items are 1 to 1,000, and group k is {k, k + 1}.
pub fn long_chain() -> PqTree<Int> {
  var tree = PqTree<Int>.new(List.filled_by(1000, at => at + 1))
  for k in 1..1000 { tree.add_group([k, k + 1]) }
  tree
}

pub fn items_below(end: Size) -> List<Int> { List.filled_by(end, item => item) }

pub fn numbers<T: Owned>(groups: [StandingGroup<T>]) -> List<Int> {
  groups.map(group => group.number)
}
