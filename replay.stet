// Builds trees from groups in the form that a roster keeps.

import bitset { BitSet }
import ./node { Node, join }
import ./reduce { reduce }
import ./roster { Entry }

// Returns the tree that allows any order.
pub fn free_tree(item_count: Size) -> Node {
  require item_count > 0

  join(:any_order, List.filled_by(item_count, number => Node.item(number)))
}

// Returns the tree that also keeps these members together, or none if it can't.
pub fn narrow(root: Node, members: BitSet, item_count: Size) -> Node? {
  reduce(root, List.filled_by(item_count, number => members.has(number)))
}

// Returns the tree that also keeps each of these groups together, or none if it can't.
pub fn narrow_by_all(root: Node, entries: [Entry], item_count: Size) -> Node? {
  var narrowed = root
  for entry in entries { narrowed = try narrow(narrowed, entry.members, item_count) }
  narrowed
}

// Returns the tree that keeps just this group together.
pub fn tree_of_one(members: BitSet, item_count: Size) -> Node {
  require item_count > 0

  narrow(free_tree(item_count), members, item_count) else panic("a group by itself always fits")
}
