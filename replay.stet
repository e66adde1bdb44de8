// Builds trees from groups in the form that a roster keeps.

import bitset { BitSet }
import ./node { Node }
import ./reduce { reduce }

// Returns the tree that also keeps these members together, or none if it can't.
pub fn narrow(root: Node, members: BitSet, item_count: Size) -> Node? {
  reduce(root, List.filled_by(item_count, number => members.has(number)))
}
