// Counts a tree's orderings.

import ./node { Node }

// Returns none if the count doesn't fit in an Int.
pub fn count(tree: Node) -> Int? {
  :branch(branch) = tree else return 1
  var product = if branch.kind is :reversible { 2 } else { 1 }
  for at, child in branch.children {
    if branch.kind is :any_order { product = try product.checked_mul(at + 1) }
    product = try product.checked_mul(try count(child))
  }

  product
}
