// Counts a tree's orderings, and gives each one an index.
//
// An index is a number in mixed radix, with a digit for each choice that the tree leaves open. If
// every digit is 0, the children of each branch stay in the order in which they're stored.

import ./layout as layouts { Layout, same_items }
import ./meaning { fit_as, fits, is_pile, is_row, items_in, items_of }
import ./node { Kind, Node }

part proofs/counting, proofs/arranging, proofs/spelling

pub type Index = Int where it >= 0

// Returns none if the count doesn't fit in an Int.
pub fn count(tree: Node) -> Int? {
  claim if result is some(exact) {
    exact == count_in(tree)
  } else {
    count_in(tree) > Int.max_value()
  }

  :branch(branch) = tree else return 1
  var product = if branch.kind is :reversible { 2 } else { 1 }
  for at, child in branch.children {
    // The product only grows, so if it overflows here then the whole count would too.
    invariant product == arrangements(branch.kind, at) * count_of(branch.children[..at])

    proof count_grows(branch.kind, branch.children, at, product)
    if branch.kind is :any_order { product = try product.checked_mul(at + 1) }
    product = try product.checked_mul(try count(child))
  }

  product
}

// Appends the node's items, in the order that the low digits of `index` choose, and returns the
// digits that are left. That's 0 exactly when `index` is less than the node's count.
pub fn spell(tree: Node, index: Index, edit out: List<Size>) -> Index {
  decreases weight(tree)
  claim terminates
  claim result == index / count_in(tree)
  claim (old out).is_prefix_of(out) and spells(out[old out.size..], tree, index)
  claim if index == 0 { out == old out + items_in(tree) }

  spec start = out.size
  match tree {
    :item(position) => {
      out.push(position)
      index
    }
    :branch(branch) => {
      var row = copy branch.children
      var rest = match branch.kind {
        :any_order => shuffle(edit row, index)
        :reversible => turn(edit row, index)
      }

      spec first_rest = rest
      proof children_weigh_less(branch.kind, branch.children, index)
      for at, child in row {
        // The children so far have used up their digits.
        invariant rest == first_rest / count_of(row[..at])

        // They've been written as those digits say.
        invariant (old out).is_prefix_of(out) and spells_row(out[start..], row[..at], first_rest)
        invariant if index == 0 { rest == 0 and out == old out + items_of(row[..at]) }

        spec before = out

        // allow(deep-input): these are the branch's children, so it's only as deep as the tree.
        rest = spell(child, rest, edit out)
        proof spells_one_more(before, out, start, row, at, first_rest)
      }

      proof spells_branch(out[start..], tree, row, index)
      rest
    }
  }
}

// Each place in the row uses a digit to choose among the nodes that haven't been placed.
fn shuffle(edit row: List<Node>, index: Index) -> Index {
  claim row == shuffled(old row, index) and result == index / factorial(row.size)

  var rest = index
  for at in 0..row.size {
    invariant row[..at] + shuffled(row[at..], rest) == shuffled(old row, index)
    invariant rest / factorial(row.size - at) == index / factorial(row.size)

    proof shuffle_step(row, at, rest)
    choices = row.size - at
    row.swap(at, at + rest % choices)
    rest /= choices
  }

  rest
}

fn turn(edit row: List<Node>, index: Index) -> Index {
  claim row == arranged(:reversible, old row, index) and result == index / 2

  if index % 2 == 1 { row.reverse() }
  index / 2
}

// The claims above are written in terms of these definitions.

pub spec fn count_in(tree: Node) -> Int {
  claim result >= 1

  match tree {
    :item(_) => 1
    :branch(branch) => arrangements(branch.kind, branch.children.size) * count_of(branch.children)
  }
}

spec fn count_of(nodes: [Node]) -> Int {
  claim result >= 1

  if nodes.size == 0 {
    1
  } else {
    count_of(nodes[..nodes.size - 1]) * count_in(nodes[nodes.size - 1])
  }
}

// How many orders a branch allows for its own children.
spec fn arrangements(kind: Kind, child_count: Int) -> Int {
  claim result >= 1

  if kind is :any_order { factorial(child_count) } else { 2 }
}

spec fn factorial(n: Int) -> Int {
  claim result >= 1

  if n <= 0 { 1 } else { n * factorial(n - 1) }
}

// These are the positions of the tree's items. They're in a layout's order exactly if the tree
// allows that layout, and the index's low digits are the layout's rank.
pub spec fn spells(positions: [Int], tree: Node, index: Int) -> Bool {
  is_permutation(positions, items_in(tree)) and every layout: Layout {
    layout.is_ascending(positions)
      == (fits(tree, layout) and index % count_in(tree) == rank_in(tree, layout))
  }
}

// The children of a branch, in the order that the index's low digits choose.
spec fn arranged(kind: Kind, nodes: [Node], index: Int) -> [Node] {
  match kind {
    :any_order => shuffled(nodes, index)
    :reversible => if index % 2 == 1 { nodes.reversed() } else { nodes }
  }
}

spec fn shuffled(nodes: [Node], index: Int) -> [Node] {
  decreases nodes.size
  claim if index == 0 { result == nodes }

  if nodes.size == 0 or index < 0 { return nodes }
  chosen = index % nodes.size
  [nodes[chosen]] + shuffled(unplaced(nodes, chosen), index / nodes.size)
}

// What's left once one node has been swapped to the front.
spec fn unplaced(nodes: [Node], chosen: Int) -> [Node] {
  require 0 <= chosen < nodes.size
  claim result.size == nodes.size - 1

  nodes.with_item_at(chosen, nodes[0])[1..]
}
