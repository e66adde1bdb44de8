// What a tree means, in words that claims can use. Nothing here is compiled.

import ./layout as layouts { Layout, same_items }
import ./node { Kind, Node }

part proofs/meaning, proofs/dictionary, proofs/flipping, proofs/uniqueness

pub spec fn items_in(tree: Node) -> [Int] {
  match tree {
    :item(position) => [Int(position)]
    :branch(branch) => items_of(branch.children)
  }
}

pub spec fn items_of(nodes: [Node]) -> [Int] { nodes.flat_map(child => items_in(child)) }

pub spec fn first_in(tree: Node) -> Int {
  match tree {
    :item(position) => position
    :branch(branch) => first_in(branch.children[0])
  }
}

// Of the orders that a branch of this kind allows, the nodes are in the one that starts lowest.
pub spec fn is_lowest_first(kind: Kind, nodes: [Node]) -> Bool {
  match kind {
    :any_order => every j in 0..nodes.size {
      every i in 0..j { first_in(nodes[i]) <= first_in(nodes[j]) }
    }
    :reversible => nodes.size == 0 or first_in(nodes[0]) <= first_in(nodes[nodes.size - 1])
  }
}

pub spec fn has_items_below(tree: Node, end: Int) -> Bool {
  every position in items_in(tree) { position < end }
}

// Whether the tree allows its items to be where the layout puts them.
pub spec fn fits(tree: Node, layout: Layout) -> Bool {
  match tree {
    :item(_) => true
    :branch(branch) => fit_as(branch.kind, branch.children, layout)
  }
}

pub spec fn fit_as(kind: Kind, nodes: [Node], layout: Layout) -> Bool {
  match kind {
    :any_order => is_pile(nodes, layout)
    :reversible => is_row(nodes, layout, true) or is_row(nodes, layout, false)
  }
}

// Each node fits, and they follow one another in some order, with no two interleaved.
pub spec fn is_pile(nodes: [Node], layout: Layout) -> Bool {
  (every child in nodes { fits(child, layout) }) and every j in 0..nodes.size {
    every i in 0..j { layout.separates(items_in(nodes[i]), items_in(nodes[j])) }
  }
}

// Each node fits, and they follow one another in this very order.
pub spec fn is_row(nodes: [Node], layout: Layout, way: Bool) -> Bool {
  (every child in nodes { fits(child, layout) }) and every j in 0..nodes.size {
    every i in 0..j { layout.precedes(items_in(nodes[i]), items_in(nodes[j]), way) }
  }
}

// The tree means what a branch of this kind over these nodes would.
pub spec fn is_join(tree: Node, kind: Kind, nodes: [Node]) -> Bool {
  is_permutation(items_in(tree), items_of(nodes))
    and every layout: Layout { fits(tree, layout) == fit_as(kind, nodes, layout) }
}
