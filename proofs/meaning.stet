// Facts about lists of nodes.

part of meaning

pub proof fn items_of_join(a: [Node], b: [Node]) {
  claim items_of(a + b) == items_of(a) + items_of(b)
}

pub proof fn only_one(tree: Node, layout: Layout) {
  claim items_of([tree]) == items_in(tree)
  claim is_pile([tree], layout) == fits(tree, layout)
  claim is_row([tree], layout, true) == fits(tree, layout)
  claim is_row([tree], layout, false) == fits(tree, layout)
}

pub proof fn has_an_item(tree: Node) {
  claim items_in(tree).size > 0

  if tree is :branch(branch) { has_an_item(branch.children[0]) }
}

proof fn count_in_items(nodes: [Node], item: Int) {
  claim items_of(nodes).count_of(item) == nodes.sum(child => items_in(child).count_of(item))
}

pub proof fn items_permuted(a: [Node], b: [Node]) {
  require is_permutation(a, b)
  claim is_permutation(items_of(a), items_of(b))

  prove every item in items_of(a) + items_of(b) {
    items_of(a).count_of(item) == items_of(b).count_of(item)
  } by {
    count_in_items(a, item)
  }
}

pub proof fn pile_permuted(a: [Node], b: [Node], layout: Layout) {
  require is_permutation(a, b)
  claim is_pile(a, layout) == is_pile(b, layout)
}

pub proof fn row_of_join(a: [Node], b: [Node], layout: Layout, way: Bool) {
  claim is_row(a + b, layout, way)
    == (is_row(a, layout, way)
      and is_row(b, layout, way)
      and layout.precedes(items_of(a), items_of(b), way))
}

pub proof fn row_reversed(nodes: [Node], layout: Layout, way: Bool) {
  claim is_row(nodes.reversed(), layout, way) == is_row(nodes, layout, not way)
}

// A branch may store its children in any order that it allows.
pub proof fn join_rearranged(tree: Node, kind: Kind, nodes: [Node]) {
  require tree is :branch(branch) and branch.kind == kind and match kind {
    :any_order => is_permutation(branch.children, nodes)
    :reversible => branch.children == nodes or branch.children == nodes.reversed()
  }

  claim is_join(tree, kind, nodes)

  if tree is :branch(branch) {
    items_permuted(branch.children, nodes)
    prove every layout: Layout { fits(tree, layout) == fit_as(kind, nodes, layout) } by {
      pile_permuted(branch.children, nodes, layout)
      row_reversed(nodes, layout, true)
      row_reversed(nodes, layout, false)
    }
  }
}

pub proof fn precedes_each(a: [Node], b: [Node], layout: Layout, way: Bool) {
  claim layout.precedes(items_of(a), items_of(b), way) == every x in a {
    every y in b { layout.precedes(items_in(x), items_in(y), way) }
  }
}

pub proof fn pile_of_join(a: [Node], b: [Node], layout: Layout) {
  claim is_pile(a + b, layout)
    == (is_pile(a, layout) and is_pile(b, layout) and every x in a {
      every y in b { layout.separates(items_in(x), items_in(y)) }
    })
}

pub proof fn same_items_joined(a: [Node], b: [Node], like_a: [Node], like_b: [Node]) {
  require is_permutation(items_of(a), items_of(like_a)),
    is_permutation(items_of(b), items_of(like_b))
  claim is_permutation(items_of(a + b), items_of(like_a + like_b))
}

// Like `row_of_join`, where each half stands for other nodes that have the same items.
pub proof fn row_of_parts(
  a: [Node],
  b: [Node],
  like_a: [Node],
  like_b: [Node],
  layout: Layout,
  way: Bool,
) {
  require is_permutation(items_of(a), items_of(like_a)),
    is_permutation(items_of(b), items_of(like_b))
  claim is_row(a + b, layout, way)
    == (is_row(a, layout, way)
      and is_row(b, layout, way)
      and layout.precedes(items_of(like_a), items_of(like_b), way))

  row_of_join(a, b, layout, way)
}
