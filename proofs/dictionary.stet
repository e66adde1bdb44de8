// Why the order in which a tree stores its items is the first that it allows, in dictionary order.

part of meaning

pub proof fn items_of_split(nodes: [Node], at: Int) {
  require 0 <= at < nodes.size
  claim items_of(nodes) == items_of(nodes[..at]) + items_in(nodes[at]) + items_of(nodes[at + 1..])
}

proof fn ascending_join(xs: [Int], ys: [Int], layout: Layout) {
  require layout.is_ascending(xs + ys)
  claim layout.is_ascending(xs) and layout.is_ascending(ys) and layout.precedes(xs, ys, true)
}

proof fn ascending_children(nodes: [Node], at: Int, layout: Layout) {
  require 0 <= at < nodes.size, layout.is_ascending(items_of(nodes))
  claim layout.is_ascending(items_in(nodes[at]))
  claim every i in 0..at {
    layout.precedes(items_in(nodes[i]), items_in(nodes[at]), true)
  }

  ascending_join(items_of(nodes[..at]), items_in(nodes[at]), layout)
}

pub proof fn stored_order_fits(tree: Node, layout: Layout) {
  require layout.is_ascending(items_in(tree))
  claim fits(tree, layout)
  claim if tree is :branch(branch) { is_row(branch.children, layout, true) }

  if tree is :branch(branch) {
    nodes = branch.children
    prove every at in 0..nodes.size {
      fits(nodes[at], layout) and every i in 0..at {
        layout.precedes(items_in(nodes[i]), items_in(nodes[at]), true)
      }
    } by {
      ascending_children(nodes, at, layout)
      stored_order_fits(nodes[at], layout)
    }
  }
}

proof fn first_is_stored_first(tree: Node) {
  claim items_in(tree).size > 0 and first_in(tree) == items_in(tree)[0]

  if tree is :branch(branch) {
    first_is_stored_first(branch.children[0])
    items_of_split(branch.children, 0)
  }
}

// Each of ys comes after all of xs, or else before xs[0]. One that comes first of all is no lower
// than xs[0].
spec fn can_follow(xs: [Int], ys: [Int], layout: Layout) -> Bool {
  xs.size > 0 and every y in ys {
    (every x in xs { layout.is_before(x, y, true) })
      or (layout.is_before(y, xs[0], true) and if layout.leads(y, ys, 0) { xs[0] <= y })
  }
}

proof fn leader_is_no_lower(tree: Node, item: Int, layout: Layout) {
  require fits(tree, layout), items_in(tree).has(item)
  require every other in items_in(tree) { layout.place(item) <= layout.place(other) }
  claim first_in(tree) <= item

  if tree is :branch(branch) {
    nodes = branch.children
    if nodes.find_where(child => items_in(child).has(item)) is some(at) {
      leader_is_no_lower(nodes[at], item, layout)
      first_is_stored_first(nodes[0])
      first_is_stored_first(nodes[nodes.size - 1])
      prove layout.place(item) <= layout.place(first_in(nodes[0]))
      prove layout.place(item) <= layout.place(first_in(nodes[nodes.size - 1]))
    }
  }
}

// The nodes are either laid out in this order, or sorted and free to go in any.
spec fn is_row_or_sorted(nodes: [Node], layout: Layout) -> Bool {
  is_row(nodes, layout, true) or (is_pile(nodes, layout) and is_lowest_first(:any_order, nodes))
}

proof fn later_children_follow(nodes: [Node], layout: Layout) {
  require is_row_or_sorted(nodes, layout), nodes.size > 0
  claim can_follow(items_in(nodes[0]), items_of(nodes[1..]), layout)

  xs = items_in(nodes[0])
  ys = items_of(nodes[1..])
  first_is_stored_first(nodes[0])
  prove every y in ys {
    (every x in xs { layout.is_before(x, y, true) })
      or (layout.is_before(y, xs[0], true) and if layout.leads(y, ys, 0) { xs[0] <= y })
  } by {
    if nodes[1..].find_where(child => items_in(child).has(y)) is some(at) {
      prove layout.separates(xs, items_in(nodes[at + 1]))
      if layout.leads(y, ys, 0) { leader_is_no_lower(nodes[1..][at], y, layout) }
    }
  }
}

proof fn children_come_first(nodes: [Node], layout: Layout) {
  require is_row_or_sorted(nodes, layout)
  require every child in nodes { layout.is_no_earlier(items_in(child)) }
  decreases nodes.size
  claim layout.is_no_earlier(items_of(nodes))

  if nodes.size > 0 {
    children_come_first(nodes[1..], layout)
    later_children_follow(nodes, layout)
    no_earlier_join(items_in(nodes[0]), items_of(nodes[1..]), layout)
  }
}

proof fn no_earlier_join(xs: [Int], ys: [Int], layout: Layout) {
  require layout.is_no_earlier(xs), layout.is_no_earlier(ys), can_follow(xs, ys, layout)
  claim layout.is_no_earlier(xs + ys)
}

pub proof fn stored_order_comes_first(tree: Node, layout: Layout) {
  require fits(tree, layout)
  claim layout.is_no_earlier(items_in(tree))

  if tree is :branch(branch) {
    nodes = branch.children
    if is_row_or_sorted(nodes, layout) {
      prove every child in nodes { layout.is_no_earlier(items_in(child)) } by {
        stored_order_comes_first(child, layout)
      }

      children_come_first(nodes, layout)
    } else {
      // The row is backward, so the layout departs from the stored order at once.
      xs = items_in(tree)
      first_is_stored_first(tree)
      first_is_stored_first(nodes[0])
      first_is_stored_first(nodes[1])
      prove xs.has(first_in(nodes[1])) and layout.is_before(first_in(nodes[1]), xs[0], true)
      prove every at in 1..xs.size { not layout.starts_like(xs, at) }
      prove every item in xs {
        if layout.leads(item, xs, 0) { xs[0] <= item }
      } by {
        leader_is_no_lower(tree, item, layout)
      }
    }
  }
}
