// Which stretches of its stored order a tree allows to be reversed. Throughout, `base` lays the
// items out as they're stored.

part of meaning

spec fn last_in(tree: Node) -> Int {
  opaque
  items_in(tree).last() else 0
}

spec fn start_of(tree: Node, base: Layout) -> Int { base.place(first_in(tree)) }
spec fn end_of(tree: Node, base: Layout) -> Int { base.place(last_in(tree)) }

pub proof fn ends_bound_items(tree: Node, base: Layout) {
  require base.lays_out(items_in(tree))
  claim items_in(tree).has(first_in(tree)) and items_in(tree).has(last_in(tree))
  claim start_of(tree, base) <= end_of(tree, base)
  claim every x in items_in(tree) { start_of(tree, base) <= base.place(x) <= end_of(tree, base) }

  first_is_stored_first(tree)
}

proof fn child_is_laid_out(nodes: [Node], at: Int, base: Layout) {
  require base.lays_out(items_of(nodes)), 0 <= at < nodes.size
  claim base.lays_out(items_in(nodes[at]))
  claim 0 <= start_of(nodes[at], base) <= end_of(nodes[at], base) < base.places.size

  ends_bound_items(nodes[at], base)
}

proof fn children_are_in_order(nodes: [Node], i: Int, j: Int, base: Layout) {
  require base.lays_out(items_of(nodes)), 0 <= i < nodes.size, 0 <= j < nodes.size
  claim 0 <= start_of(nodes[i], base) <= end_of(nodes[i], base) < base.places.size
  claim 0 <= start_of(nodes[j], base) <= end_of(nodes[j], base) < base.places.size
  claim if i < j { end_of(nodes[i], base) < start_of(nodes[j], base) }
  claim if j < i { end_of(nodes[j], base) < start_of(nodes[i], base) }

  child_is_laid_out(nodes, j, base)
  ends_bound_items(nodes[i], base)
  ascending_children(nodes, max(i, j), base)
}

// A tree that allows one layout allows another that has its items in the same order, or backward.
pub proof fn fit_carries_over(tree: Node, from: Layout, to: Layout, way: Bool) {
  require fits(tree, from)
  require every x in items_in(tree) {
    every y in items_in(tree) {
      if from.is_before(x, y, true) { to.is_before(x, y, way) }
    }
  }

  claim fits(tree, to)

  if tree is :branch(branch) {
    nodes = branch.children
    prove every child in nodes { fits(child, to) } by { fit_carries_over(child, from, to, way) }
    prove every a in nodes {
      every b in nodes {
        if from.precedes(items_in(a), items_in(b), true) {
          to.precedes(items_in(a), items_in(b), way)
        }
      }
    }

    prove every a in nodes {
      every b in nodes {
        if from.precedes(items_in(a), items_in(b), false) {
          to.precedes(items_in(a), items_in(b), not way)
        }
      }
    }
  }
}

// The stretch has all of the node, or none of it.
spec fn is_uncut(tree: Node, base: Layout, low: Int, high: Int) -> Bool {
  start = start_of(tree, base)
  end = end_of(tree, base)
  (low <= start and end <= high) or end < low or high < start
}

proof fn uncut_node_fits(tree: Node, base: Layout, low: Int, high: Int) {
  require base.lays_out(items_in(tree)), is_uncut(tree, base, low, high)
  claim fits(tree, base.flipped(low, high))

  stored_order_fits(tree, base)
  ends_bound_items(tree, base)
  is_outside = end_of(tree, base) < low or high < start_of(tree, base)
  fit_carries_over(tree, base, base.flipped(low, high), is_outside)
}

// Two children trade places if the stretch has both, and stay in order if it misses one.
proof fn two_children_flip(nodes: [Node], i: Int, j: Int, base: Layout, low: Int, high: Int) {
  require base.lays_out(items_of(nodes)), 0 <= i < j < nodes.size

  spec flipped = base.flipped(low, high)
  claim flipped.precedes(items_in(nodes[i]), items_in(nodes[j]), true)
    == (end_of(nodes[i], base) < low or high < start_of(nodes[j], base))
  claim flipped.precedes(items_in(nodes[i]), items_in(nodes[j]), false)
    == (low <= start_of(nodes[i], base) and end_of(nodes[j], base) <= high)

  ends_bound_items(nodes[i], base)
  ends_bound_items(nodes[j], base)
  children_are_in_order(nodes, i, j, base)
}

// A stretch inside one child is up to that child.
pub proof fn flip_inside_child(
  kind: Kind,
  nodes: [Node],
  at: Int,
  base: Layout,
  low: Int,
  high: Int,
) {
  require base.lays_out(items_of(nodes)), 0 <= at < nodes.size
  require start_of(nodes[at], base) <= low, high <= end_of(nodes[at], base)

  spec flipped = base.flipped(low, high)
  claim fit_as(kind, nodes, flipped) == fits(nodes[at], flipped)

  prove every i in 0..nodes.size {
    if i != at { fits(nodes[i], flipped) }
  } by {
    children_are_in_order(nodes, i, at, base)
    uncut_node_fits(nodes[i], base, low, high)
  }

  prove every j in 0..nodes.size {
    every i in 0..j {
      flipped.precedes(items_in(nodes[i]), items_in(nodes[j]), true)
    }
  } by {
    children_are_in_order(nodes, i, at, base)
    children_are_in_order(nodes, j, at, base)
    two_children_flip(nodes, i, j, base, low, high)
  }
}

// Children that may go in any order allow any run of them to be reversed.
pub proof fn flip_run_of_pile(nodes: [Node], first: Int, last: Int, base: Layout) {
  require base.lays_out(items_of(nodes)), 0 <= first <= last < nodes.size

  spec low = start_of(nodes[first], base)
  spec high = end_of(nodes[last], base)
  spec flipped = base.flipped(low, high)
  claim is_pile(nodes, flipped)

  prove every at in 0..nodes.size {
    is_uncut(nodes[at], base, low, high) and fits(nodes[at], flipped)
  } by {
    children_are_in_order(nodes, at, first, base)
    children_are_in_order(nodes, at, last, base)
    uncut_node_fits(nodes[at], base, low, high)
  }

  prove every j in 0..nodes.size {
    every i in 0..j { flipped.separates(items_in(nodes[i]), items_in(nodes[j])) }
  } by {
    children_are_in_order(nodes, i, j, base)
    two_children_flip(nodes, i, j, base, low, high)
  }
}
