// Why `line_up` keeps exactly the layouts that have the group at one end of a node.

part of reduce

// A list of nodes has a member, or another item, exactly if one of the nodes does.
proof fn cover_of_nodes(nodes: [Node], group: [Bool]) {
  claim has_member(items_of(nodes), group)
    == any child in nodes { has_member(items_in(child), group) }
  claim has_other(items_of(nodes), group)
    == any child in nodes { has_other(items_in(child), group) }
  claim every child in nodes {
    has_member(items_in(child), group) or has_other(items_in(child), group)
  }

  prove every child in nodes { items_in(child).size > 0 } by { meaning.has_an_item(child) }
}

proof fn covers_add_up(nodes: [Node], covers: [Cover], group: [Bool]) {
  require describe(covers, nodes, group)
  claim has_member(items_of(nodes), group) == any cover in covers { cover is not :outside }
  claim has_other(items_of(nodes), group) == any cover in covers { cover is not :inside }
  claim every at in 0..covers.size {
    has_member(items_in(nodes[at]), group) == (covers[at] is not :outside)
      and has_other(items_in(nodes[at]), group) == (covers[at] is not :inside)
  }

  cover_of_nodes(nodes, group)
}

proof fn row_needs_each_child(kind: Kind, nodes: [Node], group: [Bool]) {
  claim every child in nodes {
    if has_no_row(:any_order, [child], group) { has_no_row(kind, nodes, group) }
  } by {
    prove every layout: Layout, way: Bool {
      if can_end(kind, nodes, group, layout, way) {
        can_end(:any_order, [child], group, layout, way)
      }
    }
  }
}

proof fn pile_reordered(a: [Node], b: [Node], group: [Bool]) {
  require is_permutation(a, b)
  claim is_permutation(items_of(a), items_of(b))
  claim every layout: Layout, way: Bool {
    can_end(:any_order, a, group, layout, way) == can_end(:any_order, b, group, layout, way)
  } by {
    meaning.pile_permuted(a, b, layout)
    meaning.items_permuted(a, b)
  }
}

// Of two mixed nodes, the first would have a member before one of the second's other items.
proof fn row_needs_one_mixed_child(piles: Piles, nodes: [Node], group: [Bool]) {
  require piles.hold(nodes, group)
  claim if piles.mixed.size > 1 { has_no_row(:any_order, nodes, group) }

  if piles.mixed.size > 1 {
    all = piles.outside + piles.mixed + piles.inside
    pile_reordered(all, nodes, group)
    prove every layout: Layout, way: Bool { not can_end(:any_order, all, group, layout, way) } by {
      members_come_later(all, piles.outside.size, piles.outside.size + 1, group, layout, way)
      members_come_later(all, piles.outside.size + 1, piles.outside.size, group, layout, way)
    }
  }
}

proof fn members_come_later(
  nodes: [Node],
  i: Int,
  j: Int,
  group: [Bool],
  layout: Layout,
  way: Bool,
) {
  require 0 <= i < nodes.size, 0 <= j < nodes.size
  claim if layout.ends_with(items_of(nodes), group, way)
      and has_member(items_in(nodes[i]), group)
      and has_other(items_in(nodes[j]), group) {
    not layout.precedes(items_in(nodes[i]), items_in(nodes[j]), way)
  }
}

// Two piles can have only one order if one of them is all outside the group, or the other all
// inside.
spec fn must_follow(a: [Node], b: [Node], group: [Bool]) -> Bool {
  (every child in a { has_other(items_in(child), group) })
    and (every child in b { has_member(items_in(child), group) })
    and not (has_member(items_of(a), group) and has_other(items_of(b), group))
}

proof fn pile_ends_in_two(a: [Node], b: [Node], group: [Bool], layout: Layout, way: Bool) {
  require must_follow(a, b, group)
  claim can_end(:any_order, a + b, group, layout, way)
    == (can_end(:any_order, a, group, layout, way)
      and can_end(:any_order, b, group, layout, way)
      and layout.precedes(items_of(a), items_of(b), way))

  meaning.pile_of_join(a, b, layout)
  meaning.precedes_each(a, b, layout, way)
  if not layout.precedes(items_of(a), items_of(b), way) {
    prove every i in 0..a.size {
      every j in 0..b.size {
        if can_end(:any_order, a + b, group, layout, way) {
          layout.precedes(items_in(a[i]), items_in(b[j]), way)
        }
      }
    } by {
      members_come_later(a + b, a.size + j, i, group, layout, way)
    }
  }
}

proof fn rows_of_piles_join(a: [Node], b: [Node], row_a: [Node], row_b: [Node], group: [Bool]) {
  require must_follow(a, b, group)
  require is_row_for(row_a, :any_order, a, group), is_row_for(row_b, :any_order, b, group)
  claim is_row_for(row_a + row_b, :any_order, a + b, group)

  prove every layout: Layout, way: Bool {
    is_row(row_a + row_b, layout, way) == can_end(:any_order, a + b, group, layout, way)
  } by {
    pile_ends_in_two(a, b, group, layout, way)
    meaning.row_of_parts(row_a, row_b, a, b, layout, way)
  }
}

proof fn bundle_lines_up(row: [Node], nodes: [Node], group: [Bool]) {
  require is_bundle(row, nodes), not is_mixed(items_of(nodes), group)
  claim is_row_for(row, :any_order, nodes, group)
}

proof fn piles_line_up(
  piles: Piles,
  nodes: [Node],
  before: [Node],
  middle: [Node],
  after: [Node],
  group: [Bool],
) {
  require piles.hold(nodes, group), is_bundle(before, piles.outside), is_bundle(after, piles.inside)
  require (piles.mixed.size == 0 and middle.size == 0)
    or (piles.mixed.size == 1 and is_row_for(middle, :any_order, [piles.mixed[0]], group))
  claim is_row_for(before + middle + after, :any_order, nodes, group)

  cover_of_nodes(piles.outside, group)
  cover_of_nodes(piles.inside, group)

  // The outside pile has no members, so its bundle is already a row.
  bundle_lines_up(before, piles.outside, group)

  // So is the inside pile's, which has nothing else.
  bundle_lines_up(after, piles.inside, group)
  rows_of_piles_join(piles.outside, piles.mixed, before, middle, group)
  rows_of_piles_join(piles.outside + piles.mixed, piles.inside, before + middle, after, group)
  pile_reordered(piles.outside + piles.mixed + piles.inside, nodes, group)
}

// Like `is_row_for`, for nodes whose order is already fixed.
spec fn is_fixed_row_for(row: [Node], nodes: [Node], group: [Bool]) -> Bool {
  is_permutation(items_of(row), items_of(nodes)) and every layout: Layout, way: Bool {
    is_row(row, layout, way)
      == (is_row(nodes, layout, way) and layout.ends_with(items_of(nodes), group, way))
  }
}

proof fn fixed_rows_join(a: [Node], b: [Node], row_a: [Node], row_b: [Node], group: [Bool]) {
  require not (has_member(items_of(a), group) and has_other(items_of(b), group))
  require is_fixed_row_for(row_a, a, group), is_fixed_row_for(row_b, b, group)
  claim is_fixed_row_for(row_a + row_b, a + b, group)

  prove every layout: Layout, way: Bool {
    is_row(row_a + row_b, layout, way)
      == (is_row(a + b, layout, way) and layout.ends_with(items_of(a + b), group, way))
  } by {
    meaning.row_of_parts(row_a, row_b, a, b, layout, way)
    meaning.row_of_join(a, b, layout, way)
  }
}

proof fn row_in_place(before: [Node], child: Node, after: [Node], row: [Node], group: [Bool]) {
  require not has_member(items_of(before), group), not has_other(items_of(after), group)
  require is_row_for(row, :any_order, [child], group)
  claim is_fixed_row_for(before + row + after, before + [child] + after, group)

  fixed_rows_join(before, [child], before, row, group)
  fixed_rows_join(before + [child], after, before + row, after, group)
}

// A mixed row that puts the members last can't also do so when it's turned around.
proof fn faces_one_way(before: [Node], child: Node, after: [Node], row: [Node], group: [Bool]) {
  spec nodes = before + [child] + after

  require not has_member(items_of(before), group), not has_other(items_of(after), group)
  require has_member(items_in(child), group), has_other(items_of(nodes), group), nodes.size >= 2
  require is_row_for(row, :any_order, [child], group)

  claim is_row_for(before + row + after, :reversible, nodes, group)

  row_in_place(before, child, after, row, group)
  cover_of_nodes(before, group)
  cover_of_nodes(after, group)
  later = max(before.size, 1)
  prove has_member(items_in(nodes[later]), group) and has_other(items_in(nodes[0]), group)
  prove every layout: Layout, way: Bool {
    not (is_row(nodes, layout, not way) and layout.ends_with(items_of(nodes), group, way))
  } by {
    members_come_later(nodes, later, 0, group, layout, way)
  }
}

proof fn lines_up_forward(nodes: [Node], covers: [Cover], at: Int, row: [Node], group: [Bool]) {
  require describe(covers, nodes, group), has_other(items_of(nodes), group), nodes.size >= 2
  require 0 <= at < nodes.size, covers[at] is not :outside
  require every i in 0..at { covers[i] is :outside },
    every i in at + 1..covers.size { covers[i] is :inside }
  require is_row_for(row, :any_order, [nodes[at]], group)
  claim is_row_for(nodes[..at] + row + nodes[at + 1..], :reversible, nodes, group)

  faces_one_way(nodes[..at], nodes[at], nodes[at + 1..], row, group)
}

proof fn lines_up_backward(nodes: [Node], covers: [Cover], at: Int, row: [Node], group: [Bool]) {
  require describe(covers, nodes, group), has_other(items_of(nodes), group), nodes.size >= 2
  require 0 <= at < nodes.size, covers[at] is not :outside
  require every i in 0..at { covers[i] is :inside },
    every i in at + 1..covers.size { covers[i] is :outside }
  require is_row_for(row, :any_order, [nodes[at]], group)
  claim is_row_for(
    nodes[at + 1..].reversed() + row + nodes[..at].reversed(),
    :reversible,
    nodes,
    group,
  )

  before = nodes[at + 1..].reversed()
  after = nodes[..at].reversed()
  cover_of_nodes(before, group)
  cover_of_nodes(after, group)
  prove nodes.reversed() == before + [nodes[at]] + after
  meaning.items_permuted(nodes.reversed(), nodes)
  faces_one_way(before, nodes[at], after, row, group)
  prove every layout: Layout, way: Bool {
    can_end(:reversible, nodes.reversed(), group, layout, way)
      == can_end(:reversible, nodes, group, layout, way)
  } by {
    meaning.row_reversed(nodes, layout, true)
    same_items(layout, items_of(nodes.reversed()), items_of(nodes), [], group, way)
  }
}

proof fn lines_up_neither_way(
  nodes: [Node],
  covers: [Cover],
  first: Int,
  last: Int,
  group: [Bool],
) {
  require describe(covers, nodes, group), is_touched_span(covers, first, last)
  require any i in first + 1..covers.size { covers[i] is not :inside },
    any i in 0..last { covers[i] is not :inside }
  claim has_no_row(:reversible, nodes, group)

  covers_add_up(nodes, covers, group)
  prove every layout: Layout, way: Bool { not can_end(:reversible, nodes, group, layout, way) } by {
    prove every i in 0..nodes.size {
      if can_end(:reversible, nodes, group, layout, way) and covers[i] is not :inside {
        not layout.precedes(items_in(nodes[first]), items_in(nodes[i]), way)
          and not layout.precedes(items_in(nodes[last]), items_in(nodes[i]), way)
      }
    } by {
      members_come_later(nodes, first, i, group, layout, way)
      members_come_later(nodes, last, i, group, layout, way)
    }
  }
}

proof fn unmixed_children_fill_both_piles(piles: Piles, nodes: [Node], group: [Bool]) {
  require piles.hold(nodes, group), is_mixed(items_of(nodes), group)
  claim if piles.mixed.size == 0 { piles.outside.size > 0 and piles.inside.size > 0 }

  prove any child in nodes { has_member(items_in(child), group) }
  prove any child in nodes { has_other(items_in(child), group) }
}
