// Why `gather` keeps exactly the layouts that have the group side by side.

part of reduce

// A branch of `new_kind` over `new_nodes` would be the right answer for the old branch.
spec fn is_gathered_branch(
  new_kind: Kind,
  new_nodes: [Node],
  kind: Kind,
  nodes: [Node],
  group: [Bool],
) -> Bool {
  is_permutation(items_of(new_nodes), items_of(nodes)) and every layout: Layout {
    fit_as(new_kind, new_nodes, layout) == can_gather(kind, nodes, group, layout)
  }
}

// What can't be gathered

proof fn tree_needs_each_child(kind: Kind, nodes: [Node], group: [Bool]) {
  claim every child in nodes {
    if has_no_tree(:any_order, [child], group) { has_no_tree(kind, nodes, group) }
  }
}

// A node that comes before a member has to have its own members last.
proof fn ends_toward(nodes: [Node], i: Int, j: Int, group: [Bool], layout: Layout, way: Bool) {
  require 0 <= i < nodes.size, 0 <= j < nodes.size
  claim if layout.keeps_together(items_of(nodes), group)
      and has_member(items_in(nodes[j]), group)
      and layout.precedes(items_in(nodes[i]), items_in(nodes[j]), way) {
    layout.ends_with(items_in(nodes[i]), group, way)
  }
}

proof fn nothing_between(nodes: [Node], i: Int, j: Int, k: Int, group: [Bool], layout: Layout) {
  require 0 <= i < nodes.size, 0 <= j < nodes.size, 0 <= k < nodes.size
  require has_member(items_in(nodes[i]), group),
    has_other(items_in(nodes[j]), group),
    has_member(items_in(nodes[k]), group)
  claim every way: Bool {
    not (layout.keeps_together(items_of(nodes), group)
      and layout.precedes(items_in(nodes[i]), items_in(nodes[j]), way)
      and layout.precedes(items_in(nodes[j]), items_in(nodes[k]), way))
  }
}

proof fn tree_needs_each_row(kind: Kind, nodes: [Node], covers: [Cover], group: [Bool]) {
  require describe(covers, nodes, group), is_spread(covers)
  claim every i in 0..nodes.size {
    if has_no_row(:any_order, [nodes[i]], group) { has_no_tree(kind, nodes, group) }
  } by {
    covers_add_up(nodes, covers, group)
    prove every j in 0..nodes.size {
      if j != i and covers[j] is not :outside { has_no_tree(kind, nodes, group) }
    } by {
      prove every layout: Layout {
        if can_gather(kind, nodes, group, layout) {
          can_end(:any_order, [nodes[i]], group, layout, true)
            or can_end(:any_order, [nodes[i]], group, layout, false)
        }
      } by {
        prove layout.separates(items_in(nodes[i]), items_in(nodes[j]))
        ends_toward(nodes, i, j, group, layout, true)
        ends_toward(nodes, i, j, group, layout, false)
      }
    }
  }
}

// Of three mixed nodes, the middle one would have another item between two members.
proof fn tree_needs_two_mixed_children(piles: Piles, nodes: [Node], group: [Bool]) {
  require piles.hold(nodes, group)
  claim if piles.mixed.size > 2 { has_no_tree(:any_order, nodes, group) }

  if piles.mixed.size > 2 {
    all = piles.outside + piles.mixed + piles.inside
    at = piles.outside.size
    pile_regathered(all, nodes, group)
    prove every layout: Layout { not can_gather(:any_order, all, group, layout) } by {
      nothing_between(all, at, at + 1, at + 2, group, layout)
      nothing_between(all, at + 1, at, at + 2, group, layout)
      nothing_between(all, at, at + 2, at + 1, group, layout)
    }
  }
}

proof fn tree_needs_no_gap(nodes: [Node], covers: [Cover], first: Int, last: Int, group: [Bool]) {
  require describe(covers, nodes, group), is_touched_span(covers, first, last)
  claim every i in first + 1..last {
    if covers[i] is not :inside { has_no_tree(:reversible, nodes, group) }
  } by {
    prove every layout: Layout { not can_gather(:reversible, nodes, group, layout) } by {
      nothing_between(nodes, first, i, last, group, layout)
    }
  }
}

// Children in any order

proof fn pile_regathered(a: [Node], b: [Node], group: [Bool]) {
  require is_permutation(a, b)
  claim is_permutation(items_of(a), items_of(b))
  claim every layout: Layout {
    can_gather(:any_order, a, group, layout) == can_gather(:any_order, b, group, layout)
  } by {
    meaning.pile_permuted(a, b, layout)
    meaning.items_permuted(a, b)
  }
}

spec fn all_have_members(nodes: [Node], group: [Bool]) -> Bool {
  every child in nodes { has_member(items_in(child), group) }
}

// A node that has another item can't come between nodes that have members, so it's to one side of
// them all.
proof fn stays_to_one_side(others: [Node], at: Int, run: [Node], group: [Bool], layout: Layout) {
  require 0 <= at < others.size,
    has_other(items_in(others[at]), group),
    all_have_members(run, group)
  claim if can_gather(:any_order, others + run, group, layout) {
    layout.separates(items_in(others[at]), items_of(run))
  }

  if can_gather(:any_order, others + run, group, layout) {
    meaning.pile_of_join(others, run, layout)
    prove every i in 0..run.size {
      every k in 0..run.size {
        not (layout.precedes(items_in(others[at]), items_in(run[i]), false)
          and layout.precedes(items_in(others[at]), items_in(run[k]), true))
      }
    } by {
      nothing_between(others + run, others.size + i, at, others.size + k, group, layout)
    }

    meaning.precedes_each([others[at]], run, layout, true)
    meaning.precedes_each([others[at]], run, layout, false)
  }
}

proof fn run_among_others(others: [Node], run: [Node], gathered: Node, group: [Bool]) {
  require not has_member(items_of(others), group), all_have_members(run, group)
  require is_tree_for(gathered, :any_order, run, group)
  claim is_gathered_branch(:any_order, others + [gathered], :any_order, others + run, group)

  cover_of_nodes(others, group)
  meaning.same_items_joined(others, [gathered], others, run)
  meaning.items_of_join(others, run)
  prove every layout: Layout {
    is_pile(others + [gathered], layout) == can_gather(:any_order, others + run, group, layout)
  } by {
    meaning.pile_of_join(others, [gathered], layout)
    meaning.pile_of_join(others, run, layout)
    meaning.only_one(gathered, layout)
    prove every other in others {
      layout.separates(items_in(other), items_in(gathered))
        == layout.separates(items_in(other), items_of(run))
    } by {
      same_items(layout, items_in(gathered), items_of(run), items_in(other), group, true)
      same_items(layout, items_in(gathered), items_of(run), items_in(other), group, false)
    }

    if can_gather(:any_order, others + run, group, layout) {
      prove every at in 0..others.size {
        layout.separates(items_in(others[at]), items_of(run))
      } by {
        stays_to_one_side(others, at, run, group, layout)
      }

      prove layout.keeps_together(items_of(run), group)
    }

    if is_pile(others + [gathered], layout) {
      prove every other in others {
        every child in run { layout.separates(items_in(other), items_in(child)) }
      }

      others_keep_out(others, items_of(run), group, layout)
    }
  }
}

proof fn others_keep_out(others: [Node], run: [Int], group: [Bool], layout: Layout) {
  require not has_member(items_of(others), group), layout.keeps_together(run, group)
  require every other in others { layout.separates(items_in(other), run) }
  claim layout.keeps_together(items_of(others) + run, group)
}

// A row, followed by another that's turned around.
proof fn rows_meet(
  left: [Node],
  right: [Node],
  like_left: [Node],
  like_right: [Node],
  layout: Layout,
  way: Bool,
) {
  require is_permutation(items_of(left), items_of(like_left)),
    is_permutation(items_of(right), items_of(like_right))
  claim is_permutation(items_of(left + right.reversed()), items_of(like_left + like_right))
  claim is_row(left + right.reversed(), layout, way)
    == (is_row(left, layout, way)
      and is_row(right, layout, not way)
      and layout.precedes(items_of(like_left), items_of(like_right), way))

  meaning.items_permuted(right.reversed(), right)
  meaning.row_of_parts(left, right.reversed(), like_left, like_right, layout, way)
  meaning.row_reversed(right, layout, way)
}

proof fn pile_meets_node(nodes: [Node], child: Node, left: [Node], right: [Node], group: [Bool]) {
  require nodes.size > 0, all_have_members(nodes, group), is_mixed(items_in(child), group)
  require is_row_for(left, :any_order, nodes, group), is_row_for(right, :any_order, [child], group)
  claim is_gathered_branch(:reversible, left + right.reversed(), :any_order, nodes + [child], group)

  cover_of_nodes(nodes, group)
  rows_meet(left, right, nodes, [child], Layout { places: [] }, true)
  meaning.items_of_join(nodes, [child])
  pile_regathered([child] + nodes, nodes + [child], group)
  prove every layout: Layout, way: Bool {
    is_row(left + right.reversed(), layout, way)
      == (can_gather(:any_order, nodes + [child], group, layout)
        and layout.precedes(items_of(nodes), items_in(child), way))
  } by {
    rows_meet(left, right, nodes, [child], layout, way)
    meaning.only_one(child, layout)
    if layout.precedes(items_of(nodes), items_in(child), way) {
      together_of_join(layout, items_of(nodes), items_in(child), group, way)
      meaning.pile_of_join(nodes, [child], layout)
      meaning.precedes_each(nodes, [child], layout, way)
    }
  }

  prove every layout: Layout {
    if can_gather(:any_order, nodes + [child], group, layout) {
      layout.separates(items_of(nodes), items_in(child))
    }
  } by {
    stays_to_one_side([child], 0, nodes, group, layout)
  }
}

proof fn two_are_touched(piles: Piles, nodes: [Node], covers: [Cover], group: [Bool]) {
  require piles.hold(nodes, group), describe(covers, nodes, group), is_spread(covers)
  claim piles.mixed.size + piles.inside.size >= 2
}

proof fn piles_make_a_run(
  piles: Piles,
  nodes: [Node],
  covers: [Cover],
  rows: [List<Node>],
  middle: [Node],
  run: [Node],
  group: [Bool],
) {
  require piles.hold(nodes, group), describe(covers, nodes, group), is_spread(covers)
  require are_rows_for(rows, piles.mixed, group), is_bundle(middle, piles.inside)
  require (rows.size == 0 and run == middle)
    or (rows.size == 1 and run == middle + rows[0].reversed())
    or (rows.size == 2 and run == rows[0] + middle + rows[1].reversed())
  claim run.size > 0
  claim is_gathered_branch(:reversible, run, :any_order, piles.mixed + piles.inside, group)

  two_are_touched(piles, nodes, covers, group)
  cover_of_nodes(piles.inside, group)
  cover_of_nodes(piles.mixed + piles.inside, group)
  bundle_lines_up(middle, piles.inside, group)
  if rows.size == 1 {
    pile_meets_node(piles.inside, piles.mixed[0], middle, rows[0], group)
    pile_regathered(piles.inside + [piles.mixed[0]], piles.mixed + piles.inside, group)
  }

  if rows.size == 2 {
    near = [piles.mixed[0]] + piles.inside
    rows_of_piles_join([piles.mixed[0]], piles.inside, rows[0], middle, group)
    pile_meets_node(near, piles.mixed[1], rows[0] + middle, rows[1], group)
    prove piles.mixed == [piles.mixed[0], piles.mixed[1]]
    pile_regathered(near + [piles.mixed[1]], piles.mixed + piles.inside, group)
  }

  prove has_member(items_of(piles.mixed + piles.inside), group)
  prove is_permutation(items_of(run), items_of(piles.mixed + piles.inside))
}

proof fn run_joins_the_rest(piles: Piles, nodes: [Node], gathered: Node, group: [Bool]) {
  require piles.hold(nodes, group),
    is_tree_for(gathered, :any_order, piles.mixed + piles.inside, group)
  claim is_gathered_branch(:any_order, piles.outside + [gathered], :any_order, nodes, group)

  cover_of_nodes(piles.outside, group)
  run_among_others(piles.outside, piles.mixed + piles.inside, gathered, group)
  pile_regathered(piles.outside + (piles.mixed + piles.inside), nodes, group)
}

// Children in a row

// Like `is_gathered_branch`, for nodes whose order is already fixed.
spec fn is_gathered_row(row: [Node], nodes: [Node], group: [Bool]) -> Bool {
  is_permutation(items_of(row), items_of(nodes)) and every layout: Layout, way: Bool {
    is_row(row, layout, way)
      == (is_row(nodes, layout, way) and layout.keeps_together(items_of(nodes), group))
  }
}

proof fn gathered_rows_join(a: [Node], b: [Node], row_a: [Node], row_b: [Node], group: [Bool]) {
  require not (has_member(items_of(a), group) and has_member(items_of(b), group))
  require is_gathered_row(row_a, a, group), is_gathered_row(row_b, b, group)
  claim is_gathered_row(row_a + row_b, a + b, group)

  prove every layout: Layout, way: Bool {
    is_row(row_a + row_b, layout, way)
      == (is_row(a + b, layout, way) and layout.keeps_together(items_of(a + b), group))
  } by {
    meaning.row_of_parts(row_a, row_b, a, b, layout, way)
    meaning.row_of_join(a, b, layout, way)
  }
}

// The children before the first member, and after the last, stay as they are.
proof fn span_in_place(
  nodes: [Node],
  covers: [Cover],
  first: Int,
  last: Int,
  row: [Node],
  group: [Bool],
) {
  require describe(covers, nodes, group), is_touched_span(covers, first, last)
  require is_gathered_row(row, nodes[first..last + 1], group)
  claim is_gathered_branch(
    :reversible,
    nodes[..first] + row + nodes[last + 1..],
    :reversible,
    nodes,
    group,
  )

  before = nodes[..first]
  span = nodes[first..last + 1]
  after = nodes[last + 1..]
  covers_add_up(nodes, covers, group)
  cover_of_nodes(before, group)
  cover_of_nodes(after, group)
  gathered_rows_join(before, span, before, row, group)
  gathered_rows_join(before + span, after, before + row, after, group)
  prove nodes == before + span + after
}

proof fn ends_meet(near: [Node], child: Node, left: [Node], right: [Node], group: [Bool]) {
  require has_member(items_of(near), group), has_member(items_in(child), group)
  require is_fixed_row_for(left, near, group), is_row_for(right, :any_order, [child], group)
  claim is_gathered_row(left + right.reversed(), near + [child], group)

  rows_meet(left, right, near, [child], Layout { places: [] }, true)
  meaning.items_of_join(near, [child])
  prove every layout: Layout, way: Bool {
    is_row(left + right.reversed(), layout, way)
      == (is_row(near + [child], layout, way)
        and layout.keeps_together(items_of(near + [child]), group))
  } by {
    rows_meet(left, right, near, [child], layout, way)
    meaning.row_of_join(near, [child], layout, way)
    if layout.precedes(items_of(near), items_in(child), way) {
      together_of_join(layout, items_of(near), items_in(child), group, way)
    }
  }
}

proof fn ends_face_each_other(
  nodes: [Node],
  covers: [Cover],
  first: Int,
  last: Int,
  left: [Node],
  right: [Node],
  group: [Bool],
) {
  require describe(covers, nodes, group), is_touched_span(covers, first, last), first < last
  require every i in first + 1..last { covers[i] is :inside }
  require is_row_for(left, :any_order, [nodes[first]], group),
    is_row_for(right, :any_order, [nodes[last]], group)

  spec row = nodes[..first] + left + nodes[first + 1..last] + right.reversed() + nodes[last + 1..]
  claim row.size > 0 and is_gathered_branch(:reversible, row, :reversible, nodes, group)

  between = nodes[first + 1..last]
  near = [nodes[first]] + between
  covers_add_up(nodes, covers, group)
  cover_of_nodes(between, group)
  fixed_rows_join([nodes[first]], between, left, between, group)
  ends_meet(near, nodes[last], left + between, right, group)
  span_in_place(nodes, covers, first, last, left + between + right.reversed(), group)
}

// Either kind of branch, when one child has the whole group

proof fn gathers_in_one_child(
  kind: Kind,
  nodes: [Node],
  covers: [Cover],
  at: Int,
  gathered: Node,
  group: [Bool],
) {
  require describe(covers, nodes, group), is_touched_span(covers, at, at)
  require is_tree_for(gathered, :any_order, [nodes[at]], group)
  claim is_gathered_branch(kind, nodes[..at] + [gathered] + nodes[at + 1..], kind, nodes, group)

  if kind is :reversible {
    span_in_place(nodes, covers, at, at, [gathered], group)
  } else {
    others = nodes[..at] + nodes[at + 1..]
    rewritten = nodes[..at] + [gathered] + nodes[at + 1..]
    cover_of_nodes(others, group)
    run_among_others(others, [nodes[at]], gathered, group)
    pile_regathered(others + [nodes[at]], nodes, group)
    meaning.items_permuted(rewritten, others + [gathered])
    prove every layout: Layout {
      is_pile(rewritten, layout) == is_pile(others + [gathered], layout)
    } by {
      meaning.pile_permuted(rewritten, others + [gathered], layout)
    }
  }
}
