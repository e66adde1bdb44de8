// Rewrites a tree so that a group's items have to be side by side. This is Booth and Lueker's
// reduction, with their templates folded into two questions about a node:
// - `gather` asks how the group can be contiguous inside it.
// - `row_of` asks how the group can be at one end of it, to meet the rest of the group next door.
// Nothing is edited in place, so there's nothing to undo when a group turns out not to fit.

import ./layout as layouts { Layout, has_member, has_other, same_items, together_of_join }
import ./meaning { fit_as, fits, has_items_below, is_join, is_pile, is_row, items_in, items_of }
import ./node { Kind, Node, join }

part proofs/rows, proofs/gathering

// After `survey`, only the proofs need the group itself.
type Group = ProofOnly<List<Bool>>

// How much of a node is in the group. A mixed node is a branch, and has a Cover for each child.
type Cover = outside | inside | mixed(List<Cover>)

// Returns the tree that allows just those orderings of `root` in which the group is contiguous, or
// none if there aren't any. `group` says of each item's position whether it's a member.
pub fn reduce(root: Node, group: [Bool]) -> Node? {
  proved require has_items_below(root, group.size)
  claim match result {
    some(reduced) => is_permutation(items_in(reduced), items_in(root)) and every layout: Layout {
      fits(reduced, layout) == (fits(root, layout) and layout.keeps_together(items_in(root), group))
    }
    none => every layout: Layout {
      not (fits(root, layout) and layout.keeps_together(items_in(root), group))
    }
  }

  gather(root, survey(root, group), proof_only(group))
}

fn survey(tree: Node, group: [Bool]) -> Cover {
  proved require has_items_below(tree, group.size)
  claim describes(result, tree, group)

  match tree {
    :item(position) => if group[position] { :inside } else { :outside }
    :branch(branch) => {
      // With `map`, this proof only just passes here, and fails when an importer repeats it.
      var covers = List<Cover>()
      covers.reserve(branch.children.size)
      for at, child in branch.children {
        invariant describe(covers, branch.children[..at], group)

        covers.push(survey(child, group))
      }

      // Without this step, the proof takes a long search.
      proof covers_add_up(branch.children, covers, group)
      if are_outside(covers) {
        :outside
      } else if are_inside(covers) {
        :inside
      } else {
        :mixed(covers)
      }
    }
  }
}

fn are_outside(covers: [Cover]) -> Bool { covers.all(cover => cover is :outside) }
fn are_inside(covers: [Cover]) -> Bool { covers.all(cover => cover is :inside) }

// The positions of the first and the last child that have any of the group.
fn touched_span(covers: [Cover]) -> (Size, Size) {
  claim is_touched_span(covers, result.0, result.1)

  first = covers.find_where(cover => cover is not :outside) else panic("a mixed node has a member")
  last = covers.find_last_where(cover => cover is not :outside) else panic("it has a first one")
  (first, last)
}

// Rewrites a node that has the whole group, so that the group is contiguous.
fn gather(tree: Node, cover: Cover, group: Group) -> Node? {
  proved require describes(cover, tree, group)
  claim gathers(result, :any_order, [tree], group)

  :mixed(covers) = cover else return tree
  :branch(branch) = tree else panic("only a branch is mixed")
  children = branch.children
  (first, last) = touched_span(covers)
  if first == last {
    proof tree_needs_each_child(branch.kind, children, group)
    gathered = try gather(children[first], covers[first], group)
    proof gathers_in_one_child(branch.kind, children, covers, first, gathered, group)
    return join(branch.kind, children[..first] + [gathered] + children[first + 1..])
  }

  match branch.kind {
    :any_order => gather_any_order(children, covers, group)
    :reversible => gather_reversible(children, covers, first, last, group)
  }
}

// The children that have members become one run, with those that are only partly in the group at
// its two ends. The run may go anywhere among the other children.
fn gather_any_order(children: [Node], covers: [Cover], group: Group) -> Node? {
  proved require describe(covers, children, group) and is_spread(covers)
  claim gathers(result, :any_order, children, group)

  proof tree_needs_each_row(:any_order, children, covers, group)
  piles = sort_into_piles(children, covers, group)
  spec sorted = piles
  proof tree_needs_two_mixed_children(sorted, children, group)

  var rows = List<List<Node>>()
  for done, at in piles.mixed_at {
    invariant are_rows_for(rows, sorted.mixed[..done], group)

    rows.push(try row_of(children[at], covers[at], group))
  }

  middle = bundle(piles.inside)
  spec bundled = middle
  run = match rows {
    [] => middle
    [right] => middle + right.reversed()
    [left, right] => left + middle + right.reversed()
    else => return none
  }

  proof piles_make_a_run(sorted, children, covers, rows, bundled, run, group)
  gathered = join(:reversible, run)
  proof run_joins_the_rest(sorted, children, gathered, group)
  join(:any_order, piles.outside + [gathered])
}

// The first and the last child that have members turn them toward each other.
fn gather_reversible(
  children: [Node],
  covers: [Cover],
  first: Size,
  last: Size,
  group: Group,
) -> Node? {
  proved require describe(covers, children, group)
    and is_touched_span(covers, first, last)
    and first < last
    and children.size >= 3
  claim gathers(result, :reversible, children, group)

  proof tree_needs_no_gap(children, covers, first, last, group)
  if not are_inside(covers[first + 1..last]) { return none }

  proof tree_needs_each_row(:reversible, children, covers, group)
  left = try row_of(children[first], covers[first], group)
  right = try row_of(children[last], covers[last], group)
  proof ends_face_each_other(children, covers, first, last, left, right, group)
  join(
    :reversible,
    children[..first] + left + children[first + 1..last] + right.reversed() + children[last + 1..],
  )
}

// Breaks a node into a row of smaller ones, whose order is fixed and puts the group's members last.
// Returns none if they can't all be at one end of the node.
fn row_of(tree: Node, cover: Cover, group: Group) -> List<Node>? {
  proved require describes(cover, tree, group)
  claim lines_up(result, :any_order, [tree], group)
  claim if result is some(row) {
    row.size >= if cover is :mixed(_) { 2 } else { 1 }
  }

  var row = List<Node>()
  if line_up(tree, cover, group, edit row) { row } else { none }
}

// Appends the node's row to `out`, or returns false if it has none. All the levels write to the one
// list, since copying a row at each level would take quadratic time.
fn line_up(tree: Node, cover: Cover, group: Group, edit out: List<Node>) -> Bool {
  proved require describes(cover, tree, group)
  claim if result {
    appends_row(old out, out, :any_order, [tree], group)
      and out.size >= old out.size + if cover is :mixed(_) { 2 } else { 1 }
  } else {
    has_no_row(:any_order, [tree], group)
  }

  :mixed(covers) = cover else {
    out.push(tree)
    return true
  }

  :branch(branch) = tree else panic("only a branch is mixed")
  match branch.kind {
    :any_order => line_up_any_order(branch.children, covers, group, edit out)
    :reversible => line_up_reversible(branch.children, covers, group, edit out)
  }
}

fn line_up_any_order(
  children: [Node],
  covers: [Cover],
  group: Group,
  edit out: List<Node>,
) -> Bool {
  proved require describe(covers, children, group) and is_mixed(items_of(children), group)
  claim if result {
    appends_row(old out, out, :any_order, children, group) and out.size >= old out.size + 2
  } else {
    has_no_row(:any_order, children, group)
  }

  proof row_needs_each_child(:any_order, children, group)
  piles = sort_into_piles(children, covers, group)
  proof row_needs_one_mixed_child(piles, children, group)
  if piles.mixed_at.size > 1 { return false }

  proof unmixed_children_fill_both_piles(piles, children, group)
  spec sorted = piles
  before = bundle(piles.outside)
  after = bundle(piles.inside)
  out.extend(before)
  spec start = out.size
  if piles.mixed_at is [at] and not line_up(children[at], covers[at], group, edit out) {
    return false
  }

  spec middle = out[start..]
  out.extend(after)
  proof piles_line_up(sorted, children, before, middle, after, group)
  true
}

// The children have to read as some that are outside, one of any cover, and some that are inside,
// either forward or backward.
fn line_up_reversible(
  children: [Node],
  covers: [Cover],
  group: Group,
  edit out: List<Node>,
) -> Bool {
  proved require describe(covers, children, group)
    and is_mixed(items_of(children), group)
    and children.size >= 2
  claim if result {
    appends_row(old out, out, :reversible, children, group) and out.size >= old out.size + 2
  } else {
    has_no_row(:reversible, children, group)
  }

  (first, last) = touched_span(covers)
  proof row_needs_each_child(:reversible, children, group)
  if are_inside(covers[first + 1..]) {
    out.extend(children[..first])
    spec start = out.size
    if not line_up(children[first], covers[first], group, edit out) { return false }
    spec row = out[start..]
    out.extend(children[first + 1..])
    proof lines_up_forward(children, covers, first, row, group)
    true
  } else if are_inside(covers[..last]) {
    out.append(children[last + 1..].reversed())
    spec start = out.size
    if not line_up(children[last], covers[last], group, edit out) { return false }
    spec row = out[start..]
    out.append(children[..last].reversed())
    proof lines_up_backward(children, covers, last, row, group)
    true
  } else {
    proof lines_up_neither_way(children, covers, first, last, group)
    false
  }
}

// A branch's children, by how much of each is in the group. The mixed ones are kept by position,
// since their covers are needed too.
type Piles {
  outside: List<Node> = [],
  inside: List<Node> = [],
  mixed: ProofOnly<List<Node>> = proof_only([]),
  mixed_at: List<Size> = [],
}

fn sort_into_piles(children: [Node], covers: [Cover], group: Group) -> Piles {
  proved require describe(covers, children, group)
  claim result.hold(children, group)

  var piles = Piles {}
  for at, child in children {
    // Each child so far is in just one pile.
    invariant piles.hold(children[..at], group)

    match covers[at] {
      :outside => piles.outside.push(child)
      :inside => piles.inside.push(child)
      :mixed(_) => {
        piles.mixed_at.push(at)
        piles.mixed = proof_only(piles.mixed + [child])
      }
    }
  }

  piles
}

// Makes these nodes one step in a row, inside which they may still go in any order.
fn bundle(take nodes: List<Node>) -> List<Node> {
  claim is_bundle(result, old nodes) and result.size == min(old nodes.size, 1)

  if nodes.is_empty() { [] } else { [join(:any_order, nodes)] }
}

// The claims above are written in terms of these definitions.

spec fn is_mixed(items: [Int], group: [Bool]) -> Bool {
  has_member(items, group) and has_other(items, group)
}

spec fn describes(cover: Cover, tree: Node, group: [Bool]) -> Bool {
  match cover {
    :outside => has_other(items_in(tree), group) and not has_member(items_in(tree), group)
    :inside => has_member(items_in(tree), group) and not has_other(items_in(tree), group)
    :mixed(covers) => is_mixed(items_in(tree), group)
      and tree is :branch(branch)
      and describe(covers, branch.children, group)
  }
}

spec fn describe(covers: [Cover], nodes: [Node], group: [Bool]) -> Bool {
  covers.size == nodes.size
    and every at in 0..covers.size { describes(covers[at], nodes[at], group) }
}

spec fn is_touched_span(covers: [Cover], first: Int, last: Int) -> Bool {
  0 <= first <= last < covers.size
    and covers[first] is not :outside
    and covers[last] is not :outside
    and every at in 0..covers.size { first <= at <= last or covers[at] is :outside }
}

// At least two children have members.
spec fn is_spread(covers: [Cover]) -> Bool {
  any j in 0..covers.size {
    any i in 0..j { covers[i] is not :outside and covers[j] is not :outside }
  }
}

// A branch over these nodes allows the layout, and its members of the group are side by side. A
// node by itself is described as a branch of one.
spec fn can_gather(kind: Kind, nodes: [Node], group: [Bool], layout: Layout) -> Bool {
  fit_as(kind, nodes, layout) and layout.keeps_together(items_of(nodes), group)
}

spec fn is_tree_for(tree: Node, kind: Kind, nodes: [Node], group: [Bool]) -> Bool {
  is_permutation(items_in(tree), items_of(nodes))
    and every layout: Layout { fits(tree, layout) == can_gather(kind, nodes, group, layout) }
}

spec fn has_no_tree(kind: Kind, nodes: [Node], group: [Bool]) -> Bool {
  every layout: Layout { not can_gather(kind, nodes, group, layout) }
}

spec fn gathers(answer: Node?, kind: Kind, nodes: [Node], group: [Bool]) -> Bool {
  if answer is some(tree) {
    is_tree_for(tree, kind, nodes, group)
  } else {
    has_no_tree(kind, nodes, group)
  }
}

// A branch over these nodes allows the layout, and its members of the group come last.
spec fn can_end(kind: Kind, nodes: [Node], group: [Bool], layout: Layout, way: Bool) -> Bool {
  fit_as(kind, nodes, layout) and layout.ends_with(items_of(nodes), group, way)
}

spec fn is_row_for(row: [Node], kind: Kind, nodes: [Node], group: [Bool]) -> Bool {
  is_permutation(items_of(row), items_of(nodes)) and every layout: Layout, way: Bool {
    is_row(row, layout, way) == can_end(kind, nodes, group, layout, way)
  }
}

spec fn has_no_row(kind: Kind, nodes: [Node], group: [Bool]) -> Bool {
  every layout: Layout, way: Bool { not can_end(kind, nodes, group, layout, way) }
}

spec fn lines_up(answer: List<Node>?, kind: Kind, nodes: [Node], group: [Bool]) -> Bool {
  if answer is some(row) {
    is_row_for(row, kind, nodes, group)
  } else {
    has_no_row(kind, nodes, group)
  }
}

spec fn appends_row(
  before: [Node],
  after: [Node],
  kind: Kind,
  nodes: [Node],
  group: [Bool],
) -> Bool {
  before.is_prefix_of(after) and is_row_for(after[before.size..], kind, nodes, group)
}

// There's a row for each of these mixed nodes.
spec fn are_rows_for(rows: [List<Node>], nodes: [Node], group: [Bool]) -> Bool {
  rows.size == nodes.size and every at in 0..rows.size {
    rows[at].size >= 2 and is_row_for(rows[at], :any_order, [nodes[at]], group)
  }
}

spec fn is_bundle(row: [Node], nodes: [Node]) -> Bool {
  is_permutation(items_of(row), items_of(nodes))
    and every layout: Layout, way: Bool { is_row(row, layout, way) == is_pile(nodes, layout) }
}

spec fn Piles.hold(self, nodes: [Node], group: [Bool]) -> Bool {
  is_permutation(@outside + @mixed + @inside, nodes)
    and (every child in @outside { not has_member(items_in(child), group) })
    and (every child in @inside { not has_other(items_in(child), group) })
    and (every child in @mixed { is_mixed(items_in(child), group) })
    and @mixed_at.size == @mixed.size
    and every i in 0..@mixed.size {
      @mixed_at[i] < nodes.size and nodes[@mixed_at[i]] == @mixed[i]
    }
}
