// Rewrites a tree so that a group's items have to be side by side. This is Booth and Lueker's
// reduction, with their templates folded into two questions about a node:
// - `gather` asks how the group can be contiguous inside it.
// - `row_of` asks how the group can be at one end of it, to meet the rest of the group next door.
// Nothing is edited in place, so there's nothing to undo when a group turns out not to fit.

import ./node { Branch, Node, join }

// How much of a node is in the group. A mixed node is a branch, and has a Cover for each child.
type Cover = outside | inside | mixed(List<Cover>)

// Returns the tree that allows just those orderings of `root` in which the group is contiguous, or
// none if there aren't any. `group` says of each item's number whether it's a member.
pub fn reduce(root: Node, group: [Bool]) -> Node? { gather(root, survey(root, group)) }

fn survey(tree: Node, group: [Bool]) -> Cover {
  match tree {
    :item(number) => if group[number] { :inside } else { :outside }
    :branch(branch) => {
      covers = branch.children.map(child => survey(child, group))
      if are_outside(covers) {
        :outside
      } else if are_inside(covers) {
        :inside
      } else {
        :mixed(covers)
      }
    }
  }
}

fn are_outside(covers: [Cover]) -> Bool { covers.all(cover => cover is :outside) }
fn are_inside(covers: [Cover]) -> Bool { covers.all(cover => cover is :inside) }

// The positions of the first and the last child that have any of the group.
fn touched_span(covers: [Cover]) -> (Size, Size) {
  first = covers.find_where(cover => cover is not :outside) else panic("a mixed node has a member")
  last = covers.find_last_where(cover => cover is not :outside) else panic("it has a first one")
  (first, last)
}

// Rewrites a node that has the whole group, so that the group is contiguous.
fn gather(tree: Node, cover: Cover) -> Node? {
  :mixed(covers) = cover else return tree
  :branch(branch) = tree else panic("only a branch is mixed")
  children = branch.children
  (first, last) = touched_span(covers)
  if first == last {
    gathered = try gather(children[first], covers[first])
    return join(branch.kind, children[..first] + [gathered] + children[first + 1..])
  }

  match branch.kind {
    :any_order => gather_any_order(children, covers)
    :reversible => gather_reversible(children, covers, first, last)
  }
}

// The children that have members become one run, with those that are only partly in the group at
// its two ends. The run may go anywhere among the other children.
fn gather_any_order(children: [Node], covers: [Cover]) -> Node? {
  Piles { outside, inside, rows } = try sort_into_piles(children, covers)
  run = match rows {
    [] => bundle(inside)
    [left] => left + bundle(inside)
    [left, right] => left + bundle(inside) + right.reversed()
    else => return none
  }

  join(:any_order, outside + [join(:reversible, run)])
}

// The first and the last child that have members turn them toward each other.
fn gather_reversible(children: [Node], covers: [Cover], first: Size, last: Size) -> Node? {
  if not are_inside(covers[first + 1..last]) { return none }
  left = children[..first] + (try row_of(children[first], covers[first]))
  right = (try row_of(children[last], covers[last])).reversed() + children[last + 1..]
  join(:reversible, left + children[first + 1..last] + right)
}

// Breaks a node into a row of smaller ones, whose order is fixed and puts the group's members last.
// Returns none if they can't all be at one end of the node.
fn row_of(tree: Node, cover: Cover) -> List<Node>? {
  :mixed(covers) = cover else return [tree]
  :branch(branch) = tree else panic("only a branch is mixed")
  match branch.kind {
    :any_order => row_of_any_order(branch.children, covers)
    :reversible => row_of_reversible(branch.children, covers)
  }
}

fn row_of_any_order(children: [Node], covers: [Cover]) -> List<Node>? {
  Piles { outside, inside, rows } = try sort_into_piles(children, covers)
  match rows {
    [] => bundle(outside) + bundle(inside)
    [row] => bundle(outside) + row + bundle(inside)
    else => none
  }
}

fn row_of_reversible(children: [Node], covers: [Cover]) -> List<Node>? {
  (first, last) = touched_span(covers)

  // The node has both members and others, so its two ends settle which way it has to face.
  if covers[0] is :outside or covers[covers.size - 1] is :inside {
    if not are_inside(covers[first + 1..]) { return none }
    children[..first] + (try row_of(children[first], covers[first])) + children[first + 1..]
  } else {
    if not are_inside(covers[..last]) { return none }
    row = try row_of(children[last], covers[last])
    children[last + 1..].reversed() + row + children[..last].reversed()
  }
}

// A branch's children, by how much of each is in the group. There's a row for each mixed child.
type Piles { outside: List<Node> = [], inside: List<Node> = [], rows: List<List<Node>> = [] }

// Returns none if a mixed child can't have its members at one end.
fn sort_into_piles(children: [Node], covers: [Cover]) -> Piles? {
  var piles = Piles {}
  for at, child in children {
    match covers[at] {
      :outside => piles.outside.push(child)
      :inside => piles.inside.push(child)
      :mixed(_) => piles.rows.push(try row_of(child, covers[at]))
    }
  }

  piles
}

// Makes these nodes one step in a row, inside which they may still go in any order.
fn bundle(take nodes: List<Node>) -> List<Node> {
  if nodes.is_empty() { [] } else { [join(:any_order, nodes)] }
}
