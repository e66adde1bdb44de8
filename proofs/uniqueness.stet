// Why two trees that store their items in the same order, and allow the same stretches of it to be
// reversed, are the same tree.

part of meaning

pub spec fn flip_alike(a: Node, b: Node, base: Layout) -> Bool {
  items_in(a) == items_in(b)
    and base.lays_out(items_in(a))
    and every high in start_of(a, base)..end_of(a, base) + 1 {
      every low in start_of(a, base)..high + 1 {
        fits(a, base.flipped(low, high)) == fits(b, base.flipped(low, high))
      }
    }
}

spec fn children_in(tree: Node) -> [Node] {
  if tree is :branch(branch) { branch.children } else { [] }
}

spec fn is_any_order(tree: Node) -> Bool { tree is :branch(branch) and branch.kind is :any_order }

proof fn both_flip(a: Node, b: Node, base: Layout, low: Int, high: Int) {
  require flip_alike(a, b, base), start_of(a, base) <= low <= high <= end_of(a, base)
  claim fits(a, base.flipped(low, high)) == fits(b, base.flipped(low, high))
}

// If a child of `a` ran on into the next child of `b`, only one of them would allow some flip.
proof fn child_stops_in_time(a: Node, b: Node, at: Int, base: Layout) {
  spec ours = children_in(a)
  spec theirs = children_in(b)

  require flip_alike(a, b, base), 0 <= at < ours.size, at + 1 < theirs.size
  require first_in(ours[at]) == first_in(theirs[at])

  claim end_of(ours[at], base) < start_of(theirs[at + 1], base)

  start = start_of(ours[at], base)
  end = end_of(ours[at], base)
  next = start_of(theirs[at + 1], base)
  last = theirs.size - 1
  children_are_in_order(theirs, at, at + 1, base)
  children_are_in_order(theirs, 0, at, base)
  children_are_in_order(theirs, at + 1, last, base)
  children_are_in_order(ours, 0, at, base)
  children_are_in_order(ours, at, ours.size - 1, base)
  ends_of_branch(a)
  ends_of_branch(b)
  if not is_any_order(b) {
    // Reversing our child would reverse only part of their row.
    child_can_flip(a, at, base)
    both_flip(a, b, base, start, end)
    two_children_flip(theirs, at, at + 1, base, start, end)
    two_children_flip(theirs, 0, last, base, start, end)
  } else if at > 0 {
    // Reversing their children up to this one would split ours.
    low = start_of(theirs[0], base)
    high = end_of(theirs[at], base)
    flip_run_of_pile(theirs, 0, at, base)
    both_flip(a, b, base, low, high)
    two_children_flip(ours, 0, at, base, low, high)
  } else {
    // So would reversing those after it.
    high = end_of(theirs[last], base)
    flip_run_of_pile(theirs, 1, last, base)
    both_flip(a, b, base, next, high)
    two_children_flip(ours, 0, ours.size - 1, base, next, high)
  }
}

proof fn ends_of_branch(tree: Node) {
  require tree is :branch(_)

  spec nodes = children_in(tree)
  claim items_in(tree).first() == some(first_in(nodes[0]))
  claim items_in(tree).last() == some(last_in(nodes[nodes.size - 1]))

  first_is_stored_first(tree)
}

proof fn child_can_flip(tree: Node, at: Int, base: Layout) {
  spec nodes = children_in(tree)

  require base.lays_out(items_in(tree)), 0 <= at < nodes.size

  spec start = start_of(nodes[at], base)
  spec end = end_of(nodes[at], base)
  claim fits(tree, base.flipped(start, end))

  uncut_node_fits(nodes[at], base, start, end)
  if tree is :branch(branch) { flip_inside_child(branch.kind, nodes, at, base, start, end) }
}

proof fn items_from(nodes: [Node], at: Int) {
  require 0 <= at < nodes.size
  claim items_of(nodes[at..]) == items_in(nodes[at]) + items_of(nodes[at + 1..])
  claim items_of(nodes[at..]).first() == some(first_in(nodes[at]))

  first_is_stored_first(nodes[at])
}

proof fn child_is_no_longer(a: Node, b: Node, at: Int, base: Layout) {
  spec ours = children_in(a)
  spec theirs = children_in(b)

  require flip_alike(a, b, base), 0 <= at < ours.size, at < theirs.size
  require items_of(ours[at..]) == items_of(theirs[at..])

  claim items_in(ours[at]).size <= items_in(theirs[at]).size

  items_from(theirs, at)
  size = items_in(theirs[at]).size
  if items_in(ours[at]).size > size {
    items_from(theirs, at + 1)
    ends_bound_items(ours[at], base)
    child_stops_in_time(a, b, at, base)
  }
}

proof fn children_have_the_same_items(a: Node, b: Node, from: Int, base: Layout) {
  spec ours = children_in(a)
  spec theirs = children_in(b)

  require flip_alike(a, b, base), 0 <= from <= ours.size, from <= theirs.size
  require items_of(ours[from..]) == items_of(theirs[from..])
  decreases ours.size - from

  claim ours.size == theirs.size
    and every at in from..ours.size { items_in(ours[at]) == items_in(theirs[at]) }

  if from < ours.size and from < theirs.size {
    child_is_no_longer(a, b, from, base)

    // Nor is theirs longer than ours, so the next two start at the same item.
    child_is_no_longer(b, a, from, base)
    children_have_the_same_items(a, b, from + 1, base)
  }
}

proof fn children_flip_alike(a: Node, b: Node, at: Int, base: Layout) {
  spec ours = children_in(a)
  spec theirs = children_in(b)

  require flip_alike(a, b, base), 0 <= at < ours.size, at < theirs.size
  require items_in(ours[at]) == items_in(theirs[at])

  claim flip_alike(ours[at], theirs[at], base)

  ends_bound_items(a, base)
  first_is_stored_first(ours[at])
  start = start_of(ours[at], base)
  if a is :branch(our) and b is :branch(their) {
    prove every high in start..end_of(ours[at], base) + 1 {
      every low in start..high + 1 {
        fits(ours[at], base.flipped(low, high)) == fits(theirs[at], base.flipped(low, high))
      }
    } by {
      flip_inside_child(our.kind, ours, at, base, low, high)
      flip_inside_child(their.kind, theirs, at, base, low, high)
    }
  }
}

// A reversible branch has a third child, so its first two can't trade places by themselves.
proof fn kinds_agree(a: Node, b: Node, base: Layout) {
  spec ours = children_in(a)
  spec theirs = children_in(b)

  require flip_alike(a, b, base), ours.size == theirs.size
  require every at in 0..ours.size { items_in(ours[at]) == items_in(theirs[at]) }

  claim if is_any_order(a) { is_any_order(b) }

  if is_any_order(a) and not is_any_order(b) {
    low = start_of(ours[0], base)
    high = end_of(ours[1], base)
    children_are_in_order(ours, 0, 1, base)
    children_are_in_order(ours, 1, ours.size - 1, base)
    ends_of_branch(a)
    flip_run_of_pile(ours, 0, 1, base)
    both_flip(a, b, base, low, high)
    two_children_flip(ours, 0, 1, base, low, high)
    two_children_flip(ours, 1, ours.size - 1, base, low, high)
  }
}

pub proof fn flips_determine_tree(a: Node, b: Node, base: Layout) {
  require flip_alike(a, b, base)
  claim identical(a, b)

  if a is :branch(our) and b is :branch(their) {
    children_have_the_same_items(a, b, 0, base)

    // The lemma goes one way, so it's used for each tree.
    kinds_agree(a, b, base)
    kinds_agree(b, a, base)
    prove every at in 0..our.children.size { identical(our.children[at], their.children[at]) } by {
      children_flip_alike(a, b, at, base)
      flips_determine_tree(our.children[at], their.children[at], base)
    }
  }
}
