// Builds trees from groups in the form that a roster keeps.

import bitset { BitSet }
import ./layout as layouts { Layout, same_items }
import ./meaning { fits, is_pile, items_in, items_of }
import ./node { Node, join }
import ./reduce { reduce }
import ./roster { Entry, are_struck, former, is_struck }

part proofs/replay

// Returns the tree that allows any order, or none if there are no items.
pub fn free_tree(item_count: Size) -> Node? {
  claim (result is none) == (item_count == 0)
  claim if result is some(root) {
    spans(root, item_count)
      and every layout: Layout { fits(root, layout) == has_no_ties(layout, item_count) }
  }

  if item_count == 0 { return none }
  leaves = List.filled_by(item_count, position => Node.item(position))
  proof leaves_allow_anything(leaves, item_count)
  join(:any_order, leaves)
}

// Returns the tree that also keeps these members together, or none if it can't.
pub fn narrow(root: Node, members: BitSet, item_count: Size) -> Node? {
  proved require spans(root, item_count)
  claim if result is some(narrowed) { spans(narrowed, item_count) }
  claim if result is some(narrowed) {
    any layout: Layout { fits(narrowed, layout) }
  } by {
    if result is some(narrowed) { fits_a_layout(narrowed, item_count) }
  }

  claim every layout: Layout {
    (result is some(narrowed) and fits(narrowed, layout))
      == (fits(root, layout) and keeps(layout, members, item_count))
  }

  flags = List.filled_by(item_count, position => members.has(position))
  proof flags_match_members(items_in(root), flags, members, item_count)
  reduce(root, flags)
}

// Returns the tree that also keeps each of these groups together, or none if it can't.
pub fn narrow_by_all(root: Node, entries: [Entry], item_count: Size) -> Node? {
  proved require spans(root, item_count)
  claim if result is some(narrowed) { spans(narrowed, item_count) }
  claim every layout: Layout {
    (result is some(narrowed) and fits(narrowed, layout))
      == (fits(root, layout) and keeps_all(layout, entries, item_count))
  }

  var narrowed = root
  for at, entry in entries {
    invariant every layout: Layout {
      fits(narrowed, layout)
        == (fits(root, layout) and keeps_all(layout, entries[..at], item_count))
    }

    narrowed = try narrow(narrowed, entry.members, item_count)
  }

  narrowed
}

// Returns the tree that keeps just this group together, or none if there are no items.
pub fn tree_of_one(members: BitSet, item_count: Size) -> Node? {
  claim (result is none) == (item_count == 0)
  claim if result is some(root) {
    spans(root, item_count) and keeps_only(root, members, item_count)
  }

  proof one_group_fits(members, item_count)
  narrow(try free_tree(item_count), members, item_count)
}

// Returns the tree of some groups that are known to fit together, or none if there are no items.
pub fn tree_of_all(entries: [Entry], item_count: Size) -> Node? {
  proved require fit_together(entries, item_count)
  claim never panics except ["deep recursion"]
  claim (result is none) == (item_count == 0)
  claim if result is some(root) {
    spans(root, item_count) and is_tree_of(root, entries, item_count)
  }

  root = narrow_by_all(try free_tree(item_count), entries, item_count)
    else panic("groups that fit together still do without one of them, or without an item")
  root
}

// The claims above are written in terms of these definitions.

// The leaves have each item's position once.
pub spec fn spans(root: Node, item_count: Size) -> Bool {
  is_permutation(items_in(root), range_list(0, item_count))
}

pub spec fn has_no_ties(layout: Layout, item_count: Size) -> Bool {
  opaque

  every j in 0..item_count {
    every i in 0..j { layout.place(i) != layout.place(j) }
  }
}

pub spec fn keeps(layout: Layout, members: BitSet, item_count: Size) -> Bool {
  opaque

  positions = range_list(0, item_count)
  layout.keeps_together(positions, positions.map(position => members.has(position)))
}

pub spec fn keeps_all(layout: Layout, entries: [Entry], item_count: Size) -> Bool {
  every entry in entries { keeps(layout, entry.members, item_count) }
}

pub spec fn fit_together(entries: [Entry], item_count: Size) -> Bool {
  any layout: Layout {
    has_no_ties(layout, item_count) and keeps_all(layout, entries, item_count)
  }
}

pub spec fn keeps_only(base: Node, members: BitSet, item_count: Size) -> Bool {
  every layout: Layout {
    fits(base, layout) == (has_no_ties(layout, item_count) and keeps(layout, members, item_count))
  }
}

// The tree allows just the layouts that keep each of these groups together.
pub spec fn is_tree_of(root: Node, entries: [Entry], item_count: Size) -> Bool {
  opaque

  every layout: Layout {
    fits(root, layout)
      == (has_no_ties(layout, item_count) and keeps_all(layout, entries, item_count))
  }
}
