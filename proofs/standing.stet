// Connects the groups that a user sees to the roster's sets of positions.

part of pqtree

proof fn orderings_have_no_ties<T: Key + Copy>(items: [T], item_count: Size) {
  require items.all_distinct(item => item), items.size == item_count
  claim every ordering: List<T> {
    if is_permutation(ordering, items) {
      replay.has_no_ties(layout_of(ordering, items), item_count)
    }
  }
}

proof fn contiguous_by_position<T: Key + Copy + Owned>(items: Set<T>, group: [T], members: BitSet) {
  require are_positions_of(members, group, items)
  claim every ordering: List<T> {
    if is_permutation(ordering, items.keys()) {
      replay.keeps(layout_of(ordering, items.keys()), members, items.size)
        == is_contiguous(group, ordering)
    }
  } by {
    positions = range_list(0, items.size)
    flags = positions.map(position => members.has(position))
    layout_finds_items(ordering, items.keys())
    contiguous_in_layout(items.keys(), group, flags, ordering, layout_of(ordering, items.keys()))
  }
}

proof fn entry_is_listed<T: Key + Copy + Owned>(
  tree: PqTree<T>,
  before: PqTree<T>,
  name: Str?,
  group: [T],
  members: BitSet,
) {
  require identical(tree.items, before.items), are_positions_of(members, group, tree.items)
  require tree.roster.has_added(before.roster, name, members)
  claim tree.has_added(before, name, group)

  members_are_listed(tree.items, group, members)
}

proof fn members_are_listed<T: Key + Copy + Owned>(items: Set<T>, group: [T], members: BitSet) {
  require are_positions_of(members, group, items)
  claim members_in(members, items) == items.keys().filter(item => group.has(item))

  first_members_are_listed(items, group, members, items.size)
}

proof fn first_members_are_listed<T: Key + Copy + Owned>(
  items: Set<T>,
  group: [T],
  members: BitSet,
  end: Size,
) {
  require are_positions_of(members, group, items), end <= items.size
  decreases end
  claim items_named(range_list(0, end).filter(position => members.has(position)), items.keys())
    == items.keys()[..end].filter(item => group.has(item))

  if end > 0 { first_members_are_listed(items, group, members, end - 1) }
}

proof fn sorted_members(positions: [Int], members: BitSet, end: Size) {
  require is_below(members, end),
    every at in 1..positions.size { positions[at - 1] < positions[at] }
  require every position in positions { 0 <= position < end and members.has(position) }
  require every position in 0..end {
    if members.has(position) { positions.has(position) }
  }

  claim positions == range_list(0, end).filter(position => members.has(position))

  chosen = range_list(0, end).filter(position => members.has(position))
  prove every position in positions { chosen.has(position) } by {
    prove range_list(0, end)[position] == position
  }

  same_members_sorted(positions, chosen, (a, b) => a < b)
}

// After any adds, removals and drops, a tree allows just those orderings of the items that are left
// which keep its standing groups together.
pub proof fn allows_what_stands<T: Key + Copy + Owned>(tree: PqTree<T>) {
  claim every ordering: List<T> {
    tree.allows(ordering) == satisfies(ordering, tree.item_list(), tree.standing())
  }

  orderings_have_no_ties(tree.item_list(), tree.items.size)
  satisfied_by_position(tree.items, tree.roster.entries)
}

proof fn satisfied_by_position<T: Key + Copy + Owned>(items: Set<T>, entries: [Entry]) {
  claim every ordering: List<T> {
    if is_permutation(ordering, items.keys()) {
      satisfies(ordering, items.keys(), listing_of(entries, items))
        == replay.keeps_all(layout_of(ordering, items.keys()), entries, items.size)
    }
  } by {
    prove every entry in entries {
      replay.keeps(layout_of(ordering, items.keys()), entry.members, items.size)
        == is_contiguous(listed(entry, items).members, ordering)
    } by {
      members_are_positions(items, entry.members)
      contiguous_by_position(items, members_in(entry.members, items), entry.members)
    }
  }
}

proof fn members_are_positions<T: Key + Copy + Owned>(items: Set<T>, members: BitSet) {
  claim are_positions_of(members, members_in(members, items), items)
}
