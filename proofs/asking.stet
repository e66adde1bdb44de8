// Restates what the searches find, which is about layouts, in terms of the user's orderings.

part of pqtree

// Sorting the items by their places gives an ordering that keeps the same groups together.
spec fn ordering_for<T: Key + Copy + Owned>(layout: Layout, items: Set<T>) -> [T] {
  opaque

  items_named(replay.by_place(layout, items.size), items.keys())
}

proof fn ordering_keeps_the_same<T: Key + Copy + Owned>(layout: Layout, items: Set<T>) {
  require items.size > 0, replay.has_no_ties(layout, items.size)

  spec ordering = ordering_for(layout, items)
  claim is_permutation(ordering, items.keys())
  claim every members: BitSet {
    replay.keeps(layout_of(ordering, items.keys()), members, items.size)
      == replay.keeps(layout, members, items.size)
  }

  positions = replay.by_place(layout, items.size)
  replay.sorted_places_ascend(layout, items.size)
  named_items_permute(ordering, positions, items.keys())
  only_its_layout_ascends(ordering, ordering, positions, items.keys())
  replay.only_the_order_matters(layout_of(ordering, items.keys()), layout, positions, items.size)
}

proof fn fits_by_members<T: Key + Copy + Owned>(
  items: Set<T>,
  group: [T],
  members: BitSet,
  entries: [Entry],
) {
  require items.size > 0, are_positions_of(members, group, items)
  claim fits_with(group, listing_of(entries, items), items.keys()) == any layout: Layout {
    replay.has_no_ties(layout, items.size)
      and replay.keeps(layout, members, items.size)
      and replay.keeps_all(layout, entries, items.size)
  }

  orderings_have_no_ties(items.keys(), items.size)
  contiguous_by_position(items, group, members)
  satisfied_by_position(items, entries)
  prove every layout: Layout {
    if replay.has_no_ties(layout, items.size)
        and replay.keeps(layout, members, items.size)
        and replay.keeps_all(layout, entries, items.size) {
      fits_with(group, listing_of(entries, items), items.keys())
    }
  } by {
    ordering_keeps_the_same(layout, items)
  }
}

proof fn fits_by_position<T: Key + Copy + Owned>(
  items: Set<T>,
  group: [T],
  base: Node,
  entries: [Entry],
) {
  require is_base_for(base, group, items)

  spec agree = fits_with(group, listing_of(entries, items), items.keys())
    == obstacles.can_keep(base, entries, items.size)
  claim agree

  prove every members: BitSet {
    if are_positions_of(members, group, items) and replay.keeps_only(base, members, items.size) {
      agree
    }
  } by {
    fits_by_members(items, group, members, entries)
  }
}

proof fn room_by_position<T: Key + Copy + Owned>(tree: PqTree<T>, group: [T], members: BitSet) {
  require are_positions_of(members, group, tree.items)
  claim tree.has_room_for(group)
    == if tree.root is some(root) {
      any layout: Layout {
        fits(root, layout) and replay.keeps(layout, members, tree.items.size)
      }
    } else {
      true
    }

  allows_what_stands(tree)
  if tree.root is some(root) {
    meaning.has_an_item(root)
    fits_by_members(tree.items, group, members, tree.roster.entries)
  }
}

proof fn listing_keeps_numbers<T: Key + Copy + Owned>(
  items: Set<T>,
  entries: [Entry],
  number: Int,
) {
  decreases entries.size
  claim below(listing_of(entries, items), number)
    == listing_of(obstacles.entries_below(entries, number), items)
  claim above(listing_of(entries, items), number)
    == listing_of(obstacles.entries_above(entries, number), items)

  if entries.size > 0 {
    listing_keeps_numbers(items, entries[..entries.size - 1], number)
  }
}

proof fn listing_leaves_out_the_same<T: Key + Copy + Owned>(
  items: Set<T>,
  entries: [Entry],
  chosen: [Entry],
) {
  decreases entries.size
  claim apart_from(listing_of(entries, items), listing_of(chosen, items))
    == listing_of(obstacles.entries_apart_from(entries, chosen), items)

  if entries.size > 0 {
    listing_leaves_out_the_same(items, entries[..entries.size - 1], chosen)
  }
}

pub proof fn fewer_groups_fit<T: Equal + Owned>(
  group: [T],
  fewer: [StandingGroup<T>],
  more: [StandingGroup<T>],
  items: [T],
) {
  require every one in fewer { more.has(one) }
  claim if fits_with(group, more, items) { fits_with(group, fewer, items) }
}

proof fn the_others_fit<T: Equal + Owned>(
  group: [T],
  clash: [StandingGroup<T>],
  standing: [StandingGroup<T>],
  number: Int,
  items: [T],
) {
  require every one in clash { standing.has(one) }
  require fits_with(group, below(standing, number) + above(clash, number), items)
  claim fits_with(group, clash.filter(other => other.number != number), items)

  prove every ordering: List<T> {
    if satisfies(ordering, items, below(standing, number) + above(clash, number)) {
      satisfies(ordering, items, clash.filter(other => other.number != number))
    }
  }
}

proof fn clash_by_position<T: Key + Copy + Owned>(
  tree: PqTree<T>,
  group: [T],
  base: Node,
  entries: [Entry],
) {
  require is_base_for(base, group, tree.items), replay.spans(base, tree.items.size)
  require obstacles.is_first_clash(entries, base, tree.roster.entries, tree.items.size)

  spec clash = listing_of(entries, tree.items)
  claim tree.lists(clash) and have_members_below(entries, tree.items.size)
  claim clash.size > 0 and not fits_with(group, clash, tree.item_list())
  claim every blamed in clash {
    fits_with(
      group,
      below(tree.standing(), blamed.number) + above(clash, blamed.number),
      tree.item_list(),
    ) and fits_with(group, clash.filter(other => other.number != blamed.number), tree.item_list())
  } by {
    number = blamed.number
    others = obstacles.entries_below(tree.roster.entries, number)
      + obstacles.entries_above(entries, number)
    listing_keeps_numbers(tree.items, tree.roster.entries, number)
    listing_keeps_numbers(tree.items, entries, number)
    prove listing_of(others, tree.items) == below(tree.standing(), number) + above(clash, number)
    fits_by_position(tree.items, group, base, others)
    the_others_fit(group, clash, tree.standing(), number, tree.item_list())
  }

  // The proposed group fits by itself, so the clash isn't empty.
  replay.fits_a_layout(base, tree.items.size)

  // No layout keeps the clash together, so no ordering does.
  fits_by_position(tree.items, group, base, entries)
}

proof fn misfits_by_position<T: Key + Copy + Owned>(
  tree: PqTree<T>,
  group: [T],
  base: Node,
  entries: [Entry],
) {
  require is_base_for(base, group, tree.items),
    not obstacles.can_keep(base, tree.roster.entries, tree.items.size)
  require obstacles.are_misfits(entries, base, tree.roster.entries, tree.items.size)

  spec given_up = listing_of(entries, tree.items)
  spec kept = apart_from(tree.standing(), given_up)
  claim tree.lists(given_up) and have_members_below(entries, tree.items.size)
  claim given_up.size > 0 and fits_with(group, kept, tree.item_list())
  claim every lost in given_up {
    not fits_with(group, below(kept, lost.number) + [lost], tree.item_list())
  }

  staying = obstacles.entries_apart_from(tree.roster.entries, entries)
  listing_leaves_out_the_same(tree.items, tree.roster.entries, entries)
  fits_by_position(tree.items, group, base, staying)
  prove every entry in entries {
    not fits_with(group, below(kept, entry.number) + [listed(entry, tree.items)], tree.item_list())
  } by {
    tried = obstacles.entries_below(staying, entry.number) + [entry]
    listing_keeps_numbers(tree.items, staying, entry.number)
    prove listing_of(tried, tree.items) == below(kept, entry.number) + [listed(entry, tree.items)]
  }
}
