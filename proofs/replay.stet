// Facts about trees that have every item.

part of replay

proof fn leaves_allow_anything(leaves: [Node], item_count: Size) {
  require leaves.size == item_count
  require every position in 0..leaves.size {
    items_in(leaves[position]) == [position] and leaves[position] is :item(_)
  }

  claim items_of(leaves) == range_list(0, item_count)
  claim every layout: Layout { is_pile(leaves, layout) == has_no_ties(layout, item_count) }
}

pub proof fn flags_match_members(
  positions: [Int],
  flags: [Bool],
  members: BitSet,
  item_count: Size,
) {
  require is_permutation(positions, range_list(0, item_count)), flags.size == item_count
  require every position in 0..flags.size { flags[position] == members.has(position) }
  claim every layout: Layout {
    layout.keeps_together(positions, flags) == keeps(layout, members, item_count)
  } by {
    prove flags == range_list(0, item_count).map(position => members.has(position))
  }
}

// The members can all go first.
proof fn one_group_fits(members: BitSet, item_count: Size) {
  claim any layout: Layout {
    has_no_ties(layout, item_count) and keeps(layout, members, item_count)
  }

  places = range_list(0, item_count)
    .map(position => if members.has(position) { position } else { position + item_count })
  layout = Layout { places }
  prove every position in 0..item_count { layout.place(position) == places[position] }
  prove has_no_ties(layout, item_count) and keeps(layout, members, item_count)
}

// A tree allows the order in which it's stored.
pub proof fn fits_a_layout(root: Node, item_count: Size) {
  require spans(root, item_count)
  claim any layout: Layout { fits(root, layout) }

  positions = items_in(root)
  layout = Layout {
    places: range_list(0, item_count).map(position => positions.find(position) else 0),
  }

  prove positions.all_distinct(position => position)
  meaning.stored_order_fits(root, layout)
}

// Closing the gap that an item leaves splits no group.
pub proof fn struck_groups_fit(after: [Entry], before: [Entry], dropped: Size, item_count: Size) {
  require dropped < item_count, are_struck(after, before, dropped), fit_together(before, item_count)
  claim fit_together(after, item_count - 1)

  prove every layout: Layout {
    if has_no_ties(layout, item_count) and keeps_all(layout, before, item_count) {
      fit_together(after, item_count - 1)
    }
  } by {
    places = range_list(0, item_count - 1).map(position => layout.place(former(position, dropped)))
    closed = Layout { places }
    prove every position in 0..item_count - 1 {
      closed.place(position) == layout.place(former(position, dropped))
    }

    prove every at in 0..after.size { keeps(closed, after[at].members, item_count - 1) } by {
      struck_group_is_kept(
        closed,
        layout,
        after[at].members,
        before[at].members,
        dropped,
        item_count,
      )
    }
  }
}

proof fn struck_group_is_kept(
  closed: Layout,
  layout: Layout,
  left: BitSet,
  members: BitSet,
  dropped: Size,
  item_count: Size,
) {
  require dropped < item_count,
    is_struck(left, members, dropped),
    keeps(layout, members, item_count)
  require every position in 0..item_count - 1 {
    closed.place(position) == layout.place(former(position, dropped))
  }

  claim keeps(closed, left, item_count - 1)

  // Without these steps the proof takes a long search, which every importer would repeat.
  keeping_is_leaving_no_gap(layout, members, item_count)
  keeping_is_leaving_no_gap(closed, left, item_count - 1)  // The same again, after the drop.
}

proof fn keeping_is_leaving_no_gap(layout: Layout, members: BitSet, item_count: Size) {
  claim keeps(layout, members, item_count) == every a in 0..item_count {
    every b in 0..item_count {
      every c in 0..item_count {
        if members.has(a)
            and members.has(c)
            and layout.place(a) < layout.place(b) < layout.place(c) {
          members.has(b)
        }
      }
    }
  }
}

// The items' positions, from left to right.
pub spec fn by_place(layout: Layout, item_count: Size) -> [Int] {
  decreases item_count

  if item_count == 0 { return [] }
  last = item_count - 1
  others = by_place(layout, last)
  at = others.find_where(position => layout.place(position) > layout.place(last)) else others.size
  others[..at] + [last] + others[at..]
}

pub proof fn sorted_places_ascend(layout: Layout, item_count: Size) {
  require has_no_ties(layout, item_count)
  decreases item_count
  claim is_permutation(by_place(layout, item_count), range_list(0, item_count))
  claim layout.is_ascending(by_place(layout, item_count))

  if item_count > 0 {
    last = item_count - 1
    sorted_places_ascend(layout, last)
    others = by_place(layout, last)
    at = others.find_where(position => layout.place(position) > layout.place(last)) else others.size
    prove range_list(0, item_count) == range_list(0, last) + [last]
    prove others == others[..at] + others[at..]
    prove every position in others { 0 <= position < last }
    prove every position in others { layout.place(position) != layout.place(last) }
  }
}

pub proof fn only_the_order_matters(a: Layout, b: Layout, positions: [Int], item_count: Size) {
  require is_permutation(positions, range_list(0, item_count))
  require a.is_ascending(positions), b.is_ascending(positions)
  claim every members: BitSet {
    keeps(a, members, item_count) == keeps(b, members, item_count)
  } by {
    flags = range_list(0, item_count).map(position => members.has(position))
    flags_match_members(positions, flags, members, item_count)
    prove a.keeps_together(positions, flags) == b.keeps_together(positions, flags)
  }
}
