// Connects striking an item out of the user's lists to striking its position out of the roster.

part of pqtree

proof fn struck_members_are_below(after: [Entry], before: [Entry], dropped: Size, end: Size) {
  require dropped < end, are_struck(after, before, dropped), have_members_below(before, end)
  claim have_members_below(after, end - 1)
}

proof fn one_key_is_gone<T: Key + Copy + Owned>(after: Set<T>, before: Set<T>, item: T, at: Size) {
  require before.position(item) == some(at)
  require after.items() == before.items().filter(entry => entry.key != item)
  claim after.keys() == before.keys().without(at) and after.size == before.size - 1

  entries = before.items()

  // The dropped key splits the entries in two.
  prove entries == entries[..at] + [entries[at]] + entries[at + 1..]
  filter_all(entries[..at], entry => entry.key != item)      // The keys before it all stay,
  filter_all(entries[at + 1..], entry => entry.key != item)  // and so do those after it.
}

proof fn struck_by_position<T: Equal + Exact>(items: [T], item: T, at: Int) {
  require items.all_distinct(one => one), 0 <= at < items.size, items[at] == item
  claim struck(items, item) == items.without(at)

  filter_all(items[..at], other => other != item)      // The items before it all stay,
  filter_all(items[at + 1..], other => other != item)  // and so do those after it.
}

proof fn item_is_struck<T: Key + Copy + Owned>(
  tree: PqTree<T>,
  before: PqTree<T>,
  item: T,
  dropped: Size,
) {
  require before.items.position(item) == some(dropped)
  require tree.item_list() == before.item_list().without(dropped)
  require are_struck(tree.roster.entries, before.roster.entries, dropped)
  require tree.next_number() == before.next_number()
  claim tree.has_dropped(before, item)

  struck_by_position(before.item_list(), item, dropped)
  prove every at, entry in before.roster.entries {
    members_in(tree.roster.entries[at].members, tree.items)
      == struck(members_in(entry.members, before.items), item)
  } by {
    members_are_struck(
      tree.items,
      before.items,
      tree.roster.entries[at].members,
      entry.members,
      item,
      dropped,
    )
  }
}

proof fn members_are_struck<T: Key + Copy + Owned>(
  after: Set<T>,
  before: Set<T>,
  left: BitSet,
  members: BitSet,
  item: T,
  dropped: Size,
) {
  require dropped < before.size, after.keys() == before.keys().without(dropped)
  require after.keys() == struck(before.keys(), item), is_struck(left, members, dropped)
  claim members_in(left, after) == struck(members_in(members, before), item)

  group = members_in(members, before)
  members_are_positions(before, members)
  members_are_listed(before, group, members)
  prove are_positions_of(left, group, after)
  striking_commutes(before.keys(), group, item)
}

proof fn striking_commutes<T: Equal + Exact>(items: [T], group: [T], item: T) {
  decreases items.size
  claim struck(items, item).filter(one => group.has(one))
    == struck(items.filter(one => group.has(one)), item)

  if items.size > 0 { striking_commutes(items[..items.size - 1], group, item) }
}

proof fn orderings_survive<T: Key + Copy + Owned>(tree: PqTree<T>, before: PqTree<T>, item: T) {
  require before.item_list().has(item), tree.has_dropped(before, item)
  claim every ordering: List<T> {
    if before.allows(ordering) { tree.allows(struck(ordering, item)) }
  } by {
    allows_what_stands(before)
    allows_what_stands(tree)
    permutation_filter(ordering, before.item_list(), other => other != item)
    prove ordering.all_distinct(one => one)
    prove every at, group in before.standing() {
      is_contiguous(tree.standing()[at].members, struck(ordering, item))
    } by {
      striking_splits_nothing(group.members, ordering, item)
    }

    prove satisfies(struck(ordering, item), tree.item_list(), tree.standing())
  }
}

proof fn striking_splits_nothing<T: Equal + Exact>(group: [T], ordering: [T], item: T) {
  require ordering.all_distinct(one => one), ordering.has(item), is_contiguous(group, ordering)
  claim is_contiguous(struck(group, item), struck(ordering, item))

  if ordering.find(item) is some(at) {
    struck_by_position(ordering, item, at)
    left = struck(ordering, item)
    prove every i in 0..left.size { struck(group, item).has(left[i]) == group.has(left[i]) }
  }
}
