// Connects the user's items and orderings to the tree's positions and layouts.

part of pqtree

// There's a flag for each item, which says whether it's in the group.
spec fn marks<T: Equal + Exact>(flags: [Bool], group: [T], items: [T]) -> Bool {
  flags.size == items.size
    and every position in 0..items.size { flags[position] == group.has(items[position]) }
}

// The layout and the ordering undo each other.
spec fn is_layout_of<T: Equal + Exact>(layout: Layout, ordering: [T], items: [T]) -> Bool {
  (every position in 0..items.size {
    0 <= layout.place(position) < ordering.size
      and ordering[layout.place(position)] == items[position]
  })
    and every at in 0..ordering.size {
      any position in 0..items.size { layout.place(position) == at }
    }
}

proof fn layout_finds_items<T: Equal + Exact>(ordering: [T], items: [T]) {
  require items.all_distinct(item => item), is_permutation(ordering, items)
  claim is_layout_of(layout_of(ordering, items), ordering, items)
}

proof fn contiguous_in_layout<T: Equal + Exact>(
  items: [T],
  group: [T],
  flags: [Bool],
  ordering: [T],
  layout: Layout,
) {
  require marks(flags, group, items), is_layout_of(layout, ordering, items)
  claim layout.keeps_together(range_list(0, items.size), flags) == is_contiguous(group, ordering)
}

// If n places ascend from at least 0 to less than n, there's no room for a gap.
proof fn places_have_no_gap(layout: Layout, positions: [Int]) {
  require layout.is_ascending(positions),
    every position in positions { 0 <= layout.place(position) < positions.size }
  claim every at in 0..positions.size { layout.place(positions[at]) == at } by {
    places_spread(layout, positions, at, positions.size - 1)
  }
}

proof fn places_spread(layout: Layout, positions: [Int], i: Int, j: Int) {
  require layout.is_ascending(positions), 0 <= i <= j < positions.size
  decreases j
  claim layout.place(positions[j]) - layout.place(positions[i]) >= j - i

  if i < j { places_spread(layout, positions, i, j - 1) }
}

spec fn names<T: Exact>(ordering: [T], positions: [Int], items: [T]) -> Bool {
  ordering.size == positions.size and every at, position in positions {
    0 <= position < items.size and identical(ordering[at], items[position])
  }
}

proof fn named_items_permute<T: Exact>(ordering: [T], positions: [Int], items: [T]) {
  require is_permutation(positions, range_list(0, items.size)),
    names(ordering, positions, items),
    items.size > 0
  claim is_permutation(ordering, items)

  prove identical(ordering, positions.map(position => items.get(position) else items[0]))
  prove identical(
    items,
    range_list(0, items.size).map(position => items.get(position) else items[0]),
  )
}

proof fn only_its_layout_ascends<T: Equal + Exact>(
  ordering: [T],
  other: [T],
  positions: [Int],
  items: [T],
) {
  require items.all_distinct(item => item), names(ordering, positions, items)
  require is_permutation(ordering, items), is_permutation(other, items)
  claim layout_of(other, items).is_ascending(positions) == (other == ordering)

  layout = layout_of(other, items)
  layout_finds_items(other, items)
  if layout.is_ascending(positions) { places_have_no_gap(layout, positions) }
}

proof fn spelled_ordering<T: Key + Copy + Owned>(
  tree: PqTree<T>,
  positions: [Int],
  ordering: [T],
  index: Int,
) {
  require 0 <= index < tree.exact_count(), names(ordering, positions, tree.item_list())
  require if tree.root is some(root) {
    rank.spells(positions, root, index)
  } else {
    positions.size == 0
  }

  claim tree.allows(ordering) and tree.index_of(ordering) == index
  claim every other: List<T> {
    if tree.allows(other) and tree.index_of(other) == index { other == ordering }
  }

  if tree.root is some(root) {
    items = tree.item_list()
    meaning.has_an_item(root)
    named_items_permute(ordering, positions, items)
    only_its_layout_ascends(ordering, ordering, positions, items)
  }
}

proof fn stored_ordering_is_allowed<T: Key + Copy + Owned>(tree: PqTree<T>) {
  spec stored = tree.stored_ordering()
  claim tree.allows(stored)
  claim if tree.root is some(root) {
    names(stored, items_in(root), tree.item_list())
      and layout_of(stored, tree.item_list()).is_ascending(items_in(root))
  }

  if tree.root is some(root) {
    items = tree.item_list()
    meaning.has_an_item(root)
    named_items_permute(stored, items_in(root), items)
    only_its_layout_ascends(stored, stored, items_in(root), items)
    meaning.stored_order_fits(root, layout_of(stored, items))
  }
}

proof fn no_later_at<T: Equal + Exact>(
  first: [T],
  other: [T],
  positions: [Int],
  items: [T],
  layout: Layout,
  at: Int,
) {
  require items.all_distinct(item => item), is_permutation(positions, range_list(0, items.size))
  require names(first, positions, items),
    other.size == items.size,
    is_layout_of(layout, other, items)
  require layout.is_no_earlier(positions), 0 <= at < first.size, first[..at] == other[..at]
  claim items.find(first[at]) is some(i) and items.find(other[at]) is some(j) and i <= j

  prove every i in 0..at { layout.place(positions[i]) == i }

  prove every j in at..positions.size { layout.place(positions[j]) >= at }

  prove layout.starts_like(positions, at)
}

proof fn own_order_comes_first<T: Equal + Exact>(first: [T], items: [T], end: Int) {
  require items.all_distinct(item => item), is_permutation(first, items)
  require is_no_later(first, items, items), 0 <= end <= items.size
  decreases end
  claim first[..end] == items[..end]

  if end > 0 {
    at = end - 1
    own_order_comes_first(first, items, at)
  }
}

proof fn stored_ordering_is_no_later<T: Key + Copy + Owned>(tree: PqTree<T>, other: [T]) {
  require tree.allows(other)
  claim is_no_later(tree.stored_ordering(), other, tree.item_list())

  if tree.root is some(root) {
    items = tree.item_list()
    first = tree.stored_ordering()
    layout = layout_of(other, items)
    layout_finds_items(other, items)
    meaning.stored_order_comes_first(root, layout)
    prove every at in 0..first.size {
      if first[..at] == other[..at] {
        items.find(first[at]) is some(i) and items.find(other[at]) is some(j) and i <= j
      }
    } by {
      no_later_at(first, other, items_in(root), items, layout, at)
    }
  }
}

proof fn stored_ordering_comes_first<T: Key + Copy + Owned>(tree: PqTree<T>, first: [T]) {
  require first == tree.stored_ordering()

  spec items = tree.item_list()
  claim every other: List<T> {
    if tree.allows(other) { is_no_later(first, other, items) }
  } by {
    stored_ordering_is_no_later(tree, other)
  }

  claim if tree.allows(items) { first == items } by {
    stored_ordering_is_allowed(tree)
    own_order_comes_first(first, items, items.size)
  }
}

pub proof fn allows_an_ordering<T: Key + Copy + Owned>(tree: PqTree<T>) {
  claim any ordering: List<T> { tree.allows(ordering) }

  stored_ordering_is_allowed(tree)
}
