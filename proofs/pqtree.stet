// Connects the user's items and orderings to the tree's numbers and layouts.

part of pqtree

// There's a flag for each item, which says whether it's in the group.
spec fn marks<T: Equal + Exact>(flags: [Bool], group: [T], items: [T]) -> Bool {
  flags.size == items.size
    and every number in 0..items.size { flags[number] == group.has(items[number]) }
}

// The layout and the ordering undo each other.
spec fn is_layout_of<T: Equal + Exact>(layout: Layout, ordering: [T], items: [T]) -> Bool {
  (every number in 0..items.size {
    0 <= layout.place(number) < ordering.size and ordering[layout.place(number)] == items[number]
  })
    and every at in 0..ordering.size {
      any number in 0..items.size { layout.place(number) == at }
    }
}

proof fn layout_finds_items<T: Equal + Exact>(ordering: [T], items: [T]) {
  require items.all_distinct(item => item), is_permutation(ordering, items)
  claim is_layout_of(layout_of(ordering, items), ordering, items)

  permutation_distinct(ordering, items, item => item)
  permutation_has_same_items(ordering, items)
  prove every number in 0..items.size {
    layout_of(ordering, items).place(number) == (ordering.find(items[number]) else 0)
  }
}

proof fn leaves_allow_anything<T: Key + Copy>(items: [T], leaves: [Node]) {
  require items.all_distinct(item => item), leaves.size == items.size
  require every number in 0..leaves.size {
    items_in(leaves[number]) == [number] and leaves[number] is :item(_)
  }

  claim items_of(leaves) == range_list(0, items.size)
  claim every ordering: List<T> {
    if is_permutation(ordering, items) { is_pile(leaves, layout_of(ordering, items)) }
  } by {
    layout_finds_items(ordering, items)
  }

  leaves_in_order(leaves)
}

proof fn leaves_in_order(leaves: [Node]) {
  require every number in 0..leaves.size { items_in(leaves[number]) == [number] }
  claim items_of(leaves) == range_list(0, leaves.size)
}

proof fn contiguous_in_layout<T: Equal + Exact>(
  items: [T],
  group: [T],
  flags: [Bool],
  ordering: [T],
  layout: Layout,
) {
  require marks(flags, group, items), is_layout_of(layout, ordering, items)
  claim layout.keeps_together(range_list(0, items.size), flags) == is_contiguous(group, ordering)
}

proof fn contiguous_by_number<T: Key + Copy>(
  items: [T],
  numbers: [Int],
  group: [T],
  flags: [Bool],
) {
  require items.all_distinct(item => item),
    is_permutation(numbers, range_list(0, items.size)),
    marks(flags, group, items)
  claim every ordering: List<T> {
    if is_permutation(ordering, items) {
      layout_of(ordering, items).keeps_together(numbers, flags) == is_contiguous(group, ordering)
    }
  } by {
    layout_finds_items(ordering, items)
    contiguous_in_layout(items, group, flags, ordering, layout_of(ordering, items))
    same_items(layout_of(ordering, items), numbers, range_list(0, items.size), [], flags, true)
  }
}
