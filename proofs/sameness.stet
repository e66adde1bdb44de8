// Why the items and the allowed orderings determine a tree, and so its shape, its count and its
// list.

part of pqtree

spec fn flipped_ordering<T: Exact>(ordering: [T], low: Int, high: Int) -> [T] {
  opaque

  require 0 <= low <= high < ordering.size
  claim is_permutation(result, ordering) and result.size == ordering.size
  claim every at in 0..ordering.size {
    identical(result[layouts.flipped_place(at, low, high)], ordering[at])
  }

  prove identical(ordering, ordering[..low] + ordering[low..high + 1] + ordering[high + 1..])

  ordering[..low] + ordering[low..high + 1].reversed() + ordering[high + 1..]
}

proof fn flipped_layout<T: Equal + Exact>(ordering: [T], items: [T], low: Int, high: Int) {
  require items.all_distinct(item => item),
    is_permutation(ordering, items),
    0 <= low <= high < ordering.size

  spec flipped = flipped_ordering(ordering, low, high)
  spec base = layout_of(ordering, items)
  claim identical(layout_of(flipped, items), base.flipped(low, high))

  layout_finds_items(flipped, items)

  layouts.same_places(layout_of(flipped, items), base.flipped(low, high))
}

// Two trees of the same list of items that allow the same orderings differ only in their groups.
pub proof fn orderings_determine_tree<T: Key + Copy + Owned>(a: PqTree<T>, b: PqTree<T>) {
  require a.item_list() == b.item_list()
  require every ordering: List<T> { a.allows(ordering) == b.allows(ordering) }
  claim identical(a.items, b.items) and identical(a.root, b.root)
  claim a.shape() == b.shape() and a.exact_count() == b.exact_count()
  claim every index: Int { a.ordering_at(index) == b.ordering_at(index) }

  maps_go_by_entries()
  items = a.item_list()
  if a.root is some(root) { meaning.has_an_item(root) }
  if b.root is some(root) { meaning.has_an_item(root) }
  if a.root is some(ours) and b.root is some(theirs) {
    stored = a.stored_ordering()
    base = layout_of(stored, items)
    stored_orders_agree(a, b)
    stored_ordering_is_allowed(a)
    prove every high in 0..items.size {
      every low in 0..high + 1 {
        fits(ours, base.flipped(low, high)) == fits(theirs, base.flipped(low, high))
      }
    } by {
      flipped = flipped_ordering(stored, low, high)
      flipped_layout(stored, items, low, high)
      allow_alike(a, b, flipped)
    }

    meaning.flips_determine_tree(ours, theirs, base)
  }
}

proof fn allow_alike<T: Key + Copy + Owned>(a: PqTree<T>, b: PqTree<T>, one: [T]) {
  require a.item_list() == b.item_list(), is_permutation(one, a.item_list())
  require every ordering: List<T> { a.allows(ordering) == b.allows(ordering) }
  claim a.allows(one) == b.allows(one)
}

proof fn only_one_comes_first<T: Equal + Exact>(a: [T], b: [T], items: [T], end: Int) {
  require is_no_later(a, b, items), is_no_later(b, a, items), 0 <= end <= a.size
  decreases end
  claim a[..end] == b[..end]

  if end > 0 { only_one_comes_first(a, b, items, end - 1) }
}

proof fn stored_orders_agree<T: Key + Copy + Owned>(a: PqTree<T>, b: PqTree<T>) {
  require a.item_list() == b.item_list()
  require every ordering: List<T> { a.allows(ordering) == b.allows(ordering) }
  claim if a.root is some(ours) and b.root is some(theirs) { items_in(ours) == items_in(theirs) }

  stored_ordering_is_allowed(a)
  stored_ordering_is_allowed(b)
  allow_alike(a, b, a.stored_ordering())
  allow_alike(a, b, b.stored_ordering())
  stored_ordering_is_no_later(a, b.stored_ordering())
  stored_ordering_is_no_later(b, a.stored_ordering())
  only_one_comes_first(a.stored_ordering(), b.stored_ordering(), a.item_list(), a.item_list().size)
  prove a.stored_ordering() == b.stored_ordering()
}
