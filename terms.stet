// The terms in which pqtree.stet's claims are written. An importer's claims can use the public
// ones too. Nothing here is compiled.

part of pqtree

// Orderings

// The ordering has each item once, and is one of those that the tree represents.
pub spec fn PqTree.allows(self, ordering: [T]) -> Bool {
  is_permutation(ordering, @item_list())
    and if @root is some(root) { fits(root, layout_of(ordering, @item_list())) }
}

// Whatever is between two of the group's items is in the group too.
pub spec fn is_contiguous<T: Equal + Exact>(group: [T], ordering: [T]) -> Bool {
  every k in 0..ordering.size {
    every j in 0..k {
      every i in 0..j {
        if group.has(ordering[i]) and group.has(ordering[k]) { group.has(ordering[j]) }
      }
    }
  }
}

// The user's list as it is now, without the items that have been dropped.
pub spec fn PqTree.item_list(self) -> [T] { @items.keys() }

// The position in the group of the first item that the tree lacks, or none if it has them all.
pub spec fn PqTree.first_unknown(self, group: [T]) -> Int? {
  group.find_where(item => not @item_list().has(item))
}

// Some ordering that the tree allows keeps this group together.
pub spec fn PqTree.has_room_for(self, group: [T]) -> Bool {
  any ordering: List<T> { @allows(ordering) and is_contiguous(group, ordering) }
}

// How many orderings the tree allows. The claims on `ordering_at` and `index_of` show that, since
// they pair those orderings one to one with the indexes below this.
pub spec fn PqTree.exact_count(self) -> Int {
  if @root is some(root) { rank.count_in(root) } else { 1 }
}

// Where `orderings()` has an ordering that the tree allows.
pub spec fn PqTree.index_of(self, ordering: [T]) -> Int {
  claim 0 <= result < @exact_count()

  if @root is some(root) { rank.rank_in(root, layout_of(ordering, @item_list())) } else { 0 }
}

// Where two orderings first differ, `a` has the item that's earlier in `items`.
pub spec fn is_no_later<T: Equal + Exact>(a: [T], b: [T], items: [T]) -> Bool {
  a.size == b.size and every at in 0..a.size {
    if a[..at] == b[..at] {
      items.find(a[at]) is some(i) and items.find(b[at]) is some(j) and i <= j
    }
  }
}

// Standing groups

// What `groups()` returns.
pub spec fn PqTree.standing(self) -> [StandingGroup<T>] {
  claim rise_in_number(result)

  listing_of(@roster.entries, @items)
}

pub spec fn PqTree.next_number(self) -> Int { @roster.next_number() }

// The ordering has each item once, and keeps each of these groups together.
pub spec fn satisfies<T: Equal + Owned>(
  ordering: [T],
  items: [T],
  groups: [StandingGroup<T>],
) -> Bool {
  is_permutation(ordering, items)
    and every group in groups { is_contiguous(group.members, ordering) }
}

// Some ordering keeps the proposed group together along with these.
pub spec fn fits_with<T: Equal + Owned>(
  proposed: [T],
  groups: [StandingGroup<T>],
  items: [T],
) -> Bool {
  any ordering: List<T> {
    satisfies(ordering, items, groups) and is_contiguous(proposed, ordering)
  }
}

// These are some of the standing groups, in the listing's form and order.
pub spec fn PqTree.lists(self, groups: [StandingGroup<T>]) -> Bool {
  rise_in_number(groups) and every group in groups { @standing().has(group) }
}

pub spec fn rise_in_number<T: Owned>(groups: [StandingGroup<T>]) -> Bool {
  every j in 0..groups.size {
    every i in 0..j { groups[i].number < groups[j].number }
  }
}

// This and the next two pick groups by their numbers.
pub spec fn below<T: Owned>(groups: [StandingGroup<T>], number: Int) -> [StandingGroup<T>] {
  groups.filter(group => group.number < number)
}

pub spec fn above<T: Owned>(groups: [StandingGroup<T>], number: Int) -> [StandingGroup<T>] {
  groups.filter(group => group.number > number)
}

pub spec fn apart_from<T: Owned>(
  groups: [StandingGroup<T>],
  chosen: [StandingGroup<T>],
) -> [StandingGroup<T>] {
  groups.filter(group => not chosen.any(other => other.number == group.number))
}

// What each edit does

// This group now stands under the next number, and the others are as they were.
pub spec fn PqTree.has_added(self, before: PqTree<T>, name: Str?, group: [T]) -> Bool {
  @item_list() == before.item_list()
    and @next_number() == before.next_number() + 1
    and @standing().last() is some(added)
    and @standing() == before.standing() + [added]
    and added.number == before.next_number()
    and added.name == name
    and added.members == @item_list().filter(item => group.has(item))
}

// The group at this position in the listing is gone, and the others are as they were.
pub spec fn PqTree.has_removed(self, before: PqTree<T>, at: Int) -> Bool {
  @item_list() == before.item_list()
    and @next_number() == before.next_number()
    and 0 <= at < before.standing().size
    and @standing() == before.standing().without(at)
}

// The item is gone from the list and from each group, and the rest is as it was.
pub spec fn PqTree.has_dropped(self, before: PqTree<T>, item: T) -> Bool {
  @item_list() == struck(before.item_list(), item)
    and @next_number() == before.next_number()
    and @standing().size == before.standing().size
    and every at, group in before.standing() {
      @standing()[at].number == group.number
        and @standing()[at].name == group.name
        and @standing()[at].members == struck(group.members, item)
    }
}

pub spec fn struck<T: Equal + Exact>(items: [T], item: T) -> [T] {
  items.filter(other => other != item)
}

// Shapes

// Whether someone who reads the shape would say that it stands for this ordering.
pub spec fn Shape.allows<T: Equal + Owned>(self, ordering: [T]) -> Bool {
  is_permutation(ordering, @leaves()) and obeys(ordering, self)
}

// The shape's items, from left to right.
pub spec fn Shape.leaves(self) -> [T] {
  match self {
    :item(item) => [item]
    :any_order(children) | :reversible(children) => children.flat_map(child => child.leaves())
  }
}

pub spec fn Shape.has_enough_children(self) -> Bool {
  match self {
    :item(_) => true
    :any_order(children) | :reversible(children) => {
      children.size >= (if self is :any_order(_) { 2 } else { 3 })
        and every child in children { child.has_enough_children() }
    }
  }
}

// The ordering has each node's children one after another, in an order that the node allows.
spec fn obeys<T: Equal + Owned>(ordering: [T], shape: Shape<T>) -> Bool {
  match shape {
    :item(_) => true
    :any_order(children) =>
      (every child in children { obeys(ordering, child) }) and are_apart(children, ordering)
    :reversible(children) => (every child in children { obeys(ordering, child) })
      and (go_forward(children, ordering) or go_backward(children, ordering))
  }
}

spec fn are_apart<T: Equal + Owned>(shapes: [Shape<T>], ordering: [T]) -> Bool {
  every j in 0..shapes.size {
    every i in 0..j {
      is_ahead(shapes[i], shapes[j], ordering) or is_ahead(shapes[j], shapes[i], ordering)
    }
  }
}

spec fn go_forward<T: Equal + Owned>(shapes: [Shape<T>], ordering: [T]) -> Bool {
  every j in 0..shapes.size {
    every i in 0..j { is_ahead(shapes[i], shapes[j], ordering) }
  }
}

spec fn go_backward<T: Equal + Owned>(shapes: [Shape<T>], ordering: [T]) -> Bool {
  every j in 0..shapes.size {
    every i in 0..j { is_ahead(shapes[j], shapes[i], ordering) }
  }
}

// All of a's items come before all of b's.
spec fn is_ahead<T: Equal + Owned>(a: Shape<T>, b: Shape<T>, ordering: [T]) -> Bool {
  every x in a.leaves() {
    every y in b.leaves() { (ordering.find(x) else 0) < (ordering.find(y) else 0) }
  }
}

// How the user's items, orderings and groups are stored

// Each item's place is where the ordering has it.
spec fn layout_of<T: Equal + Exact>(ordering: [T], items: [T]) -> Layout {
  Layout { places: items.map(item => ordering.find(item) else 0) }
}

// Like `allows`, for a layout in place of an ordering. It doesn't mention the items themselves, so
// an importer's release can quickly prove `admit` again for its own type of item.
spec fn PqTree.allows_layout(self, layout: Layout) -> Bool {
  if @root is some(root) { fits(root, layout) }
}

// The leaves, from left to right.
spec fn PqTree.stored_ordering(self) -> [T] {
  root = @root else return []
  items_named(items_in(root), @item_list())
}

spec fn items_named<T: Exact>(positions: [Int], items: [T]) -> [T] {
  first = items.first() else return []
  positions.map(position => items.get(position) else first)
}

spec fn listing_of<T: Key + Copy + Owned>(entries: [Entry], items: Set<T>) -> [StandingGroup<T>] {
  entries.map(entry => listed(entry, items))
}

spec fn listed<T: Key + Copy + Owned>(entry: Entry, items: Set<T>) -> StandingGroup<T> {
  StandingGroup {
    number: entry.number,
    name: entry.name,
    members: members_in(entry.members, items),
  }
}

spec fn members_in<T: Key + Copy + Owned>(members: BitSet, items: Set<T>) -> [T] {
  opaque

  claim result.size <= items.size and every item in result { items.keys().has(item) }

  items_named(range_list(0, items.size).filter(position => members.has(position)), items.keys())
}

// The set has the positions of just those items that are in the group.
spec fn are_positions_of<T: Key + Copy + Owned>(
  members: BitSet,
  group: [T],
  items: Set<T>,
) -> Bool {
  every position in 0..items.size { members.has(position) == group.has(items.keys()[position]) }
}

// The tree keeps this group together, and requires nothing else.
spec fn is_base_for<T: Key + Copy + Owned>(base: Node, group: [T], items: Set<T>) -> Bool {
  opaque

  items.size > 0 and any members: BitSet {
    are_positions_of(members, group, items) and replay.keeps_only(base, members, items.size)
  }
}

// The shape is the node, with each position replaced by its item.
spec fn depicts<T: Equal + Owned>(shape: Shape<T>, tree: Node, items: [T]) -> Bool {
  match shape {
    :item(item) =>
      tree is :item(position) and position < items.size and identical(item, items[position])
    :any_order(shapes) | :reversible(shapes) => tree is :branch(branch)
      and (shape is :any_order(_)) == (branch.kind is :any_order)
      and shapes.size == branch.children.size
      and every at in 0..shapes.size { depicts(shapes[at], branch.children[at], items) }
  }
}
