// A PQ-tree, which represents every ordering of some items in which each required group is
// contiguous. terms.stet defines the words that the claims use, starting with `allows` and
// `is_contiguous`.

pub module

must only panic explicitly

import bitset { BitSet }
import ./layout as layouts { Layout, same_items }
import ./meaning { fits, has_items_below, is_pile, is_row, items_in, items_of }
import ./node { Node }
import ./obstacles
import ./outline { outline_of }
import ./rank
import ./replay
import ./roster as rosters { Entry, Roster, are_struck, have_members_below, is_below, is_struck }

part terms
part proofs/pqtree, proofs/shape, proofs/sameness, proofs/standing, proofs/asking, proofs/dropping

// `items` is the user's list: what `new` was given, in that order, less any items that have been
// dropped. There's no root if it's empty.
pub type PqTree<T: Key + Copy + Owned> { items: Set<T>, root: Node?, roster: Roster }
  // The leaves have each item's position once.
  claim match @root {
    some(root) => replay.spans(root, @items.size)
    none => @items.size == 0
  }
  // The tree keeps the standing groups together, and requires nothing else.
  claim if @root is some(root) { replay.is_tree_of(root, @roster.entries, @items.size) }
  // Each member of a standing group is one of the items.
  claim have_members_below(@roster.entries, @items.size)

// The item at this position in the list is equal to an earlier one.
pub data DuplicateItem { position: Size }

DuplicateItem is Shown {
  fn text(self) -> Text { "the item at position {@position} is already in the list" }
}

// Returns a tree that allows these items in any order.
pub fn PqTree.new(items: [T]) -> PqTree<T> fails DuplicateItem {
  claim terminates
  claim never panics
  claim fails == not items.all_distinct(item => item)
  claim if fails DuplicateItem { position } {
    position < items.size
      and items[..position].has(items[position])
      and items[..position].all_distinct(item => item)
  }

  claim if succeeds {
    result.item_list() == items
      and every ordering: List<T> { result.allows(ordering) == is_permutation(ordering, items) }
  }

  claim if succeeds { result.standing().size == 0 and result.next_number() == 1 }

  var distinct = Set<T>()
  for position, item in items {
    invariant distinct.keys() == items[..position]

    if not distinct.add(item) { fail DuplicateItem { position } }
  }

  proof orderings_have_no_ties(items, items.size)
  PqTree { items: distinct, root: replay.free_tree(items.size), roster: Roster.new() }
}

// Why a group wasn't added. `conflict` means that no ordering keeps it together along with the
// standing groups. `unknown_item` has the position in the group of an item that the tree lacks.
pub type Refusal = conflict | unknown_item(Size)

Refusal is Shown {
  fn text(self) -> Text {
    match self {
      :conflict => "the group can't be kept together along with the earlier groups"
      :unknown_item(position) => "the group's item at position {position} isn't in the tree"
    }
  }
}

// Requires a group's items to be side by side until it's removed. It gets the next number, and no
// name. The order in `group` doesn't matter, and nor does naming an item twice. A refusal leaves
// the tree as it was.
pub fn PqTree.add_group(edit self, group: [T]) fails Refusal {
  // A group of known items is refused only if every ordering that's left would split it.
  claim match (old self).first_unknown(group) {
    some(first) => fails :unknown_item(position) and position == first
    none => if (old self).has_room_for(group) { succeeds } else { fails :conflict }
  }

  // An accepted group rules out the orderings that split it, and no others.
  claim if succeeds {
    every ordering: List<T> {
      @allows(ordering) == ((old self).allows(ordering) and is_contiguous(group, ordering))
    }
  }

  claim if succeeds { @has_added(old self, none, group) }
  claim if fails { identical(self, old self) }
  claim @item_list() == (old self).item_list()
  claim terminates
  claim never panics except ["deep recursion"]

  _ = @add(none, group)
}

// A standing group already has this name.
pub data NameInUse {}

NameInUse is Shown {
  fn text(self) -> Text { "a standing group already has that name" }
}

// Adds a group as `add_group` does, under a name, and returns its number. The name may be any text,
// and is compared exactly.
pub fn PqTree.add_named_group(edit self, name: Str, group: [T]) -> ignorable Int
    fails NameInUse | Refusal {
  spec is_in_use = any other in (old self).standing() { other.name == name }

  claim (fails NameInUse) == is_in_use
  claim is_in_use or match (old self).first_unknown(group) {
    some(first) => fails Refusal.unknown_item(position) and position == first
    none => if (old self).has_room_for(group) { succeeds } else { fails Refusal.conflict }
  }

  claim if succeeds {
    result == (old self).next_number() and @has_added(old self, name, group)
  }

  claim if fails { identical(self, old self) }
  claim terminates
  claim never panics except ["deep recursion"]

  if @roster.has_name(name) { fail NameInUse {} }
  @add(name, group)
}

fn PqTree.add(edit self, name: Str?, group: [T]) -> Int fails Refusal {
  claim match (old self).first_unknown(group) {
    some(first) => fails :unknown_item(position) and position == first
    none => if (old self).has_room_for(group) { succeeds } else { fails :conflict }
  }

  claim if fails { identical(self, old self) }
  claim if succeeds {
    result == (old self).next_number() and @has_added(old self, name, group)
  }

  claim if succeeds {
    every ordering: List<T> {
      @allows(ordering) == ((old self).allows(ordering) and is_contiguous(group, ordering))
    }
  }

  members = @members_of(group)
  proof contiguous_by_position(@items, group, members)
  spec offered = members
  number = @admit(name, members) else fail :conflict
  proof entry_is_listed(self, old self, name, group, offered)
  proof allows_an_ordering(self)
  number
}

// Returns the new group's number, or none if it doesn't fit.
//
// An importer's release proves again, for its own type of item, the claims of whatever changes a
// field. So keep these ones few, and about the items' positions alone.
fn PqTree.admit(edit self, name: Str?, take members: BitSet) -> Int? {
  proved require is_below(members, @items.size)
  claim identical(@items, old @items) and (@root is none) == (old @root is none)
  claim match result {
    some(number) =>
      number == (old @roster).next_number() and @roster.has_added(old @roster, name, old members)
    none => identical(self, old self)
  }

  claim every layout: Layout {
    (result is not none and @allows_layout(layout))
      == if old @root is some(root) {
        fits(root, layout) and replay.keeps(layout, old members, @items.size)
      } else {
        true
      }
  }

  if @root is some(root) {
    narrowed = try replay.narrow(root, members, @items.size)
    @root = narrowed
  }

  @roster.add(name, members)
}

// Returns the positions that the group's items have in the user's list.
fn PqTree.members_of(self, group: [T]) -> BitSet fails Refusal {
  claim match @first_unknown(group) {
    some(first) => fails :unknown_item(position) and position == first
    none => succeeds
  }

  claim if succeeds {
    are_positions_of(result, group, @items) and is_below(result, @items.size)
  }

  var members = BitSet.new()
  for at, item in group {
    invariant are_positions_of(members, group[..at], @items) and is_below(members, @items.size)

    position = @items.position(item) else fail :unknown_item(at)
    members.add(position)
  }

  members
}

// A group that was accepted and hasn't been removed. It has each member once, in the order of the
// user's list.
pub data StandingGroup<T: Owned> { number: Int, name: Text?, members: List<T> }

// Lists the standing groups by rising number.
pub fn PqTree.groups(self) -> List<StandingGroup<T>> {
  claim result == @standing() and rise_in_number(result)
  claim every group in result { 1 <= group.number < @next_number() }
  claim every group in result {
    every item in group.members { @item_list().has(item) }
  }

  claim every j in 0..result.size {
    every i in 0..j { result[i].name is none or result[i].name != result[j].name }
  }

  claim terminates
  claim never panics

  @list(@roster.entries)
}

fn PqTree.list(self, entries: [Entry]) -> List<StandingGroup<T>> {
  proved require have_members_below(entries, @items.size)
  claim result == listing_of(entries, @items)

  entries.map(entry => @group_of(entry))
}

fn PqTree.group_of(self, entry: Entry) -> StandingGroup<T> {
  proved require is_below(entry.members, @items.size)
  claim result == listed(entry, @items)

  positions = entry.members.list()
  members: List<T> = positions.map(position => @item_at(position))
  proof sorted_members(positions, entry.members, @items.size)
  StandingGroup { number: entry.number, name: entry.name, members }
}

// No standing group has this number or name.
pub data NoSuchGroup {}

NoSuchGroup is Shown {
  fn text(self) -> Text { "there's no such group" }
}

// Removes the standing group that has this number, and frees its name. The others keep their
// numbers. It takes about as long as adding them all again.
pub fn PqTree.remove_group(edit self, number: Int) fails NoSuchGroup {
  claim match (old self).standing().find_where(group => group.number == number) {
    some(found) => succeeds and @has_removed(old self, found)
    none => fails and identical(self, old self)
  }

  claim terminates
  claim never panics except ["deep recursion"]

  at = @roster.entries.find_where(entry => entry.number == number) else fail NoSuchGroup {}
  @remove_at(at)
}

// Like `remove_group`, for the standing group that has this name.
pub fn PqTree.remove_named_group(edit self, name: Str) fails NoSuchGroup {
  claim match (old self).standing().find_where(group => group.name == name) {
    some(found) => succeeds and @has_removed(old self, found)
    none => fails and identical(self, old self)
  }

  claim terminates
  claim never panics except ["deep recursion"]

  at = @roster.entries.find_where(entry => entry.name == name) else fail NoSuchGroup {}
  @remove_at(at)
}

// A tree doesn't record which group caused which branch, so it's built again from those that stay.
fn PqTree.remove_at(edit self, at: Size) {
  require at < @roster.entries.size
  claim @has_removed(old self, at)

  proof if @root is some(root) { replay.fits_a_layout(root, @items.size) }
  @roster.remove_at(at)
  @root = replay.tree_of_all(@roster.entries, @items.size)
}

// The tree doesn't have this item.
pub data NoSuchItem {}

NoSuchItem is Shown {
  fn text(self) -> Text { "there's no such item" }
}

// Strikes an item out of the list and out of each standing group. Every group keeps its number and
// its name, even if it's left empty. It takes about as long as adding them all again.
//
// Each ordering is still allowed, without the item. There may be new ones too, since items that
// were only tied together through this one come apart.
pub fn PqTree.drop_item(edit self, item: T) fails NoSuchItem {
  claim succeeds == (old self).item_list().has(item)
  claim if succeeds { @has_dropped(old self, item) }
  claim if succeeds {
    every ordering: List<T> {
      if (old self).allows(ordering) { @allows(struck(ordering, item)) }
    }
  }

  claim if fails { identical(self, old self) }
  claim terminates
  claim never panics except ["deep recursion"]

  dropped = @items.position(item) else fail NoSuchItem {}
  @drop_at(dropped, item)
  proof item_is_struck(self, old self, item, dropped)
  proof orderings_survive(self, old self, item)
}

// Like `admit`, this has few claims because an importer's release proves them again.
fn PqTree.drop_at(edit self, dropped: Size, item: T) {
  proved require @items.position(item) == some(dropped)
  claim @item_list() == (old self).item_list().without(dropped)
  claim are_struck(@roster.entries, old @roster.entries, dropped)
    and @next_number() == (old self).next_number()

  proof if @root is some(root) { replay.fits_a_layout(root, @items.size) }
  @items.retain(other => other != item)
  proof one_key_is_gone(@items, old @items, item, dropped)
  @roster.drop_item(dropped)
  proof struck_members_are_below(@roster.entries, old @roster.entries, dropped, old @items.size)
  proof replay.struck_groups_fit(@roster.entries, old @roster.entries, dropped, old @items.size)
  @root = replay.tree_of_all(@roster.entries, @items.size)
}

// Says why a group doesn't fit. Returns some standing groups, by rising number, that no ordering
// keeps together along with this one, though one would if any of them were left out. Of several
// such clashes, it's the one whose highest number is lowest, then its next highest, and so on. The
// list is empty if the group fits, and the only failure is `:unknown_item`.
pub fn PqTree.clash_with(self, group: [T]) -> List<StandingGroup<T>> fails Refusal {
  claim match @first_unknown(group) {
    some(first) => fails :unknown_item(position) and position == first
    none => succeeds
  }

  claim if succeeds { @lists(result) and result.is_empty() == @has_room_for(group) }

  // The clash is real, and needs each of its groups.
  claim if succeeds {
    result.is_empty() or not fits_with(group, result, @item_list())
  }

  claim if succeeds {
    every blamed in result {
      fits_with(group, result.filter(other => other.number != blamed.number), @item_list())
    }
  }

  // None of them could be traded for groups with lower numbers.
  claim if succeeds {
    every blamed in result {
      fits_with(
        group,
        below(@standing(), blamed.number) + above(result, blamed.number),
        @item_list(),
      )
    }
  }

  claim terminates
  claim never panics except ["deep recursion"]

  base = @base_if_refused(group) else return []
  entries = obstacles.clash(base, @roster.entries, @items.size)
  proof clash_by_position(self, group, base, entries)
  @list(entries)
}

// Returns the standing groups to remove so that this one is accepted, by rising number. Older
// groups take priority: each is kept if it fits with this group and with those kept before it. The
// list is empty if the group fits already, and the only failure is `:unknown_item`.
pub fn PqTree.to_give_up_for(self, group: [T]) -> List<StandingGroup<T>> fails Refusal {
  claim match @first_unknown(group) {
    some(first) => fails :unknown_item(position) and position == first
    none => succeeds
  }

  claim if succeeds { @lists(result) and result.is_empty() == @has_room_for(group) }

  // The groups that are kept all fit, and none of the rest fits with those kept before it.
  claim if succeeds {
    fits_with(group, apart_from(@standing(), result), @item_list())
  }

  claim if succeeds {
    every lost in result {
      not fits_with(
        group,
        below(apart_from(@standing(), result), lost.number) + [lost],
        @item_list(),
      )
    }
  }

  claim terminates
  claim never panics except ["deep recursion"]

  proof allows_what_stands(self)
  base = @base_if_refused(group) else return []
  entries = obstacles.misfits(base, @roster.entries, @items.size)
  proof misfits_by_position(self, group, base, entries)
  @list(entries)
}

// Returns the tree that keeps just this group together, or none if the group would be accepted.
fn PqTree.base_if_refused(self, group: [T]) -> Node? fails Refusal {
  claim match @first_unknown(group) {
    some(first) => fails :unknown_item(position) and position == first
    none => succeeds
  }

  claim if succeeds { (result is none) == @has_room_for(group) }
  claim if succeeds and result is some(base) {
    is_base_for(base, group, @items)
      and replay.spans(base, @items.size)
      and not obstacles.can_keep(base, @roster.entries, @items.size)
  }

  members = @members_of(group)
  proof room_by_position(self, group, members)
  if replay.narrow(try @root, members, @items.size) is not none { return none }
  replay.tree_of_one(members, @items.size)
}

// Returns an ordering that the tree allows. It's the one that comes first in dictionary order,
// going by the user's list, so it's that very list whenever the tree allows it.
pub fn PqTree.ordering(self) -> List<T> {
  claim @allows(result) and @index_of(result) == 0
  claim every other: List<T> {
    if @allows(other) { is_no_later(result, other, @item_list()) }
  }

  claim if @allows(@item_list()) { result == @item_list() }
  claim terminates
  claim never panics except ["deep recursion"]

  first = @ordering_at(0) else panic("a tree always allows an ordering")
  proof stored_ordering_comes_first(self, first)
  first
}

// Returns the ordering at this position in `orderings()`, without going through the earlier ones.
// Returns none if the index is negative or isn't less than the count.
pub fn PqTree.ordering_at(self, index: Int) -> List<T>? {
  claim terminates
  claim never panics except ["deep recursion"]
  claim (result is not none) == (0 <= index < @exact_count())
  claim if result is some(found) {
    @allows(found) and @index_of(found) == index and every other: List<T> {
      if @allows(other) and @index_of(other) == index { other == found }
    }
  }

  claim if index == 0 { result is some(found) and found == @stored_ordering() }

  if index < 0 { return none }
  var positions = List<Size>()
  rest = if @root is some(root) { rank.spell(root, index, edit positions) } else { index }
  if rest > 0 { return none }
  ordering: List<T> = positions.map(position => @item_at(position))
  proof spelled_ordering(self, positions, ordering, index)
  ordering
}

// The claims rule out this panic. It's written out because an importer's release has to prove each
// guard in generic code again, and refuses the whole program if it can't.
fn PqTree.item_at(self, position: Size) -> read T {
  if position >= @items.size { panic("a leaf has an item's position") }
  @items.key_at(position)
}

// Lists each ordering that the tree allows once, starting with `ordering()`. They're made one at a
// time, so you can take a few even if there are too many to count.
pub fn PqTree.orderings(self) -> Orderings<T> {
  claim identical(result.tree, self) and result.index == 0

  Orderings { tree: self, index: 0 }
}

pub type Orderings<T: Key + Copy + Owned> { tree: read PqTree<T>, index: Int }

pub Orderings<T> is Iterator {
  fn next(edit self) -> List<T>? {
    claim result == (old @tree).ordering_at(old @index)
    claim identical(@tree, old @tree) and @index == old @index + Int(result is not none)

    ordering = try @tree.ordering_at(@index)
    @index += 1
    ordering
  }
}

// There are more orderings than an Int can hold.
pub data TooLarge {}

TooLarge is Shown {
  fn text(self) -> Text { "there are more than {Int.max_value()} orderings" }
}

// Returns exactly how many orderings the tree allows. An ordering and its reverse count as two.
pub fn PqTree.count(self) -> Int fails TooLarge {
  claim fails == (@exact_count() > Int.max_value())
  claim if succeeds { result == @exact_count() }
  claim terminates
  claim never panics except ["deep recursion"]

  root = @root else return 1
  rank.count(root) else fail TooLarge {}
}

// What a tree looks like, for drawing it or walking it yourself. `any_order` has at least two
// children, and `reversible` has at least three, which may only go forward or backward.
pub type Shape<T: Owned> = item(T) | any_order(List<Shape<T>>) | reversible(List<Shape<T>>)

// Returns none if there are no items.
pub fn PqTree.shape(self) -> Shape<T>? {
  claim (result is none) == (@item_list().size == 0)
  claim if result is some(shape) {
    shape.has_enough_children()
      and shape.leaves() == @stored_ordering()
      and every ordering: List<T> { shape.allows(ordering) == @allows(ordering) }
  }

  claim terminates
  claim never panics except ["deep recursion"]

  whole = @shape_of(try @root)
  proof shape_allows_the_same(self, whole)
  whole
}

fn PqTree.shape_of(self, subtree: Node) -> Shape<T> {
  proved require has_items_below(subtree, @items.size)
  claim depicts(result, subtree, @item_list())

  match subtree {
    :item(position) => :item(@item_at(position))
    :branch(branch) => {
      var children = List<Shape<T>>()
      children.reserve(branch.children.size)
      for at, child in branch.children {
        invariant children.size == at
          and every done in 0..at { depicts(children[done], branch.children[done], @item_list()) }

        children.push(@shape_of(child))
      }

      match branch.kind {
        :any_order => :any_order(children)
        :reversible => :reversible(children)
      }
    }
  }
}

// Writes the tree on one line, as in "(a [b c d])". What's in parentheses may go in any order, and
// what's in brackets may only be reversed. An item that isn't one plain word is in double quotes.
pub fn PqTree.outline<T: Key + Copy + Owned + Shown>(self) -> Text {
  if @shape() is some(shape) { outline_of(shape) } else { "" }
}
