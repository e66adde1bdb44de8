// Rules about several calls, in a user's terms, which don't depend on how a tree works inside.
// This file has no "pub module" line, so the package's users can't import it.
//
// Each function is here for its claims. The generic ones are proved for the types of item that
// proofs/item_types.stet calls them with.

import ./pqtree { PqTree, Shape, StandingGroup, above, apart_from, below, fits_with, is_contiguous }

part proofs/proved, proofs/item_types

pub type Group = List<Text>

// Rules for any tree, after any adds, removals and drops

// After any adds, removals and drops, a new tree of the items that are left accepts all the
// standing groups, and then has the same shape, count and list.
pub fn rebuild(tree: PqTree<Text>, items: [Text]) -> PqTree<Text> {
  proved require items == tree.item_list()
  claim succeeds and result.shape() == tree.shape() and result.exact_count() == tree.exact_count()
  claim succeeds and every index: Int { result.ordering_at(index) == tree.ordering_at(index) }

  groups = tree.groups()
  proof {
    pqtree.allows_what_stands(tree)
    pqtree.allows_an_ordering(tree)
  }

  var fresh = PqTree<Text>.new(items)
  for at, group in groups {
    invariant every ordering: List<Text> {
      fresh.allows(ordering) == pqtree.satisfies(ordering, items, groups[..at])
    }

    fresh.add_group(group.members)
  }

  proof pqtree.orderings_determine_tree(fresh, tree)
  fresh
}

// If I remove what I'm told to give up, my group is accepted, and none of the removed ones could
// then be added back.
fn make_room<T: Key + Copy + Owned>(edit tree: PqTree<T>, group: [T]) -> List<StandingGroup<T>> {
  claim succeeds == every item in group { (old tree).item_list().has(item) }
  claim if succeeds {
    every lost in result { not tree.has_room_for(lost.members) }
  }

  spec items = tree.item_list()
  spec standing = tree.standing()
  given_up = tree.to_give_up_for(group)
  for at, lost in given_up {
    invariant tree.item_list() == items and tree.standing() == apart_from(standing, given_up[..at])

    proof one_more_is_gone(standing, given_up, at)
    tree.remove_group(lost.number)
  }

  proof pqtree.allows_what_stands(tree)
  prove every lost in given_up { not fits_with(group, tree.standing() + [lost], items) } by {
    pqtree.fewer_groups_fit(
      group,
      below(tree.standing(), lost.number) + [lost],
      tree.standing() + [lost],
      items,
    )
  }

  // The groups that are left fit with mine, so it can't conflict.
  prove tree.has_room_for(group)
  tree.add_group(group)
  given_up
}

// A dropped item is in no ordering and no group, every other item is still there, and each group
// has the number and the name that it had.
fn drop_one<T: Key + Copy + Owned>(edit tree: PqTree<T>, item: T) {
  claim if succeeds {
    every ordering: List<T> {
      if tree.allows(ordering) {
        not ordering.has(item)
          and every other in (old tree).item_list() { other == item or ordering.has(other) }
      }
    }
  }

  claim tree.standing().size == (old tree).standing().size
  claim every at, before in (old tree).standing() {
    tree.standing()[at].number == before.number and tree.standing()[at].name == before.name
  }

  claim if succeeds {
    every at, before in (old tree).standing() {
      not tree.standing()[at].members.has(item) and every member in before.members {
        member == item or tree.standing()[at].members.has(member)
      }
    }
  }

  tree.drop_item(item)
}

// Take any other standing groups that don't fit with the proposed one. The highest number on which
// they differ from the clash is theirs, so no clash has lower numbers than the one that's given.
pub proof fn no_clash_is_lower(
  tree: PqTree<Text>,
  group: Group,
  clash: List<StandingGroup<Text>>,
  rival: List<StandingGroup<Text>>,
  blamed: StandingGroup<Text>,
) {
  require tree.clash_with(group) returns found and found == clash, clash.has(blamed)
  require tree.lists(rival), not fits_with(group, rival, tree.item_list())
  require above(rival, blamed.number) == above(clash, blamed.number)
  claim rival.has(blamed)

  if not rival.has(blamed) {
    spared = below(tree.standing(), blamed.number) + above(clash, blamed.number)
    prove every one in rival { spared.has(one) } by {
      prove if one.number < blamed.number { below(tree.standing(), blamed.number).has(one) }

      // Above the blamed group, the rival is the same as the clash.
      prove if one.number > blamed.number { above(rival, blamed.number).has(one) }
    }

    pqtree.fewer_groups_fit(group, rival, spared, tree.item_list())
  }
}

// Adding a group and removing it again, by its number or its name, leaves the listing as it was.
fn try_out<T: Key + Copy + Owned>(edit tree: PqTree<T>, name: Str, group: [T]) -> Bool {
  claim if succeeds { result }
  claim never fails pqtree.NoSuchGroup

  before = tree.groups()
  number = tree.add_named_group(name, group)
  tree.remove_group(number)
  tree.add_named_group(name, group)
  tree.remove_named_group(name)
  tree.groups() == before
}

// A group of no items, or of one that may be repeated, is accepted whatever came before it.
pub fn add_tiny_group(edit tree: PqTree<Text>, group: Group) {
  proved require is_known(group, tree.item_list()) and every item in group { item == group[0] }
  claim succeeds
    and every ordering: List<Text> { tree.allows(ordering) == (old tree).allows(ordering) }

  proof pqtree.allows_an_ordering(tree)
  prove every ordering: List<Text> {
    if tree.allows(ordering) { is_contiguous(group, ordering) }
  } by {
    prove ordering.all_distinct(item => item)
  }

  tree.add_group(group)
}

pub proof fn no_ordering_is_listed_twice(tree: PqTree<Text>, a: Int, b: Int) {
  claim if a != b and tree.ordering_at(a) is not none { tree.ordering_at(a) != tree.ordering_at(b) }
}

// Rules for a new tree that's offered some groups in turn

// A caller's own record of the groups that it offered. `standing()` is the tree's account, and has
// only the accepted groups, with their members sorted and none repeated. This has each group as it
// was written, and those that conflicted too. So the rules below can say what has to be refused,
// and that neither a refusal nor the way that a group was written leaves any trace.
pub data Offers { tree: PqTree<Text>, accepted: List<Group> = [], conflicting: List<Group> = [] }

// Whatever groups are offered, the tree allows just the orderings that keep the accepted ones
// together, and none of those would have kept a conflicting one together.
pub fn offer_all(items: [Text], groups: [Group]) -> Offers {
  claim if succeeds { result.is_exact(items) and result.is_fair() }

  // No group is skipped or made up, and each is accepted if it can be.
  claim if succeeds {
    result.accepted == accepted_of(items, groups)
      and result.conflicting == conflicting_of(items, groups)
  }

  claim fails == not items.all_distinct(item => item)
  claim if succeeds { result.tree.item_list() == items }

  var offers = Offers { tree: PqTree<Text>.new(items) }
  for at, group in groups {
    invariant offers.tree.item_list() == items
    invariant offers.is_exact(items)

    // Each group so far was accepted if it could be.
    invariant offers.accepted == accepted_of(items, groups[..at])

    offers.tree.add_group(group) catch refusal {
      if refusal is :conflict { offers.conflicting.push(group) }
      continue
    }

    proof pqtree.allows_an_ordering(offers.tree)
    offers.accepted.push(group)
  }

  offers
}

// If one ordering keeps all the groups together, they're all accepted, however they're offered.
pub proof fn groups_that_fit_are_accepted(items: [Text], groups: [Group], ordering: List<Text>) {
  require is_solution(ordering, items, groups), every group in groups { is_known(group, items) }
  decreases groups.size
  claim accepted_of(items, groups) == groups and conflicting_of(items, groups).size == 0

  if groups.size > 0 {
    groups_that_fit_are_accepted(items, groups[..groups.size - 1], ordering)
  }
}

// No ordering that's handed out splits an accepted group, or loses or repeats an item.
pub proof fn orderings_are_solutions(offers: Offers, items: [Text], index: Int) {
  require offers.is_exact(items)
  claim is_solution(offers.tree.ordering(), items, offers.accepted)
  claim if offers.tree.ordering_at(index) is some(ordering) {
    is_solution(ordering, items, offers.accepted)
  }
}

// Every solution is listed, at an index below the count.
pub proof fn no_solution_is_lost(offers: Offers, items: [Text], ordering: List<Text>) {
  require offers.is_exact(items), is_solution(ordering, items, offers.accepted)

  spec index = offers.tree.index_of(ordering)
  claim if offers.tree.count() returns count {
    0 <= index < count and offers.tree.ordering_at(index) == some(ordering)
  }

  // If there are too many to count, the list is still complete as far as an Int can index it.
  claim if index <= Int.max_value() { offers.tree.ordering_at(index) == some(ordering) }
}

// The list and the shape depend only on the items and on which groups were accepted. It doesn't
// matter in what order they came, how often, how their members were listed, or what was refused.
pub proof fn same_groups_give_the_same_list(a: Offers, b: Offers, items: [Text], index: Int) {
  require a.tree.item_list() == items, a.is_exact(items)
  require b.tree.item_list() == items, b.is_exact(items)
  require are_among(a.accepted, b.accepted), are_among(b.accepted, a.accepted)
  claim a.tree.ordering_at(index) == b.tree.ordering_at(index)
  claim a.tree.shape() == b.tree.shape()

  prove every ordering: List<Text> {
    is_solution(ordering, items, a.accepted) == is_solution(ordering, items, b.accepted)
  }

  pqtree.orderings_determine_tree(a.tree, b.tree)
}

// The claims above are written in terms of these definitions.

spec fn is_solution(ordering: [Text], items: [Text], groups: [Group]) -> Bool {
  is_permutation(ordering, items) and every group in groups { is_contiguous(group, ordering) }
}

// The tree allows just the orderings that keep the accepted groups together.
spec fn Offers.is_exact(self, items: [Text]) -> Bool {
  every ordering: List<Text> {
    @tree.allows(ordering) == is_solution(ordering, items, @accepted)
  }
}

// The tree has no room for any group that conflicted.
spec fn Offers.is_fair(self) -> Bool {
  every group in @conflicting {
    every ordering: List<Text> {
      not (@tree.allows(ordering) and is_contiguous(group, ordering))
    }
  }
}

spec fn is_known(group: Group, items: [Text]) -> Bool {
  every item in group { items.has(item) }
}

// Some ordering keeps this group together along with the earlier ones.
spec fn can_join(group: Group, items: [Text], earlier: [Group]) -> Bool {
  any ordering: List<Text> {
    is_solution(ordering, items, earlier) and is_contiguous(group, ordering)
  }
}

// The groups that have to be accepted if these are offered in turn.
spec fn accepted_of(items: [Text], groups: [Group]) -> [Group] {
  group = groups.last() else return []
  earlier = accepted_of(items, groups[..groups.size - 1])
  if is_known(group, items) and can_join(group, items, earlier) {
    earlier + [group]
  } else {
    earlier
  }
}

// The groups that have to be refused for a conflict.
spec fn conflicting_of(items: [Text], groups: [Group]) -> [Group] {
  group = groups.last() else return []
  before = groups[..groups.size - 1]
  earlier = conflicting_of(items, before)
  conflicts = is_known(group, items) and not can_join(group, items, accepted_of(items, before))
  if conflicts { earlier + [group] } else { earlier }
}

spec fn has_same_members(a: Group, b: Group) -> Bool {
  (every item in a { b.has(item) }) and every item in b { a.has(item) }
}

spec fn are_among(groups: [Group], others: [Group]) -> Bool {
  every group in groups {
    any other in others { has_same_members(group, other) }
  }
}
