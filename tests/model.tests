// Compares the package with a plain model, which keeps a list of all the orderings that are left.

import pqtree { NameInUse, NoSuchGroup, NoSuchItem, PqTree, Shape, StandingGroup }
import random
import ./helpers { items_below }

type Ordering = List<Int>

// The model's orderings are in dictionary order.
type Pair { tree: PqTree<Int>, model: List<Ordering> }

fn Pair.new(item_count: Size) -> Pair {
  items = items_below(item_count)
  Pair { tree: PqTree<Int>.new(items), model: permutations(items) }
}

fn permutations<T: Copy + Owned>(items: [T]) -> List<List<T>> {
  if items.is_empty() { return [[]] }
  var all = List<List<T>>()
  for at, first in items {
    for rest in permutations(items[..at] + items[at + 1..]) { all.push([first] + rest) }
  }

  all
}

fn is_contiguous(ordering: [Int], group: [Int]) -> Bool {
  first = ordering.find_where(item => group.has(item)) else return true
  last = ordering.find_last_where(item => group.has(item)) else return true
  ordering[first..last].all(item => group.has(item))
}

// Adds the group to both, and expects them to agree on whether it fits.
fn Pair.add_group(edit self, group: [Int]) {
  left = @model.filter(ordering => is_contiguous(ordering, group))
  if left.is_empty() {
    before = @tree.shape()
    expect @tree.add_group(group) fails :conflict
    expect @tree.shape() == before
  } else {
    @tree.add_group(group)
    @model = left
  }
}

// Reads a shape as a user would.
fn orderings_of(shape: Shape<Int>) -> List<Ordering> {
  match shape {
    :item(item) => [[item]]
    :any_order(children) => {
      expect children.size >= 2
      permutations(children).flat_map(row => orderings_of_row(row))
    }
    :reversible(children) => {
      expect children.size >= 3
      orderings_of_row(children) + orderings_of_row(children.reversed())
    }
  }
}

fn orderings_of_row(row: [Shape<Int>]) -> List<Ordering> {
  first = row.first() else return [[]]
  ends = orderings_of_row(row[1..])
  orderings_of(first).flat_map(start => ends.map(end => start + end))
}

fn Pair.expect_agreement(self) {
  expect @tree.ordering() == @model[0]
  expect @tree.count() == @model.size
  expect @tree.orderings().list().sorted() == @model.sorted()
  if @tree.shape() is some(shape) { expect orderings_of(shape).sorted() == @model.sorted() }
}

fn group_of_bits(bits: Int, item_count: Size) -> List<Int> {
  items_below(item_count).filter(item => (bits >> item) & 1 == 1)
}

test "every group on every tree of up to six items agrees with the model" {
  // These are the known numbers of PQ-trees whose leaves have labels.
  (item_count, tree_count) = each((0, 1), (1, 1), (2, 1), (3, 7), (4, 68), (5, 941), (6, 16_657))
  start = Pair.new(item_count)
  start.expect_agreement()
  var models_by_outline = Map.of_pairs([(start.tree.outline(), start.model)])
  var waiting: List<Pair> = [start]
  while waiting.pop() is some(pair) {
    for bits in 0..1 << item_count {
      var next = copy pair
      next.add_group(group_of_bits(bits, item_count))
      outline = next.tree.outline()
      if models_by_outline.get(outline) is some(model) {
        expect next.model == model
      } else {
        next.expect_agreement()
        models_by_outline[outline] = next.model
        waiting.push(next)
      }
    }
  }

  expect models_by_outline.size == tree_count
}

type Item = Int where 0 <= it < 7

test "generated groups of seven items agree with the model" (groups: List<List<Item>>) {
  var pair = Pair.new(7)
  for group in groups { pair.add_group(group.map(item => Int(item))) }
  pair.expect_agreement()
}

test "the whole list is the same if the accepted groups come backward" (groups: List<List<Item>>) {
  items = items_below(7)
  var forward = PqTree<Int>.new(items), accepted = List<List<Int>>()
  for group in groups {
    members = group.map(item => Int(item))
    forward.add_group(members) catch :conflict { continue }
    accepted.push(members)
  }

  var backward = PqTree<Int>.new(items)
  for members in reverse accepted { backward.add_group(members.reversed()) }
  expect backward.orderings().list() == forward.orderings().list()
}

// A second model keeps just the standing groups, and answers by trying every ordering.

type Standing = StandingGroup<Int>

type Ledger {
  items: List<Int>,
  all_orderings: List<Ordering>,  // These include the ones that split a group.
  standing: List<Standing> = [],
  last_number: Int = 0,
}

fn Ledger.new(items: [Int]) -> Ledger { Ledger { items, all_orderings: permutations(items) } }

fn Ledger.orderings(self, groups: [Standing]) -> List<Ordering> {
  @all_orderings.filter(ordering => groups.all(group => is_contiguous(ordering, group.members)))
}

fn Ledger.fits(self, proposed: [Int], groups: [Standing]) -> Bool {
  @all_orderings.any(ordering => {
    is_contiguous(ordering, proposed)
      and groups.all(group => is_contiguous(ordering, group.members))
  })
}

// Counting in binary tries the sets by their highest number, then their next highest, and so on.
fn Ledger.clash_with(self, proposed: [Int]) -> List<Standing> {
  for bits in 0..1 << @standing.size {
    chosen = group_of_bits(bits, @standing.size).map(at => @standing[at])
    if @fits(proposed, chosen) { continue }
    if chosen.all(out => @fits(proposed, chosen.filter(group => group != out))) { return chosen }
  }

  []
}

fn Ledger.to_give_up_for(self, proposed: [Int]) -> List<Standing> {
  var kept = List<Standing>()
  for group in @standing {
    if @fits(proposed, kept + [group]) { kept.push(group) }
  }

  @standing.filter(group => not kept.has(group))
}

// Offers the group to both, and expects them to agree.
fn Ledger.add(edit self, edit tree: PqTree<Int>, name: Text?, group: [Int]) {
  if name is some(text) and @standing.any(other => other.name == name) {
    expect tree.add_named_group(text, group) fails NameInUse {}
  } else if not @fits(group, @standing) {
    match name {
      some(text) => { expect tree.add_named_group(text, group) fails :conflict }
      none => { expect tree.add_group(group) fails :conflict }
    }
  } else {
    @last_number += 1
    members = @items.filter(item => group.has(item))
    @standing.push(Standing { number: @last_number, name, members })
    match name {
      some(text) => { expect tree.add_named_group(text, group) == @last_number }
      none => tree.add_group(group)
    }
  }
}

fn Ledger.remove(edit self, edit tree: PqTree<Int>, number: Int) {
  if @standing.any(group => group.number == number) {
    tree.remove_group(number)
  } else {
    expect tree.remove_group(number) fails NoSuchGroup {}
  }

  @standing.retain(group => group.number != number)
}

fn Ledger.remove_named(edit self, edit tree: PqTree<Int>, name: Str) {
  if @standing.any(group => group.name == name) {
    tree.remove_named_group(name)
  } else {
    expect tree.remove_named_group(name) fails NoSuchGroup {}
  }

  @standing.retain(group => group.name != name)
}

test "random adds, removals and questions agree with the model" (seed: Int) {
  var rng = random.new(seed)
  var items = items_below(each(1, 3, 4, 5, 6))
  rng.shuffle(edit items)
  var tree = PqTree<Int>.new(items), ledger = Ledger.new(items)
  for _ in 0..25 {
    // Pairs make the longest clashes.
    size = if rng.chance(0.6) { 2 } else { rng.below(6) }
    group = List.filled_by(size, _ => rng.below(items.size))
    expect tree.clash_with(group) == ledger.clash_with(group)
    expect tree.to_give_up_for(group) == ledger.to_give_up_for(group)

    // The model tries every set of the standing groups, so there are at most eight.
    name = "{rng.below(6)}"
    if ledger.standing.size < 8 and rng.chance(0.8) {
      ledger.add(edit tree, if rng.chance(0.5) { name } else { none }, group)
    } else if rng.chance(0.5) {
      ledger.remove(edit tree, rng.below(ledger.last_number + 2))
    } else {
      ledger.remove_named(edit tree, name)
    }

    expect tree.groups() == ledger.standing
    expect tree.count() == ledger.orderings(ledger.standing).size
  }

  Pair { tree, model: ledger.orderings(ledger.standing) }.expect_agreement()
}

fn Ledger.drop(edit self, edit tree: PqTree<Int>, item: Int) {
  if @items.has(item) {
    tree.drop_item(item)
  } else {
    expect tree.drop_item(item) fails NoSuchItem {}
  }

  struck = @orderings(@standing).map(ordering => ordering.filter(other => other != item))
  was_in_a_group = @standing.any(group => group.members.has(item))
  @items.retain(other => other != item)
  @all_orderings = permutations(@items)
  for edit group in @standing { group.members.retain(member => member != item) }

  // No ordering is lost, and an item that was in no group frees nothing.
  allowed = Set.of(tree.orderings().list())
  expect allowed.has_all(Set.of(struck))
  if not was_in_a_group { expect allowed == Set.of(struck) }
}

test "random drops, among adds, removals and questions, agree with the model" (seed: Int) {
  var rng = random.new(seed)
  var items = items_below(6)
  rng.shuffle(edit items)
  var tree = PqTree<Int>.new(items), ledger = Ledger.new(items)
  while not items.is_empty() {
    for _ in 0..rng.below(4) {
      group = rng.sample(items, min(2 + rng.below(2), items.size))
      expect tree.clash_with(group) == ledger.clash_with(group)
      expect tree.to_give_up_for(group) == ledger.to_give_up_for(group)
      if ledger.standing.size < 8 and rng.chance(0.9) {
        ledger.add(edit tree, if rng.chance(0.5) { "{rng.below(6)}" } else { none }, group)
      } else {
        ledger.remove(edit tree, rng.below(ledger.last_number + 2))
      }
    }

    // This may have been dropped already, or never have been an item.
    dropped = rng.below(7)
    ledger.drop(edit tree, dropped)
    items.retain(item => item != dropped)
    expect tree.groups() == ledger.standing
    Pair { tree, model: ledger.orderings(ledger.standing) }.expect_agreement()
  }
}
