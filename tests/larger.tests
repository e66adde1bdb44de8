// Tries trees that have too many orderings for the model to list.

import pqtree { PqTree, Shape, StandingGroup }
import random { Rng }

// The groups are all runs of one hidden ordering, so they fit together. The items aren't sorted, so
// an item's value says nothing about its position.
data Puzzle { items: List<Int>, groups: List<List<Int>> }

fn shuffled<T: Copy + Owned>(values: [T], edit rng: Rng) -> List<T> {
  var mixed = copy values
  rng.shuffle(edit mixed)
  mixed
}

fn Puzzle.new(edit rng: Rng) -> Puzzle {
  items = shuffled(List.filled_by(8 + rng.below(33), item => item), edit rng)
  hidden = shuffled(items, edit rng)
  var groups = List<List<Int>>()
  for _ in 0..rng.below(items.size) {
    // Mostly short groups, with a few long ones, make a tree of several levels.
    size = 2 + rng.below(if rng.chance(0.7) { 3 } else { items.size - 1 })
    start = rng.below(items.size - size + 1)
    groups.push(shuffled(hidden[start..start + size], edit rng))
  }

  Puzzle { items, groups }
}

fn Puzzle.tree(self) -> PqTree<Int> {
  var tree = PqTree<Int>.new(@items)
  for group in @groups { tree.add_group(group) }
  tree
}

// Finds the first ordering from refusals alone. A marker is pinned to one end of the items, and
// each place after it gets the earliest item that isn't refused there.
fn Puzzle.first_by_trial(self) -> List<Int> {
  marker = -1
  var tree = Puzzle { items: @items + [marker], groups: @groups + [@items] }.tree()
  var placed: List<Int> = [marker]
  for _ in @items {
    for item in @items.filter(item => not placed.has(item)) {
      tree.add_group(placed + [item]) catch :conflict { continue }
      placed.push(item)
      break
    }
  }

  placed[1..]
}

test "a larger tree's ordering is the first in dictionary order" (seed: Int) {
  var rng = random.new(seed)
  puzzle = Puzzle.new(edit rng)
  expect puzzle.tree().ordering() == puzzle.first_by_trial()
}

test "a larger tree keeps the user's own order if that's allowed" (seed: Int) {
  var rng = random.new(seed)
  puzzle = Puzzle.new(edit rng)
  tree = puzzle.tree()
  end = tree.count() catch _ { Int.max_value() }
  own = tree.ordering_at(rng.below(end)) else panic("the index is below the count")
  expect Puzzle { ..puzzle, items: own }.tree().ordering() == own
}

// Reads a shape as a user would, making each of its choices at random.
fn draw_from(shape: Shape<Int>, edit rng: Rng) -> List<Int> {
  row = match shape {
    :item(item) => return [item]
    :any_order(children) => shuffled(children, edit rng)
    :reversible(children) => if rng.chance(0.5) { children.reversed() } else { children }
  }

  var ordering = List<Int>()
  for child in row { ordering += draw_from(child, edit rng) }
  ordering
}

// Returns none if the count doesn't fit in an Int.
fn count_from(shape: Shape<Int>) -> Int? {
  :any_order(children) | :reversible(children) = shape else return 1
  var product = if shape is :reversible(_) { 2 } else { 1 }
  for at, child in children {
    if shape is :any_order(_) { product = try product.checked_mul(at + 1) }
    product = try product.checked_mul(try count_from(child))
  }

  product
}

test "a larger tree's shape gives only good orderings, and as many as the tree has" (seed: Int) {
  var rng = random.new(seed)
  puzzle = Puzzle.new(edit rng)
  tree = puzzle.tree()
  shape = tree.shape() else panic("a puzzle has items")
  count: Int? = some(tree.count()) catch _ { none }
  expect count_from(shape) == count

  ordering = draw_from(shape, edit rng)
  expect ordering.sorted() == puzzle.items.sorted()
  for group in puzzle.groups {
    start = ordering.find_where(item => group.has(item)) else panic("a group has items")
    expect ordering[start..start + group.size].sorted() == group.sorted()
  }
}

test "the same items and accepted groups give the same list, however they came" (seed: Int) {
  var rng = random.new(seed)
  puzzle = Puzzle.new(edit rng)
  direct = puzzle.tree()

  var roundabout = PqTree<Int>.new(puzzle.items)
  for group in shuffled(puzzle.groups + puzzle.groups, edit rng) {
    roundabout.add_group(shuffled(group + group[..1], edit rng))
    expect roundabout.add_group(rng.sample(puzzle.items, 2) + [-1]) fails :unknown_item(2)

    // A stray group is offered only if a copy of the tree shows that it conflicts.
    stray = rng.sample(puzzle.items, 3)
    var trial = copy roundabout
    trial.add_group(stray) catch :conflict { expect roundabout.add_group(stray) fails :conflict }
  }

  expect roundabout.shape() == direct.shape()
  var ours = roundabout.orderings(), theirs = direct.orderings()
  for _ in 0..50 { expect ours.next() == theirs.next() }

  end = direct.count() catch _ { Int.max_value() }
  for index in [rng.below(end), end - 1] {
    expect roundabout.ordering_at(index) == direct.ordering_at(index)
  }
}

// Compares the shapes, and the lists at their start, at random, at their end and just past it.
fn expect_alike(tree: PqTree<Int>, fresh: PqTree<Int>, edit rng: Rng) {
  expect tree.shape() == fresh.shape()
  end = fresh.count() catch _ { Int.max_value() }
  for index in [0, rng.below(end), end - 1, end] {
    expect tree.ordering_at(index) == fresh.ordering_at(index)
  }
}

test "after removals, a larger tree is like a new one of the groups that stay" (seed: Int) {
  var rng = random.new(seed)
  puzzle = Puzzle.new(edit rng)
  var tree = puzzle.tree(), staying = List<List<Int>>()
  for at in shuffled(List.filled_by(puzzle.groups.size, at => at), edit rng) {
    if rng.chance(0.4) { tree.remove_group(at + 1) } else { staying.push(puzzle.groups[at]) }
  }

  fresh = Puzzle { ..puzzle, groups: staying }.tree()
  expect_alike(tree, fresh, edit rng)
}

test "after drops, a larger tree is like a new one of the items that stay" (seed: Int) {
  var rng = random.new(seed)
  puzzle = Puzzle.new(edit rng)
  var tree = puzzle.tree()
  dropped = rng.sample(puzzle.items, 1 + rng.below(puzzle.items.size))
  for item in dropped { tree.drop_item(item) }

  fresh = Puzzle {
    items: puzzle.items.filter(item => not dropped.has(item)),
    groups: puzzle.groups.map(group => group.filter(item => not dropped.has(item))),
  }.tree()

  expect tree.groups() == fresh.groups()
  expect_alike(tree, fresh, edit rng)
}

fn Puzzle.fits(self, proposed: [Int], groups: [StandingGroup<Int>]) -> Bool {
  var tree = Puzzle { ..self, groups: groups.map(group => group.members) }.tree()
  tree.add_group(proposed) catch :conflict { return false }
  true
}

test "a larger tree's clash is what's left if the newest groups are spared first" (seed: Int) {
  var rng = random.new(seed)
  puzzle = Puzzle.new(edit rng)
  tree = puzzle.tree()
  proposed = rng.sample(puzzle.items, each(2, 3, 6))

  var blamed = tree.groups()
  if puzzle.fits(proposed, blamed) { blamed.clear() }
  for group in reverse tree.groups() {
    others = blamed.filter(other => other != group)
    if not puzzle.fits(proposed, others) { blamed = others }
  }

  expect tree.clash_with(proposed) == blamed
  for group in blamed {
    expect puzzle.fits(proposed, blamed.filter(other => other != group))
  }
}

test "giving up makes room in a larger tree, and nothing given up can come back" (seed: Int) {
  var rng = random.new(seed)
  puzzle = Puzzle.new(edit rng)
  var tree = puzzle.tree()
  proposed = rng.sample(puzzle.items, each(2, 3, 6))

  given_up = tree.to_give_up_for(proposed)
  for group in given_up { tree.remove_group(group.number) }
  tree.add_group(proposed)
  for group in given_up { expect tree.add_group(group.members) fails :conflict }
}
