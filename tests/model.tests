// Compares the package with a plain model, which keeps a list of all the orderings that are left.

import pqtree { PqTree, Shape }

type Ordering = List<Int>

// The model's orderings are in dictionary order.
type Pair { tree: PqTree<Int>, model: List<Ordering> }

fn Pair.new(item_count: Size) -> Pair {
  items = List.filled_by(item_count, item => item)
  Pair { tree: PqTree<Int>.new(items), model: permutations(items) }
}

fn permutations<T: Copy + Owned>(items: [T]) -> List<List<T>> {
  if items.is_empty() { return [[]] }
  var all = List<List<T>>()
  for at, first in items {
    for rest in permutations(items[..at] + items[at + 1..]) { all.push([first] + rest) }
  }

  all
}

fn is_contiguous(ordering: [Int], group: [Int]) -> Bool {
  first = ordering.find_where(item => group.has(item)) else return true
  last = ordering.find_last_where(item => group.has(item)) else return true
  ordering[first..last].all(item => group.has(item))
}

// Adds the group to both, and expects them to agree on whether it fits.
fn Pair.add_group(edit self, group: [Int]) {
  left = @model.filter(ordering => is_contiguous(ordering, group))
  if left.is_empty() {
    before = @tree.shape()
    expect @tree.add_group(group) fails :conflict
    expect @tree.shape() == before
  } else {
    @tree.add_group(group)
    @model = left
  }
}

// Reads a shape as a user would.
fn orderings_of(shape: Shape<Int>) -> List<Ordering> {
  match shape {
    :item(item) => [[item]]
    :any_order(children) => {
      expect children.size >= 2
      permutations(children).flat_map(row => orderings_of_row(row))
    }
    :reversible(children) => {
      expect children.size >= 3
      orderings_of_row(children) + orderings_of_row(children.reversed())
    }
  }
}

fn orderings_of_row(row: [Shape<Int>]) -> List<Ordering> {
  first = row.first() else return [[]]
  ends = orderings_of_row(row[1..])
  orderings_of(first).flat_map(start => ends.map(end => start + end))
}

fn Pair.expect_agreement(self) {
  expect @tree.ordering() == @model[0]
  expect @tree.count() == @model.size
  expect @tree.orderings().list().sorted() == @model
  if @tree.shape() is some(shape) { expect orderings_of(shape).sorted() == @model }
}

fn group_of_bits(bits: Int, item_count: Size) -> List<Int> {
  List.filled_by(item_count, item => item).filter(item => (bits >> item) & 1 == 1)
}

test "every group on every tree of up to six items agrees with the model" {
  // These are the known numbers of PQ-trees whose leaves have labels.
  (item_count, tree_count) = each((0, 1), (1, 1), (2, 1), (3, 7), (4, 68), (5, 941), (6, 16_657))
  start = Pair.new(item_count)
  start.expect_agreement()
  var models_by_outline = Map.of_pairs([(start.tree.outline(), start.model)])
  var waiting: List<Pair> = [start]
  while waiting.pop() is some(pair) {
    for bits in 0..1 << item_count {
      var next = copy pair
      next.add_group(group_of_bits(bits, item_count))
      outline = next.tree.outline()
      if models_by_outline.get(outline) is some(model) {
        expect next.model == model
      } else {
        next.expect_agreement()
        models_by_outline[outline] = next.model
        waiting.push(next)
      }
    }
  }

  expect models_by_outline.size == tree_count
}

type Item = Int where 0 <= it < 7

test "generated groups of seven items agree with the model" (groups: List<List<Item>>) {
  var pair = Pair.new(7)
  for group in groups { pair.add_group(group.map(item => Int(item))) }
  pair.expect_agreement()
}

test "the whole list is the same if the accepted groups come backward" (groups: List<List<Item>>) {
  items = List.filled_by(7, item => item)
  var forward = PqTree<Int>.new(items), accepted = List<List<Int>>()
  for group in groups {
    members = group.map(item => Int(item))
    forward.add_group(members) catch :conflict { continue }
    accepted.push(members)
  }

  var backward = PqTree<Int>.new(items)
  for members in reverse accepted { backward.add_group(members.reversed()) }
  expect backward.orderings().list() == forward.orderings().list()
}
