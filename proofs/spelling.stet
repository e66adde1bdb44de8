// Why `spell` gives each layout that a tree allows at exactly one index, which is the layout's
// rank.

part of rank

// The number of nodes, which shows that recursion through rearranged children ends.
spec fn weight(tree: Node) -> Int {
  claim result >= 1

  if tree is :branch(branch) { 1 + branch.children.sum(child => weight(child)) } else { 1 }
}

proof fn arranging_permutes(kind: Kind, nodes: [Node], index: Int) {
  claim is_permutation(arranged(kind, nodes, index), nodes)

  shuffle_permutes(nodes, index)
}

proof fn children_weigh_less(kind: Kind, nodes: [Node], index: Int) {
  spec total = nodes.sum(child => weight(child))
  claim arranged(kind, nodes, index).sum(child => weight(child)) == total
  claim every child in arranged(kind, nodes, index) { weight(child) <= total }

  arranging_permutes(kind, nodes, index)
}

proof fn count_permuted(a: [Node], b: [Node]) {
  require is_permutation(a, b)
  decreases a.size
  claim count_of(a) == count_of(b)

  if a.size > 0 {
    last = a[a.size - 1]
    if b.find_where(child => identical(child, last)) is some(at) {
      count_permuted(a[..a.size - 1], b[..at] + b[at + 1..])
      count_of_join(b[..at], b[at + 1..])
      count_of_join(b[..at] + [last], b[at + 1..])
    }
  }
}

// The low digits choose the order of a branch's children. The digits of each child follow, in that
// order.
pub spec fn rank_in(tree: Node, layout: Layout) -> Int {
  decreases (weight(tree), 0)
  claim 0 <= result < count_in(tree)

  :branch(branch) = tree else return 0
  choice = choice_of(branch.kind, branch.children, layout)
  row = arranged(branch.kind, branch.children, choice)
  radix = arrangements(branch.kind, branch.children.size)
  proof children_weigh_less(branch.kind, branch.children, choice)
  higher = rank_of(row, layout)
  proof {
    arranging_permutes(branch.kind, branch.children, choice)
    count_permuted(row, branch.children)
    digits_fit(radix, count_of(row), choice, higher)
  }

  choice + radix * higher
}

spec fn rank_of(row: [Node], layout: Layout) -> Int {
  decreases (row.sum(child => weight(child)), 1)
  claim 0 <= result < count_of(row)

  if row.size == 0 { return 0 }
  earlier = row[..row.size - 1]
  low = rank_of(earlier, layout)
  high = rank_in(row[row.size - 1], layout)
  proof digits_fit(count_of(earlier), count_in(row[row.size - 1]), low, high)
  low + count_of(earlier) * high
}

// Like `spells`, for nodes whose order is already fixed.
spec fn spells_row(positions: [Int], row: [Node], index: Int) -> Bool {
  is_permutation(positions, items_of(row)) and every layout: Layout {
    layout.is_ascending(positions)
      == (is_row(row, layout, true) and index % count_of(row) == rank_of(row, layout))
  }
}

proof fn spells_one_more(
  before: [Int],
  after: [Int],
  start: Int,
  row: [Node],
  at: Int,
  index: Int,
) {
  require 0 <= start <= before.size, before.is_prefix_of(after), 0 <= at < row.size, index >= 0
  require spells_row(before[start..], row[..at], index)
  require spells(after[before.size..], row[at], index / count_of(row[..at]))
  claim spells_row(after[start..], row[..at + 1], index)
  claim index / count_of(row[..at]) / count_in(row[at]) == index / count_of(row[..at + 1])

  done = row[..at]
  xs = before[start..]
  ys = after[before.size..]
  prove after[start..] == xs + ys and row[..at + 1] == done + [row[at]]
  two_digits(index, count_of(done), count_in(row[at]))
  prove every layout: Layout {
    layout.is_ascending(xs + ys)
      == (is_row(row[..at + 1], layout, true)
        and index % count_of(row[..at + 1]) == rank_of(row[..at + 1], layout))
  } by {
    meaning.row_of_join(done, [row[at]], layout, true)
    same_items(layout, xs, items_of(done), ys, [], true)
    same_items(layout, ys, items_in(row[at]), items_of(done), [], true)
  }
}

proof fn spells_branch(positions: [Int], tree: Node, row: [Node], index: Int) {
  require index >= 0
  require tree is :branch(branch)
    and row == arranged(branch.kind, branch.children, index)
    and spells_row(positions, row, index / arrangements(branch.kind, branch.children.size))
  claim spells(positions, tree, index)
  claim if tree is :branch(branch) {
    index / arrangements(branch.kind, branch.children.size) / count_of(row)
      == index / count_in(tree)
  }

  if tree is :branch(branch) {
    kind = branch.kind
    nodes = branch.children
    radix = arrangements(kind, nodes.size)
    arranging_permutes(kind, nodes, index)
    count_permuted(row, nodes)
    meaning.items_permuted(row, nodes)
    two_digits(index, radix, count_of(nodes))
    prove every layout: Layout {
      layout.is_ascending(positions)
        == (fits(tree, layout) and index % count_in(tree) == rank_in(tree, layout))
    } by {
      choice = choice_of(kind, nodes, layout)
      arrangement_is_chosen(kind, nodes, index, layout)
      arranging_permutes(kind, nodes, choice)
      digits_match(
        index,
        radix,
        count_of(nodes),
        choice,
        rank_of(arranged(kind, nodes, choice), layout),
      )
    }
  }
}
