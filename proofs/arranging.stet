// Why each order of a branch's own children is chosen by exactly one value of its digits.

part of rank

// An index's low digits, in base `a * b`, are a digit in base `a` and then one in base `b`.
proof fn two_digits(index: Int, a: Int, b: Int) {
  require index >= 0, a >= 1, b >= 1
  claim index / (a * b) == index / a / b
  claim index % (a * b) == index % a + a * (index / a % b)
}

proof fn digits_match(index: Int, a: Int, b: Int, low: Int, high: Int) {
  require index >= 0, 0 <= low < a, 0 <= high < b
  claim (index % (a * b) == low + a * high) == (index % a == low and index / a % b == high)
}

proof fn digits_fit(a: Int, b: Int, low: Int, high: Int) {
  require 0 <= low < a, 0 <= high < b
  claim 0 <= low + a * high < a * b
}

proof fn shuffle_step(row: [Node], at: Int, index: Int) {
  require 0 <= at < row.size, index >= 0

  spec choices = row.size - at
  spec chosen = at + index % choices
  spec next = row.with_item_at(chosen, row[at]).with_item_at(at, row[chosen])
  claim next[..at + 1] + shuffled(next[at + 1..], index / choices)
    == row[..at] + shuffled(row[at..], index)
  claim index / choices / factorial(choices - 1) == index / factorial(choices)

  two_digits(index, choices, factorial(choices - 1))
}

proof fn shuffle_permutes(nodes: [Node], index: Int) {
  decreases nodes.size
  claim is_permutation(shuffled(nodes, index), nodes)

  if nodes.size > 0 and index >= 0 {
    shuffle_permutes(unplaced(nodes, index % nodes.size), index / nodes.size)
  }
}

proof fn shuffle_ignores_high_digits(nodes: [Node], index: Int) {
  require index >= 0
  decreases nodes.size
  claim shuffled(nodes, index) == shuffled(nodes, index % factorial(nodes.size))

  if nodes.size > 0 {
    two_digits(index, nodes.size, factorial(nodes.size - 1))
    shuffle_ignores_high_digits(unplaced(nodes, index % nodes.size), index / nodes.size)
  }
}

// Where one of a node's items is, which is enough to compare nodes that aren't interleaved.
spec fn place_of(tree: Node, layout: Layout) -> Int { layout.place(items_in(tree).first() else 0) }

spec fn leftmost(nodes: [Node], layout: Layout) -> Int {
  require nodes.size > 0
  claim 0 <= result < nodes.size
  claim every child in nodes { place_of(nodes[result], layout) <= place_of(child, layout) }

  if nodes.size == 1 { return 0 }
  last = nodes.size - 1
  best = leftmost(nodes[..last], layout)
  if place_of(nodes[last], layout) < place_of(nodes[best], layout) { last } else { best }
}

// The digits that shuffle these nodes into the order that they have in the layout.
spec fn shuffle_choice(nodes: [Node], layout: Layout) -> Int {
  decreases nodes.size
  claim 0 <= result < factorial(nodes.size)

  if nodes.size == 0 { return 0 }
  chosen = leftmost(nodes, layout)
  later = shuffle_choice(unplaced(nodes, chosen), layout)
  proof digits_fit(nodes.size, factorial(nodes.size - 1), chosen, later)
  chosen + nodes.size * later
}

spec fn choice_of(kind: Kind, nodes: [Node], layout: Layout) -> Int {
  claim 0 <= result < arrangements(kind, nodes.size)

  match kind {
    :any_order => shuffle_choice(nodes, layout)
    :reversible => if is_row(nodes, layout, true) { 0 } else { 1 }
  }
}

proof fn leftmost_comes_first(nodes: [Node], chosen: Int, layout: Layout) {
  require 0 <= chosen < nodes.size

  spec rest = unplaced(nodes, chosen)
  claim (is_pile(nodes, layout) and chosen == leftmost(nodes, layout))
    == (fits(nodes[chosen], layout)
      and is_pile(rest, layout)
      and layout.precedes(items_in(nodes[chosen]), items_of(rest), true))

  meaning.pile_permuted([nodes[chosen]] + rest, nodes, layout)
  meaning.pile_of_join([nodes[chosen]], rest, layout)
  meaning.precedes_each([nodes[chosen]], rest, layout, true)
  meaning.only_one(nodes[chosen], layout)
  prove every child in nodes { items_in(child).size > 0 } by { meaning.has_an_item(child) }
  prove every at in 0..nodes.size {
    at == chosen or nodes[at] == rest[if at == 0 { chosen - 1 } else { at - 1 }]
  }
}

proof fn shuffle_is_chosen(nodes: [Node], index: Int, layout: Layout) {
  require index >= 0
  decreases nodes.size
  claim is_row(shuffled(nodes, index), layout, true)
    == (is_pile(nodes, layout) and index % factorial(nodes.size) == shuffle_choice(nodes, layout))

  if nodes.size > 0 {
    chosen = index % nodes.size
    rest = unplaced(nodes, chosen)
    later = shuffled(rest, index / nodes.size)
    shuffle_is_chosen(rest, index / nodes.size, layout)
    shuffle_permutes(rest, index / nodes.size)
    meaning.items_permuted(later, rest)
    meaning.row_of_parts([nodes[chosen]], later, [nodes[chosen]], rest, layout, true)
    leftmost_comes_first(nodes, chosen, layout)
    first = leftmost(nodes, layout)
    digits_match(
      index,
      nodes.size,
      factorial(nodes.size - 1),
      first,
      shuffle_choice(unplaced(nodes, first), layout),
    )
  }
}

proof fn arrangement_is_chosen(kind: Kind, nodes: [Node], index: Int, layout: Layout) {
  require index >= 0, nodes.size >= 2

  spec is_chosen = index % arrangements(kind, nodes.size) == choice_of(kind, nodes, layout)
  claim is_row(arranged(kind, nodes, index), layout, true)
    == (fit_as(kind, nodes, layout) and is_chosen)
  claim if is_chosen {
    arranged(kind, nodes, index) == arranged(kind, nodes, choice_of(kind, nodes, layout))
  }

  if kind is :any_order {
    shuffle_is_chosen(nodes, index, layout)
    shuffle_ignores_high_digits(nodes, index)
  } else {
    meaning.row_reversed(nodes, layout, true)
    meaning.has_an_item(nodes[0])
  }
}
