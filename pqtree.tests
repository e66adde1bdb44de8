import ./node { Kind, join }
import ./tests/helpers { items_below, tree_of }

test "a new tree has the items in the order that they were given" {
  tree = PqTree<Text>.new(["name", "city", "age"])
  expect tree.ordering() == ["name", "city", "age"]
  expect tree.shape() == :any_order([:item("name"), :item("city"), :item("age")])
  expect tree.outline() == "(name city age)"
}

test "a tree may have one item, or none" {
  expect PqTree<Int>.new([7]).shape() == :item(7)
  expect PqTree<Int>.new([7]).ordering() == [7]
  expect PqTree<Int>.new([]).shape() is none
  expect PqTree<Int>.new([]).ordering().is_empty()
  expect PqTree<Int>.new([]).outline() == ""
}

test "an outline doesn't pass off part of an item's name as a group" {
  columns = PqTree<Text>.new(["name", "price (net of tax)", "weight"])
  expect columns.outline() == `(name "price (net of tax)" weight)`

  var words = PqTree<Text>.new(["name", "price", "net", "of", "tax", "weight"])
  words.add_group(["net", "of", "tax"])
  expect words.outline() == "(name price (net of tax) weight)"
}

test "an outline quotes just the names that need it" {
  tree = PqTree<Text>.new(["größe", `a\b`, "", `5" nail`, "two\nlines"])
  expect tree.outline() == `(größe a\b "" "5\" nail" "two\u{a}lines")`
}

test "an item can't be given twice" {
  expect PqTree<Text>.new(["a", "b", "a", "b"]) fails DuplicateItem { position: 2 }
}

test "a group that overlaps no other may go anywhere, in any order" {
  expect tree_of("abcde", "bd").outline() == "(a (b d) c e)"
  expect tree_of("abcdef", "abcd bc ef").outline() == "((a (b c) d) (e f))"
}

test "groups that overlap fix an order, up to reversal" {
  expect tree_of("abcde", "ab bc").outline() == "([a b c] d e)"
  expect tree_of("abcdef", "abcd cdef").outline() == "[(a b) (c d) (e f)]"
  expect tree_of("abcdefg", "ab ef bcde").outline() == "([a b (c d) e f] g)"
}

test "a group turns its neighbors to face it" {
  expect tree_of("abcdef", "ab bc de ef af").outline() == "[c b a f e d]"
  expect tree_of("abcdef", "abcd cdef acde").outline() == "[b a (c d) e f]"
  expect tree_of("abcde", "abcd abc ab ae").outline() == "[d c b a e]"
}

test "a group that every ordering keeps together changes nothing" {
  group = each("", "c", "ab", "bab", "abc", "edcba")
  var tree = tree_of("abcde", "ab bc")
  tree.add_group(group.char_list())
  expect tree.outline() == "([a b c] d e)"
}

test "a group that can't fit is refused, and changes nothing" {
  (groups, refused) = each(
    ("ab bc", "ac"),        // The three would have to form a ring.
    ("ab bc", "bd"),        // b would have three neighbors.
    ("ab cd ef", "ace"),    // The group would have three ends.
    ("ab cd abcd", "ace"),  // a and c would both be next to e.
    ("ab bc cd", "abd"),
    ("ab bc cd", "ade"),
  )

  var tree = tree_of("abcdef", groups)
  before = tree.outline()
  expect tree.add_group(refused.char_list()) fails :conflict
  expect tree.outline() == before
}

test "a group with an unknown item is refused, and changes nothing" {
  var tree = tree_of("abc", "")
  expect tree.add_group(['a', 'c', 'z']) fails :unknown_item(2)
  expect tree.outline() == "(a b c)"

  var empty = tree_of("", "")
  empty.add_group([])
  expect empty.add_group(['a']) fails :unknown_item(0)
}

test "twenty free items can be counted, and twenty-one can't until they're grouped" {
  expect PqTree<Int>.new(items_below(20)).count() == 2_432_902_008_176_640_000

  var tree = PqTree<Int>.new(items_below(21))
  expect tree.count() fails TooLarge {}
  tree.add_group([0, 1])
  expect tree.count() == 2 * 2_432_902_008_176_640_000
}

// Each group takes in one more item, which may go on either side, and so doubles the count.
fn nested_tree(item_count: Size) -> PqTree<Int> {
  var tree = PqTree<Int>.new(items_below(item_count))
  for size in 2..item_count { tree.add_group(items_below(size)) }
  tree
}

test "a count of 2^62 is exact, and one of 2^63 is too large" {
  expect nested_tree(63).count() == 1 << 62
  expect nested_tree(64).count() fails TooLarge {}
  expect nested_tree(200).count() fails TooLarge {}
}

test "the list starts with the tree's own ordering, and stays ended" {
  tree = tree_of("abc", "ab bc")
  var orderings = tree.orderings()
  expect orderings.next() == ['a', 'b', 'c']
  expect orderings.next() == ['c', 'b', 'a']
  expect orderings.next() is none
  expect orderings.next() is none
}

test "an index has an ordering only if it's below the count" {
  tree = nested_tree(63)
  expect tree.ordering_at((1 << 62) - 1) is not none
  expect tree.ordering_at(each(1 << 62, Int.max_value(), -1, Int.min_value())) is none
}

test "orderings can be listed when there are too many to count" {
  tree = PqTree<Int>.new(items_below(50))
  var seen = Set<List<Int>>()
  for ordering in tree.orderings() {
    expect ordering.sorted() == items_below(50)
    expect seen.add(ordering)
    if seen.size == 3000 { break }
  }

  expect seen.size == 3000
  expect tree.ordering_at(Int.max_value()) is not none
}

test "a copy of a tree is unaffected by groups that are added to the original" {
  var tree = tree_of("abcd", "ab")
  saved = copy tree
  tree.add_group(['b', 'c'])
  expect saved.outline() == "((a b) c d)" and tree.outline() == "([a b c] d)"
}

test "the failures say what went wrong" {
  expect "{TooLarge {}}" == "there are more than 9223372036854775807 orderings"
  expect "{DuplicateItem { position: 2 }}" == "the item at position 2 is already in the list"
  expect "{Refusal.unknown_item(1)}" == "the group's item at position 1 isn't in the tree"
  expect "{Refusal.conflict}" == "the group can't be kept together along with the earlier groups"
  expect "{NameInUse {}}" == "a standing group already has that name"
  expect "{NoSuchGroup {}}" == "there's no such group"
  expect "{NoSuchItem {}}" == "there's no such item"
}

test "the first unknown item is reported, even if the group would conflict too" {
  var tree = tree_of("abc", "ab bc")
  expect tree.add_group(['a', 'c', 'c', 'y', 'z']) fails :unknown_item(3)
}

// The remaining tests catch quadratic work. It runs far past their time limit, so don't raise that.
//
// A PqTree this deep would have over a billion members in its standing groups. So the levels are
// joined by hand into a bare Node, and given to each function by which a public call walks its
// tree. The last test covers the rest of those calls' work, on a real PqTree of as many items.
//
// This is too deep for JavaScript's stack, so `deep_node`'s tests fail under `stet test --js`.
const level_count = 50_000

// How many items are outside all the levels.
const free_count = 4

// Each level has the one below it, and one more item, or two if it's reversible. `nested` lists the
// items from the bottom up, and the free ones come after those.
fn deep_node(kind: Kind, nested: [Int]) -> Node {
  require nested.size > 0 and nested.sorted() == items_below(nested.size)
  require kind is :any_order or nested.size % 2 == 1

  var deep = Node.item(nested[0])
  for added in nested[1..].chunks(if kind is :reversible { 2 } else { 1 }) {
    deep = join(kind, [deep] + added.map(position => Node.item(position)))
  }

  join(:any_order, [deep] + List.filled_by(free_count, at => Node.item(nested.size + at)))
}

// Does to a root what `add_group` does. Returns none for a conflict.
fn with_group(root: Node, group: [Int], item_count: Size) -> Node? {
  var members = BitSet.new()
  for position in group { members.add(position) }
  replay.narrow(root, members, item_count)
}

// Reads a root as `ordering_at` does, and expects the index to be in range.
fn spelled(root: Node, index: rank.Index) -> List<Int> {
  var positions = List<Size>()
  expect rank.spell(root, index, edit positions) == 0
  positions.map(position => Int(position))
}

fn expect_together(group: [Int], ordering: [Int]) {
  members = Set.of(group)
  start = ordering.find_where(item => members.has(item)) else panic("the group has items")
  expect ordering[start..start + group.size].sorted() == group.sorted()
}

test "groups that cut across many levels are refused quickly" {
  free = level_count + 1
  item_count = free + free_count
  var root = deep_node(:any_order, items_below(free))
  for pair in [[free, free + 1], [free + 2, free + 3]] {
    root = with_group(root, pair, item_count) else panic("free items can be paired")
  }

  for _ in 0..100 {
    expect with_group(root, [0, free, free + 2], item_count) is none
  }
}

test "a group takes time in proportion to the items, however they're nested" {
  kind = each(Kind.all)
  items = items_below(if kind is :reversible { 2 * level_count + 1 } else { level_count + 1 })

  // The order of the items decides at which end of each level the next one is stored.
  nested = if each(true, false) { items } else { items.reversed() }
  root = deep_node(kind, nested)

  // The group takes the bottom item out past every level, or leaves only that one behind.
  group = (if each(true, false) { nested[..1] } else { nested[1..] }) + [nested.size]
  var narrowed = root
  for _ in 0..40 {
    narrowed = with_group(root, group, nested.size + free_count) else panic("the group fits")
  }

  expect_together(group, spelled(narrowed, 0))
}

test "reading a deep tree takes time in proportion to the items" {
  root = deep_node(each(Kind.all), items_below(level_count + 1))

  // `shape_of` only uses this tree to look up the items.
  flat = PqTree<Int>.new(items_below(level_count + 1 + free_count))
  for index in 0..20 {
    expect spelled(root, index).size == flat.items.size
    expect rank.count(root) is none
    expect outline_of(flat.shape_of(root)).size > level_count
  }
}

test "the public calls take time in proportion to the items, even with a large group" {
  items = items_below(2 * level_count + 1 + free_count)
  tree = PqTree<Int>.new(items)
  group = items.filter(item => item != 1)
  var trial = copy tree
  for _ in 0..40 {
    trial = copy tree
    trial.add_group(group)
  }

  expect_together(group, trial.ordering())

  trial.add_group([2, 3])
  trial.add_group([3, 4])
  for _ in 0..100 { expect trial.add_group([3, 5]) fails :conflict }

  for index in 0..20 {
    expect trial.ordering_at(index) is not none
    expect trial.count() fails TooLarge {}
    expect trial.outline().size > items.size
  }
}
