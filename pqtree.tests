import ./node { Kind, join }
import ./tests/helpers { items_below, tree_of }

test "a new tree has the items in the order that they were given" {
  tree = PqTree<Text>.new(["name", "city", "age"])
  expect tree.ordering() == ["name", "city", "age"]
  expect tree.shape() == :any_order([:item("name"), :item("city"), :item("age")])
  expect tree.outline() == "(name city age)"
}

test "a tree may have one item, or none" {
  expect PqTree<Int>.new([7]).shape() == :item(7)
  expect PqTree<Int>.new([7]).ordering() == [7]
  expect PqTree<Int>.new([]).shape() is none
  expect PqTree<Int>.new([]).ordering().is_empty()
  expect PqTree<Int>.new([]).outline() == ""
}

test "an outline doesn't pass off part of an item's name as a group" {
  columns = PqTree<Text>.new(["name", "price (net of tax)", "weight"])
  expect columns.outline() == `(name "price (net of tax)" weight)`

  var words = PqTree<Text>.new(["name", "price", "net", "of", "tax", "weight"])
  words.add_group(["net", "of", "tax"])
  expect words.outline() == "(name price (net of tax) weight)"
}

test "an outline quotes just the names that need it" {
  tree = PqTree<Text>.new(["größe", `a\b`, "", `5" nail`, "two\nlines"])
  expect tree.outline() == `(größe a\b "" "5\" nail" "two\u{a}lines")`
}

test "an item can't be given twice" {
  expect PqTree<Text>.new(["a", "b", "a", "b"]) fails DuplicateItem { position: 2 }
}

test "a group that overlaps no other may go anywhere, in any order" {
  expect tree_of("abcde", "bd").outline() == "(a (b d) c e)"
  expect tree_of("abcdef", "abcd bc ef").outline() == "((a (b c) d) (e f))"
}

test "groups that overlap fix an order, up to reversal" {
  expect tree_of("abcde", "ab bc").outline() == "([a b c] d e)"
  expect tree_of("abcdef", "abcd cdef").outline() == "[(a b) (c d) (e f)]"
  expect tree_of("abcdefg", "ab ef bcde").outline() == "([a b (c d) e f] g)"
}

test "a group turns its neighbors to face it" {
  expect tree_of("abcdef", "ab bc de ef af").outline() == "[c b a f e d]"
  expect tree_of("abcdef", "abcd cdef acde").outline() == "[b a (c d) e f]"
  expect tree_of("abcde", "abcd abc ab ae").outline() == "[d c b a e]"
}

test "a group that every ordering keeps together changes nothing" {
  group = each("", "c", "ab", "bab", "abc", "edcba")
  var tree = tree_of("abcde", "ab bc")
  tree.add_group(group.char_list())
  expect tree.outline() == "([a b c] d e)"
}

test "a group that can't fit is refused, and changes nothing" {
  (groups, refused) = each(
    ("ab bc", "ac"),        // The three would have to form a ring.
    ("ab bc", "bd"),        // b would have three neighbors.
    ("ab cd ef", "ace"),    // The group would have three ends.
    ("ab cd abcd", "ace"),  // a and c would both be next to e.
    ("ab bc cd", "abd"),
    ("ab bc cd", "ade"),
  )

  var tree = tree_of("abcdef", groups)
  before = tree.outline()
  expect tree.add_group(refused.char_list()) fails :conflict
  expect tree.outline() == before
}

test "a group with an unknown item is refused, and changes nothing" {
  var tree = tree_of("abc", "")
  expect tree.add_group(['a', 'c', 'z']) fails :unknown_item(2)
  expect tree.outline() == "(a b c)"

  var empty = tree_of("", "")
  empty.add_group([])
  expect empty.add_group(['a']) fails :unknown_item(0)
}

test "twenty free items can be counted, and twenty-one can't until they're grouped" {
  expect PqTree<Int>.new(items_below(20)).count() == 2_432_902_008_176_640_000

  var tree = PqTree<Int>.new(items_below(21))
  expect tree.count() fails TooLarge {}
  tree.add_group([0, 1])
  expect tree.count() == 2 * 2_432_902_008_176_640_000
}

// Each group takes in one more item, which may go on either side, and so doubles the count.
fn nested_tree(item_count: Size) -> PqTree<Int> {
  var tree = PqTree<Int>.new(items_below(item_count))
  for size in 2..item_count { tree.add_group(items_below(size)) }
  tree
}

test "a count of 2^62 is exact, and one of 2^63 is too large" {
  expect nested_tree(63).count() == 1 << 62
  expect nested_tree(64).count() fails TooLarge {}
  expect nested_tree(200).count() fails TooLarge {}
}

test "the list starts with the tree's own ordering, and stays ended" {
  tree = tree_of("abc", "ab bc")
  var orderings = tree.orderings()
  expect orderings.next() == ['a', 'b', 'c']
  expect orderings.next() == ['c', 'b', 'a']
  expect orderings.next() is none
  expect orderings.next() is none
}

test "an index has an ordering only if it's below the count" {
  tree = nested_tree(63)
  expect tree.ordering_at((1 << 62) - 1) is not none
  expect tree.ordering_at(each(1 << 62, Int.max_value(), -1, Int.min_value())) is none
}

test "orderings can be listed when there are too many to count" {
  tree = PqTree<Int>.new(items_below(50))
  var seen = Set<List<Int>>()
  for ordering in tree.orderings() {
    expect ordering.sorted() == items_below(50)
    expect seen.add(ordering)
    if seen.size == 3000 { break }
  }

  expect seen.size == 3000
  expect tree.ordering_at(Int.max_value()) is not none
}

test "a copy of a tree is unaffected by groups that are added to the original" {
  var tree = tree_of("abcd", "ab")
  saved = copy tree
  tree.add_group(['b', 'c'])
  expect saved.outline() == "((a b) c d)" and tree.outline() == "([a b c] d)"
}

test "the failures say what went wrong" {
  expect "{TooLarge {}}" == "there are more than 9223372036854775807 orderings"
  expect "{DuplicateItem { position: 2 }}" == "the item at position 2 is already in the list"
  expect "{Refusal.unknown_item(1)}" == "the group's item at position 1 isn't in the tree"
  expect "{Refusal.conflict}" == "the group can't be kept together along with the earlier groups"
  expect "{NameInUse {}}" == "a standing group already has that name"
  expect "{NoSuchGroup {}}" == "there's no such group"
  expect "{NoSuchItem {}}" == "there's no such item"
}

test "the first unknown item is reported, even if the group would conflict too" {
  var tree = tree_of("abc", "ab bc")
  expect tree.add_group(['a', 'c', 'c', 'y', 'z']) fails :unknown_item(3)
}

// Building this many levels through `add_group` would take a minute, so they're joined by hand.
// It's too deep for JavaScript's stack, so the tests that use it fail under `stet test --js`.
const level_count = 50_000

// Each level has the one below it, and one more item, or two if it's reversible. `nested` lists the
// items from the bottom up. Four items that are in no group come after those. The levels aren't
// standing groups, so this tree is only good for adding groups and reading orderings.
fn deep_tree(kind: Kind, nested: [Int]) -> PqTree<Int> {
  require nested.size > 0 and nested.sorted() == items_below(nested.size)
  require kind is :any_order or nested.size % 2 == 1

  var deep = Node.item(nested[0])
  for added in nested[1..].chunks(if kind is :reversible { 2 } else { 1 }) {
    deep = join(kind, [deep] + added.map(number => Node.item(number)))
  }

  items = items_below(nested.size + 4)
  free = items[nested.size..].map(number => Node.item(number))
  PqTree { items: Set.of(items), root: join(:any_order, [deep] + free), roster: Roster.new() }
}

// Work that's quadratic in the levels runs far past these tests' time limit, so don't raise that.
test "groups that cut across many levels are refused quickly" {
  var tree = deep_tree(:any_order, items_below(level_count + 1))
  free = level_count + 1
  tree.add_group([free, free + 1])
  tree.add_group([free + 2, free + 3])
  for _ in 0..100 { expect tree.add_group([0, free, free + 2]) fails :conflict }
}

test "a group takes time in proportion to the items, however they're nested" {
  kind = each(Kind.all)
  numbers = items_below(if kind is :reversible { 2 * level_count + 1 } else { level_count + 1 })

  // The order of the numbers decides at which end of each level the next one is stored.
  nested = if each(true, false) { numbers } else { numbers.reversed() }
  tree = deep_tree(kind, nested)

  // The group takes the bottom item out past every level, or leaves only that one behind.
  group = (if each(true, false) { nested[..1] } else { nested[1..] }) + [nested.size]
  var trial = copy tree
  for _ in 0..40 {
    trial = copy tree
    trial.add_group(group)
  }

  ordering = trial.ordering()
  members = Set.of(group)
  start = ordering.find_where(item => members.has(item)) else panic("the group has items")
  expect ordering[start..start + group.size].sorted() == group.sorted()
}

test "reading a deep tree takes time in proportion to the items" {
  tree = deep_tree(each(Kind.all), items_below(level_count + 1))
  for index in 0..20 {
    expect tree.ordering_at(index) is not none
    expect tree.count() fails TooLarge {}
    expect tree.outline().size > level_count
  }
}
