// Times the package on a wide tree and on a deep one, and checks its answers. The one argument is
// the number of items.

import pqtree { PqTree }
import random

data Usage {}

Usage is Shown {
  fn text(self) -> Text { "give the number of items, which is at least 3" }
}

fn main() {
  [argument] = Env.args() else fail Usage {}
  item_count = argument.to_int() else fail Usage {}
  if item_count < 3 { fail Usage {} }

  items = List.filled_by(item_count, number => number)
  var hidden = copy items, rng = random.new(1)
  rng.shuffle(edit hidden)

  // Every pair of neighbors in the hidden ordering, in no particular order, pins it down.
  var starts = copy items[..item_count - 1]
  rng.shuffle(edit starts)
  wide = timed("wide", items, starts.map(start => hidden[start..start + 2]))
  if wide.count() != 2 or not wide.orderings().has(hidden) { panic("the ordering wasn't found") }

  // Each group is inside the one before it, so the tree is as deep as it can be.
  deep = timed("deep", items, items.map(start => hidden[start..]))
  if deep.outline().count("(") != item_count - 1 { panic("a level is missing") }
  if deep.ordering().sorted() != items { panic("an item is missing") }
}

fn timed(name: Str, items: [Int], groups: [[Int]]) -> PqTree<Int> {
  start = Clock.monotonic()
  var tree = PqTree<Int>.new(items)
  for group in groups { tree.add_group(group) }
  Console.print("{name}: {groups.size} groups in {(Clock.monotonic() - start).ms()} ms")
  tree
}
