// Times a removal, a drop and the two questions on several kinds of tree, and checks their answers.
// Each has 1,000 items and 1,000 small groups.

import pqtree { PqTree }
import random

const item_count = 1000

fn main() {
  var hidden = List.filled_by(item_count, number => number), rng = random.new(1)
  rng.shuffle(edit hidden)

  // The groups link neighbors in the hidden ordering into chains of one length. A group that has a
  // chain's two ends would close a ring, so it clashes with each of that chain's links.
  for length in [3, 11, 101, item_count] {
    starts =
      List.filled_by(item_count - 1, start => start).filter(start => (start + 1) % length != 0)
    var links = List.filled_by(item_count, at => starts[at % starts.size])
    rng.shuffle(edit links)
    measure(
      links.map(start => hidden[start..start + 2]),
      [hidden[0], hidden[length - 1]],
      length - 1,
    )
  }

  // Here the clash is spread among hundreds of separate pairs, each of which is a branch.
  groups = List.filled_by(item_count, at => {
    start = if at % 100 == 99 { at / 100 } else { 12 + at % 494 * 2 }
    hidden[start..start + 2]
  })

  measure(groups, [hidden[0], hidden[10]], 10)
}

fn measure(groups: [[Int]], proposed: [Int], clash_size: Int) {
  var tree = PqTree<Int>.new(List.filled_by(item_count, number => number))
  adding = timed(() => {
    for at, group in groups { tree.add_named_group("group {at}", group) }
  })

  explaining = timed(() => {
    if tree.clash_with(proposed).size != clash_size { panic("the clash isn't the ring") }
  })

  var given_up = List<Int>()
  choosing = timed(() => {
    given_up = tree.to_give_up_for(proposed).map(group => group.number)
  })

  var smaller = copy tree
  dropping = timed(() => smaller.drop_item(proposed[0]))
  if smaller.ordering().size != item_count - 1 or smaller.groups().size != groups.size {
    panic("the drop didn't take just one item")
  }

  removing = timed(() => tree.remove_group(given_up[0]))
  for number in given_up[1..] { tree.remove_group(number) }
  tree.add_group(proposed)
  Console.print(
    "add all: {adding} ms, remove: {removing} ms, drop: {dropping} ms, give up: {choosing} ms, "
      + "clash of {clash_size}: {explaining} ms"
  )
}

// Returns how many milliseconds the work took. The owner asked for under a second.
fn timed<E>(work: fn() fails E) -> Int fails E {
  start = Clock.monotonic()
  work()
  taken = Clock.monotonic() - start
  if taken >= 1s { panic("it took a second or more") }
  taken.ms()
}
