#!/bin/sh
# Like importers.sh, for a program whose own claims rest on how the calls fail, and name the
# package's public terms.
set -e
. test/support/importer.sh

release <<END
import local/pqtree { PqTree, Shape, StandingGroup, above, apart_from, below, fits_with }

fn add(edit tree: PqTree<Text>, group: [Text]) {
  claim (fails :unknown_item(_)) == not every item in group { (old tree).item_list().has(item) }
  claim if fails :unknown_item(position) {
    group.find_where(item => not tree.item_list().has(item)) == some(position)
  }

  claim if fails :conflict {
    every ordering: List<Text> {
      not (tree.allows(ordering) and pqtree.is_contiguous(group, ordering))
    }
  }

  claim if succeeds { tree.has_added(old tree, none, group) }

  tree.add_group(group)
}

fn add_named(edit tree: PqTree<Text>, group: [Text]) -> Int {
  claim if fails pqtree.Refusal.unknown_item(position) {
    position < group.size and not tree.item_list().has(group[position])
  }

  claim if succeeds { result == (old tree).next_number() and (old tree).has_room_for(group) }

  tree.add_named_group("x", group)
}

fn explain(tree: PqTree<Text>, group: [Text]) -> List<StandingGroup<Text>> {
  spec items = tree.item_list()

  claim succeeds == every item in group { items.has(item) }
  claim never fails :conflict
  claim if succeeds { tree.lists(result) and pqtree.rise_in_number(result) }
  claim if succeeds {
    every one in result {
      fits_with(group, below(tree.standing(), one.number) + above(result, one.number), items)
    }
  }

  tree.clash_with(group)
}

fn choose(tree: PqTree<Text>, group: [Text]) -> List<StandingGroup<Text>> {
  claim if fails { fails :unknown_item(position) and position < group.size }
  claim if succeeds { fits_with(group, apart_from(tree.standing(), result), tree.item_list()) }

  tree.to_give_up_for(group)
}

fn drop(edit tree: PqTree<Text>, item: Text) {
  claim if succeeds { tree.has_dropped(old tree, item) }
  claim if succeeds { tree.item_list() == pqtree.struck((old tree).item_list(), item) }

  tree.drop_item(item)
}

fn first(tree: PqTree<Text>) -> List<Text> {
  claim pqtree.satisfies(result, tree.item_list(), tree.standing())
  claim tree.index_of(result) == 0 and tree.exact_count() > 0
  claim every other: List<Text> {
    if tree.allows(other) { pqtree.is_no_later(result, other, tree.item_list()) }
  }

  proof pqtree.allows_what_stands(tree)
  tree.ordering()
}

fn draw(tree: PqTree<Text>) -> Shape<Text>? {
  claim if result is some(shape) {
    shape.has_enough_children()
      and every ordering: List<Text> { shape.allows(ordering) == tree.allows(ordering) }
  }

  tree.shape()
}

fn main() {
  items: List<Text> = ["a", "b"]
  var tree = PqTree<Text>.new(items)
  add(edit tree, items)
  _ = add_named(edit tree, items)
  _ = explain(tree, items) + choose(tree, items)
  drop(edit tree, "a")
  _ = first(tree)
  _ = draw(tree)
}
END
