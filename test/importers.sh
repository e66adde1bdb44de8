#!/bin/sh
# An importer's release checks the package's generic code again, for its own items and just the calls
# that it makes, and without proofs/found/. So what passes here in the package may not pass there.
set -e
. test/support/importer.sh

# Each call can be released, with each kind of item.
for items in '[1, 2]' "['a', 'b']" '[Seat { row: "A", number: 1 }, Seat { row: "A", number: 2 }]'; do
  for call in 'ordering()' 'ordering_at(1)' 'orderings().list()' 'count()' 'shape()' 'outline()'; do
    release <<END
import local/pqtree { PqTree }

pub data Seat { row: Text, number: Int }

fn ask<T: Key + Copy + Owned + Shown>(items: [T]) {
  var tree = PqTree<T>.new(items)
  tree.add_group(items)
  _ = tree.$call
}

fn main() { ask($items) }
END
  done
done

# An importer can rest claims of its own on the package's.
for call in 'count() catch _ { 0 }' 'shape()'; do
  release <<END
import local/pqtree { PqTree, is_contiguous }

fn arrange(items: [Text], group: [Text]) -> List<Text> {
  claim if succeeds { is_permutation(result, items) and is_contiguous(group, result) }
  claim never panics except ["deep recursion"]

  var tree = PqTree<Text>.new(items)
  tree.add_group(group)
  _ = tree.$call
  tree.ordering()
}

fn main() { Console.print(arrange(["a", "b", "c"], ["a", "c"]).join(" ")) }
END
done
