#!/bin/sh
# Like importers.sh, for standing groups and drops. Together they'd take over a minute.
set -e
. test/support/importer.sh

# Each call can be released, with each kind of item.
for call in '_ = tree.groups()' '_ = tree.clash_with(items)' '_ = tree.to_give_up_for(items)' \
  'tree.remove_group(1)' 'tree.remove_named_group("x")' 'for item in items { tree.drop_item(item) }'; do
  release <<END
import local/pqtree { PqTree }

data Seat { row: Text, number: Int }

fn ask<T: Key + Copy + Owned>(items: [T]) -> Int {
  var tree = PqTree<T>.new(items)
  tree.add_named_group("x", items)
  $call
  tree.count()
}

fn main() { _ = ask([1, 2]) + ask(['a', 'b']) + ask([Seat { row: "A", number: 1 }]) }
END
done

# An importer can rest claims of its own on a removal's and a drop's.
release <<END
import local/pqtree { PqTree }

fn retire(edit tree: PqTree<Text>, number: Int, column: Text) -> List<Text> {
  claim if succeeds { not result.has(column) }
  claim never panics except ["deep recursion"]

  tree.remove_group(number)
  tree.drop_item(column)
  tree.ordering()
}

fn main() {
  var tree = PqTree<Text>.new(["a", "b", "c"])
  tree.add_group(["a", "c"])
  Console.print(retire(edit tree, 1, "b").join(" "))
}
END

# A program may rely on add_group returning nothing, and on Refusal having just these cases.
release <<END
import local/pqtree { PqTree, Refusal }

fn add(edit tree: PqTree<Int>, group: [Int]) fails Refusal { tree.add_group(group) }

fn main() {
  var tree = PqTree<Int>.new([1, 2])
  add(edit tree, [3]) catch refusal {
    match refusal {
      :conflict => Console.print("conflict")
      :unknown_item(position) => Console.print("unknown at {position}")
    }
  }
}
END
