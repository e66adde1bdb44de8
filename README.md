# pqtree
Finds the orders in which your items can go when some groups of them have to stay side by side, such as a table's columns under their headings, or a book's chapters. Groups may overlap. You add them one at a time, and the package keeps a PQ-tree that stands for every ordering that's left, however many there are.

Add it to your project with `stet add PATH/TO/THIS/FOLDER local/pqtree`. Your first `stet release` repeats some of the package's proofs, which takes about half a minute.

```stet
import local/pqtree { PqTree }

fn main() {
  var tree = PqTree<Text>.new(["name", "price", "weight", "tax"])
  tree.add_group(["price", "tax"])
  tree.add_group(["name", "price"])
  Console.print(tree.ordering().join(", "))  // name, price, tax, weight
  Console.print("{tree.count()} orderings of {tree.outline()}")  // 4 orderings of ([name price tax] weight)

  // Price already has two neighbors, so this group is refused, and the tree stays as it was.
  tree.add_group(["price", "weight"]) catch refusal { Console.print("{refusal}") }

  for ordering in tree.orderings() { Console.print(ordering.join(", ")) }
}
```
demo/main.stet is a longer example. An item can be any value that owns its data and can be copied and put in a Set, such as a Text, an Int or a record of those.

| Call | What it does |
|-|-|
| `PqTree<T>.new(items)` | Makes a tree that allows any order. It fails with `DuplicateItem` if two items are equal. |
| `add_group(group)` | Requires these items to be side by side, in any order. It fails with `:conflict` if they can't be, or with `:unknown_item(position)`. |
| `ordering()` | Returns one allowed ordering. It's your own order if that's allowed, and otherwise the first in dictionary order, going by your list. |
| `count()` | Returns how many orderings are allowed, or fails with `TooLarge` if there are more than 2^63 - 1. |
| `orderings()` | Iterates over them all, one at a time, even if there are too many to count. |
| `ordering_at(index)` | Jumps to one of those, or returns none if the index is out of range. |
| `shape()` | Returns the tree as `:item`, `:any_order` and `:reversible` nodes, or none if there are no items. |
| `outline()` | Writes the tree for a person to read. What's in `( )` may go in any order, and what's in `[ ]` may only be reversed. An item that isn't one plain word is quoted, as in `(name "unit price")`. |

A group can't be removed. To try one out or to undo it, keep a `copy` of the tree.

## Speed
Adding a group, or making an ordering, takes time roughly in proportion to the number of items in the tree, however small the group is. bench/main.stet adds about as many groups as there are items. That takes 20 to 60 ms in all for 1,000 items, and 2 to 8 s for 10,000.

The calls recurse as deep as the groups are nested. A native program's stack holds 100,000 levels, which it takes billions of group members to build. Built as JavaScript, 2,000 levels fit and 4,000 don't, and a browser may hold fewer.

## What's proved
- The tree allows exactly the orderings of your items in which every accepted group is contiguous.
- In any series of groups, one of known items is accepted if some such ordering keeps it together too, and is refused if none does. A refusal leaves the tree unchanged.
- `ordering` returns the allowed ordering that's first in dictionary order, going by your list. That's your own order whenever it's allowed.
- `ordering_at` gives each allowed ordering at just one index, with no gaps, and gives nothing else. `orderings` steps through those indexes from 0, so it starts with `ordering()`.
- `count` is exactly the number of allowed orderings, and fails only if that doesn't fit in an Int.
- `shape` stands for exactly the allowed orderings, and its items read from left to right as `ordering()`. An `:any_order` node has at least two children, and a `:reversible` one at least three.
- The same list of items and the same accepted groups give the same shape, and the same ordering at each index. It doesn't matter in what order the groups came, how often, how their members were listed, or what was refused along the way.
- `new` fails only for a repeated item. The position in a failure is that of the first repeat, or of the group's first unknown item.
- `new`, `add_group`, `ordering`, `ordering_at`, `count` and `shape` always end, and don't panic unless the stack or the memory runs out.

The claims about one call are in pqtree.stet, and proved.stet joins them up over any series of groups.

### Where the proofs stop
- Stet proves generic code one type at a time. The claims about one call are proved for Int, Text and a record of a Text and an Int, and so is the rule that the items and the allowed orderings determine the tree. Those about a series of groups are proved for Text. Other types run the same code, with no proof of their own.
- An index is an Int, so `ordering_at` and `orderings` can't get past the first 2^63 orderings. If there are more, a random index isn't a fair draw from them all. For that, make the choices yourself from `shape()`.
- The proof that two lists are the same uses Stet's model of a Set, which leaves out the hash table that no code can see.
- Nothing is proved about time, memory or the depth of the stack.

## What's checked at run time
A call panics if it recurses too deep for the stack, and `orderings` would if its index ever overflowed. The package doesn't check its own answers as it runs.

## What's only tested
- The text that `outline` makes from the shape. tests/outline.tests reads it back.
- The messages of failures.
- That the time for a call grows in proportion to the items, even if groups are nested 50,000 deep.
- That a program which imports the package can be released. test/readme.sh and test/importers.sh try that from a new project.

Tests also try the proved rules, in case a claim is worded wrongly. tests/model.tests tries every group on every tree of up to six items, against a plain list of all the orderings. tests/larger.tests tries the first ordering, the shape and the order of the list on random trees of up to 40 items. tests/records.tests has records as items, and test/large.sh runs 10,000 items.

## The code
node.stet is the tree, reduce.stet rewrites it for a group, and rank.stet counts and numbers its orderings. layout.stet and meaning.stet define words for the claims, and proofs/ has the lemmas.
