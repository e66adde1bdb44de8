# pqtree
This package finds the orders in which your items can go when some groups of them have to stay side by side, such as a table's columns under their headings, or a book's chapters. Groups may overlap. You add them one at a time, and the package keeps a PQ-tree that represents every ordering that's left, however many there are. If a group doesn't fit, you can ask which others are in its way, and remove them. You can also drop an item and go on.

## Getting started
Add the package to your project with `stet add PATH/TO/THIS/FOLDER local/pqtree`. Then make a tree of your items, add your groups, and ask for an ordering. To try that, put this program in src/main.stet, and run it with `stet run`.

```stet
import local/pqtree { PqTree }

fn main() {
  var tree = PqTree<Text>.new(["name", "price", "weight", "tax"])
  tree.add_named_group("billing", ["price", "tax"])
  tree.add_group(["name", "price"])
  Console.print(tree.ordering().join(", "))

  // That's one of several orderings, which you can count and list.
  Console.print("{tree.count()} orderings of {tree.outline()}")
  for ordering in tree.orderings() { Console.print(ordering.join(", ")) }

  // Price already has two neighbors, so this group is refused, and the tree stays as it was.
  freight: List<Text> = ["price", "weight"]
  tree.add_group(freight) catch refusal { Console.print("{refusal}") }

  // These are the groups that are in its way.
  for group in tree.clash_with(freight) {
    Console.print("{group.number} {group.name else "(no name)"} [{group.members.join(", ")}]")
  }

  // Older groups take priority, so this removes group 2.
  for group in tree.to_give_up_for(freight) { tree.remove_group(group.number) }
  number = tree.add_named_group("freight", freight)
  Console.print("group {number} gives {tree.outline()}")

  // The tax column leaves the table. Group 1 still stands, with just price in it.
  tree.drop_item("tax")
  Console.print(tree.outline())
}
```
It prints this:

```text
name, price, tax, weight
4 orderings of ([name price tax] weight)
name, price, tax, weight
weight, name, price, tax
tax, price, name, weight
weight, tax, price, name
the group can't be kept together along with the earlier groups
1 billing [price, tax]
2 (no name) [name, price]
group 3 gives (name [weight price tax])
(name (price weight))
```

demo/main.stet is another example. Your first `stet release` repeats some of the package's proofs, which takes about half a minute.

## The calls
An item can be any value that owns its data and can be copied and put in a Set, such as a Text, an Int or a record of those. *Your list* means the items that you gave to `new`, in that order, less any that you've dropped.

| Call | What it does |
|-|-|
| `PqTree<T>.new(items)` | Makes a tree that allows any order. It fails with `DuplicateItem` if two items are equal. |
| `add_group(group)` | Requires these items to be side by side, in any order. It fails with `:conflict` if they can't be, or with `:unknown_item(position)`. It returns nothing, but an accepted group is the last in `groups()`. |
| `add_named_group(name, group)` | Does the same under a name, and returns the group's number. A name is any text, compared exactly. If a standing group has it, this fails with `NameInUse`, ahead of any other refusal. |
| `groups()` | Lists the standing groups by rising number. Each is a `StandingGroup` with a `number`, an optional `name`, and its `members`, once each and in the order of your list. |
| `remove_group(number)`, `remove_named_group(name)` | Removes a standing group and frees its name, or fails with `NoSuchGroup`. |
| `drop_item(item)` | Strikes an item out of your list and out of each standing group, or fails with `NoSuchItem` and changes nothing. From then on the item is unknown. |
| `clash_with(group)` | Says why a group doesn't fit. It returns some standing groups that no ordering keeps together along with it, though one would if any of them were left out. Of several such clashes, you get the one whose highest number is lowest, then its next highest, and so on. It needn't be the shortest. |
| `to_give_up_for(group)` | Says what to remove so that a group fits. Starting with that group, and going by rising number, each standing group is kept if it fits with all those kept so far. It returns the rest, which needn't be the fewest. |
| `ordering()` | Returns one allowed ordering. It's your own order if that's allowed, and otherwise the first in dictionary order, going by your list. |
| `count()` | Returns how many orderings are allowed, or fails with `TooLarge` if there are more than 2^63 - 1. |
| `orderings()` | Iterates over them all, one at a time, even if there are too many to count. |
| `ordering_at(index)` | Jumps to one of those, or returns none if the index is out of range. |
| `shape()` | Returns the tree as `:item`, `:any_order` and `:reversible` nodes, or none if there are no items. |
| `outline()` | Writes the tree for a person to read. What's in `( )` may go in any order, and what's in `[ ]` may only be reversed. An item that isn't one plain word is quoted, as in `(name "unit price")`. Items that print alike look alike in an outline, so use `shape()` to tell them apart. |

A group *stands* from when it's accepted until it's removed, even if it's empty, repeats another or follows from others. Each gets the next number, from 1, and a tree never reuses or shifts one. A refused group gets no number, and doesn't come back when others are removed.

The two questions, `clash_with` and `to_give_up_for`, change nothing. They answer in the form and order of `groups()`, with an empty list exactly when the group would be accepted, and they fail only with `:unknown_item(position)`. A group may have several clashes, so breaking one isn't always enough.

A `copy` of a tree has the same groups, names and next number, and is independent from then on.

### Dropping an item
After a drop, every group still stands with its number and its name, even if it's left with one member or none. The rest of your list stays in its order, no number is used, and you may drop the last item. Each ordering that you had is still allowed, without the item.

**A drop can rearrange the other items,** because those that were tied together only through the dropped one come apart. Take the items a, d, b, c with the groups {a, b} and {b, c}, for which `ordering()` is a, b, c, d. If you drop b, the groups become {a} and {c}, the count goes from 4 to 6, and `ordering()` is a, d, c. Adding {a, c} puts those two side by side again.

Grouping the old neighbors doesn't always restore the tie. The items a, b, x, c, d, e with the groups {a, b, x} and {x, c, d} have 16 orderings, and 24 once x is dropped. Adding {b, c} rules out too much, and leaves only 4. The group that brings back those 16 is {a, b, c, d}.

## Speed and limits
Adding a group, or making an ordering, takes time roughly in proportion to the number of items in the tree, however small the group is. bench/main.stet adds about as many groups as there are items. That takes 20 to 70 ms in all for 1,000 items, and 2 to 10 s for 10,000.

A removal or a drop builds the tree again, and so do the questions, unless the group fits. bench/editing.stet times them with 1,000 items and 1,000 small groups:

| Call | Costs about as much as | Time |
|-|-|-|
| A removal, a drop, or `to_give_up_for` | adding all the groups once | 10 to 35 ms |
| `clash_with`, for a clash of up to ten groups | adding them up to three times | 10 to 70 ms |
| `clash_with`, for a clash of 999 groups | adding them six times, a factor that grows with the logarithm of their number | 70 to 130 ms |

Each removal or drop pays that again, so hundreds of them take seconds.

A standing group takes up to a bit of memory for each item in the tree. A removed one leaves its number behind, which takes 8 bytes.

The calls recurse as deep as the groups are nested. A native program's stack holds 100,000 levels, which it takes billions of group members to build. As JavaScript, adding a group across 2,500 nested levels worked, and across 3,000 it panicked. As WebAssembly, 1,600 levels worked and 2,000 panicked. A browser may hold fewer.

## What's proved
These are the main promises. They hold after any adds, removals and drops, within the limits under "Where the proofs stop".

1. **The tree allows exactly the orderings of your items that keep every standing group together.**
2. **A group is refused only when it has to be.** It's accepted exactly when the tree has all its items, its name (if any) is free, and some allowed ordering keeps it together.
3. **A call that fails leaves the tree unchanged.**
4. **The count is exact,** and fails only if it doesn't fit in an Int.
5. **The list has each allowed ordering once, and nothing else,** as far as an Int can index it.

The proofs also cover these details.

**Orderings and shapes.** `ordering` returns the allowed ordering that's first in dictionary order, going by your list, so it's your own order whenever that's allowed. The indexes of `ordering_at` have no gaps, and `orderings` steps through them, starting with `ordering()`. A shape represents exactly the allowed orderings, and its items read from left to right as `ordering()`. An `:any_order` node has at least two children, and a `:reversible` one has at least three.

**The same groups give the same answers.** A new tree of the same list accepts all of a tree's standing groups, and then has the same shape, count and ordering at each index. It doesn't matter in what order the groups came, how often, how their members were listed, or what was refused along the way.

**Adding and removing.** An accepted group is listed last, with the next number, its name and its members. A name is refused exactly when a standing group has it, and no two have the same one. A removal takes just that group off the listing, leaves the next number alone, and fails only if there's no such group.

**The two questions.** Both answer with standing groups, by rising number, and with none exactly when your group would be accepted. The groups in a clash don't fit with yours, but would if any one of them were left out. Of several clashes, you get the one whose highest number is lowest, then its next highest, and so on. If you remove the groups that `to_give_up_for` returns, yours is accepted, and none of them could then be added back. It returns a group only if that can't fit with yours and the older ones that are kept.

**Drops.** A drop takes just that item out of your list and out of each group, and leaves the rest in their order. The groups keep their numbers and names, and the next number stays. Each ordering that was allowed before is still allowed, with the item struck out. A drop fails exactly when the tree lacks the item.

**Failures and panics.** `new` fails only for a repeated item, and the questions fail only for an unknown one. The position in a failure is that of the first repeat, or of the group's first unknown item. Every call but `orderings` and `outline` is proved to end, and not to panic unless the stack or the memory runs out.

### Where the proofs stop
- Stet proves generic code for one type of item at a time. The rules above are proved for Int, Text and a record of a Text and an Int, except that those which compare two trees or two clashes are proved for Text alone. Other types run the same code, with no proof of their own.
- An index is an Int, so `ordering_at` and `orderings` can't get past the first 2^63 orderings. If there are more, a random index isn't a fair draw from them all. For that, make the choices yourself from `shape()`.
- The proofs that two trees give the same answers rely on Stet's model of a Set, in which two Sets are the same if they have the same items in the same order.
- Nothing is proved about time, memory or the depth of the stack.

## What's checked at run time
A call panics if it recurses too deep for the stack, and `orderings` would if its index ever overflowed. The package doesn't check its own answers as it runs.

## What's only tested
- An outline says what the shape is. tests/outline.tests reads outlines back.
- Each failure has the right message.
- Dropping an item that's in no group brings no new orderings.
- The time to add a group or read the tree grows in proportion to the items. pqtree.tests tries the public calls on 100,000 items, and the functions that walk the tree on 50,000 nested levels.
- A removal, a drop or a question takes under a second with 1,000 items and 1,000 small groups.
- A program that imports the package can be released, even with claims of its own, and the example above prints what's shown. The scripts in test/ try that from a new project.

Tests also try the proved rules, in case a claim is worded wrongly. tests/model.tests tries every group on every tree of up to six items, against a plain list of all the orderings, and random adds, removals, drops and questions against a search of every set of groups. tests/larger.tests tries the first ordering, the shape, the order of the list, removals, drops and the questions on random trees of up to 40 items. tests/records.tests has records as items, and test/large.sh runs 10,000 items.

## The code
pqtree.stet has the public calls. node.stet is the tree, reduce.stet rewrites it for a group, and rank.stet counts and indexes its orderings. roster.stet keeps the standing groups, replay.stet builds trees from them, obstacles.stet answers the two questions, and outline.stet writes outlines.

The claims about one call are in pqtree.stet, and terms.stet defines their words. proved.stet has the rules about several calls, and `allows_what_stands`, in proofs/standing.stet, states the first promise. layout.stet and meaning.stet define words for the inner modules' claims, and proofs/ has the lemmas. proofs/item_types.stet has the generic code proved for each of the three types of item.
