# Reviews

## 2027-01-08, at b0078e8
**No bug found.**

### What I tried
- 1,500 random histories of adds, names, removals, drops, copies and both questions, on 0 to 7 items, with empty groups, repeats and unknown items. All 223,562 answers of a built caller matched a separate brute-force model of README.md's rules, including the failures' messages.
- Releasing and running the README's example, and an importer that makes every call but `outline`, with 12 kinds of item. They included optionals, lists, tuples, arrays, a recursive variant and records with a `where`. I also released importers that have claims of their own, or `must only panic explicitly`.
- Outlines of empty, invisible, escaped and bracketed names, and of lists and records.
- Counts of 20 and 21 free items, indexes at the count and at both ends of an Int, and drops at positions 64 and 128.
- Times for chains, nested groups, 10,000 repeated groups, and a clash of ten placed early, late or all through 1,000 groups. They agree with README.md. The slowest call took 10 s, for a clash of 9,999 groups on 10,000 items.
- Nesting 100,000 deep natively, in `main` and in tasks, on a tree joined by hand in a scratch copy. As JavaScript, I tried 2,000 and 4,000 deep.

### For the owner to decide
README.md names each of these gaps, and the package does as it says.
1. **Should a drop let neighbors come apart?** This is the open question in NOTES.md. Take the items a, d, b, c, with groups {a, b} and {b, c}, so that `ordering()` is a, b, c, d. Drop b, and it's a, d, c, and the count goes from 4 to 6. So dropping one column can rearrange the others. The ticket's "the orderings are the ones that I had" gives a, c, d and 4, but SPEC.md's "exactly the orderings in which every accepted group is contiguous" gives 6. It isn't rare: 132 of my 1,553 random drops brought new orderings, and `drop_item` doesn't say when it happens.
2. **Is a fair random ordering wanted when there are too many to count?** A random index silently misses whole kinds of ordering. Take the items 0 to 23, with groups {0, …, 21} and {22, 23}. A quarter of the orderings end in 23, 22, but none of 10,000 random indexes gave one.
3. **Is the depth in JavaScript enough?** With the nested groups {0, 1}, {0, 1, 2} and so on, 2,000 levels work, and 4,000 run out of stack and panic. A real table is unlikely to come near that.

## 2027-01-08, at 3f285c1
**No bug found.** This second review looked where the first didn't.

### What I tried
- 150 random histories on 12 to 200 items, with groups mostly cut from a hidden ordering, names that were reused, and text such as NUL, a byte order mark and `__proto__`. A separate model that uses no PQ-tree agreed on every add, removal, drop, listing, count and question, including 57 counts between 2^53 and 2^63. The first, the last and a random ordering kept every group together.
- The same 66,941 calls through a wrapping package released for Python, JavaScript and WebAssembly. All three gave the same answers.
- Importers of other kinds: a server, a page with undo (in a test, not a browser), and a tool with a claim about a record that holds a tree. All release and work. `stet prove deps` passes in an importer, which has no copy of proofs/found/.
- 13 more kinds of item, including Decimal, Duration, Uuid, i128, Box, Frozen, distinct and ranged numbers, a table's cases, and records with private fields, a claim or their own text.
- Sharing: 20,000 copies of one tree edited on several threads and in tasks, 2,000 tasks competing for 1,000 names in a shared tree, and 40 saved versions while each item was dropped in turn.
- Long use: 2 million adds and removals on one tree peaked at 17 MB, and a million trees that were made, copied and emptied showed no leak.
- Sizes: with a million items and 20 large groups, a drop or a clash takes under 0.4 s. Dropping all 1,000 items of a chain takes 5 s. The 3,628,800 orderings of ten items are all different. As JavaScript and WebAssembly, a drop, a removal and both questions stay under a second with 1,000 items and 999 groups.

### For the owner to decide
The three questions above are still open. I have no new one, and add to two of them.
- **On 1, drops.** Putting a lost tie back isn't always as simple as README.md's "add {a, c}". Take the items a, b, x, c, d, e, with groups {a, b, x} and {x, c, d}, and drop x. Striking x from the orderings leaves 16, and the tree allows 24. Adding x's old neighbors {b, c} leaves only 4. The group that gives those 16 is {a, b, c, d}, which the user has to work out from the old shape.
- **On 3, depth.** WebAssembly, which README.md doesn't mention, holds fewer levels than JavaScript. Take the items 0 to n - 1 and the groups {0, 1}, {0, 1, 2} and so on up to n - 2, and add {0, n - 1}. As WebAssembly that works for n = 1,600 and panics for 1,800. As JavaScript it works for 2,500 and panics for 3,000. The panic closes the host's handle, so the host loses the tree. A real table is still unlikely to come near that.
