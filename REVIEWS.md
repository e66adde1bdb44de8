# Reviews

## 2027-01-08, at b0078e8
**No bug found.**

### What I tried
- 1,500 random histories of adds, names, removals, drops, copies and both questions, on 0 to 7 items, with empty groups, repeats and unknown items. All 223,562 answers of a built caller matched a separate brute-force model of README.md's rules, including the failures' messages.
- Releasing and running the README's example, and an importer that makes every call but `outline`, with 12 kinds of item. They included optionals, lists, tuples, arrays, a recursive variant and records with a `where`. I also released importers that have claims of their own, or `must only panic explicitly`.
- Outlines of empty, invisible, escaped and bracketed names, and of lists and records.
- Counts of 20 and 21 free items, indexes at the count and at both ends of an Int, and drops at positions 64 and 128.
- Times for chains, nested groups, 10,000 repeated groups, and a clash of ten placed early, late or all through 1,000 groups. They agree with README.md. The slowest call took 10 s, for a clash of 9,999 groups on 10,000 items.
- Nesting 100,000 deep natively, in `main` and in tasks, on a tree joined by hand in a scratch copy. As JavaScript, I tried 2,000 and 4,000 deep.

### For the owner to decide
README.md names each of these gaps, and the package does as it says.
1. **Should a drop let neighbors come apart?** This is the open question in NOTES.md. Take the items a, d, b, c, with groups {a, b} and {b, c}, so that `ordering()` is a, b, c, d. Drop b, and it's a, d, c, and the count goes from 4 to 6. So dropping one column can rearrange the others. The ticket's "the orderings are the ones that I had" gives a, c, d and 4, but SPEC.md's "exactly the orderings in which every accepted group is contiguous" gives 6. It isn't rare: 132 of my 1,553 random drops brought new orderings, and `drop_item` doesn't say when it happens.
2. **Is a fair random ordering wanted when there are too many to count?** A random index silently misses whole kinds of ordering. Take the items 0 to 23, with groups {0, …, 21} and {22, 23}. A quarter of the orderings end in 23, 22, but none of 10,000 random indexes gave one.
3. **Is the depth in JavaScript enough?** With the nested groups {0, 1}, {0, 1, 2} and so on, 2,000 levels work, and 4,000 run out of stack and panic. A real table is unlikely to come near that.
