# Notes

## Open questions
- SPEC.md doesn't say when a count is "too large". Here that's any count that doesn't fit in an Int, which is above 2^63 - 1. Twenty items with no groups can be counted, and twenty-one can't.
- SPEC.md doesn't say how many items there may be. Here every group visits the whole tree, so about as many groups as items take a few seconds for 10,000 items, and up to 40 s or so for 30,000. That suits columns, shelves and chapters. Are much larger lists wanted? They'd need a tree that's edited in place, as in Booth and Lueker's paper, and new proofs for it.

## Rules that must always hold
1. No ordering that I'm given splits a group that was accepted.
2. Every ordering has each of my items exactly once.
3. No ordering is lost: if it keeps all the accepted groups together, the tree allows it.
4. My group is refused only if no ordering could keep it together along with the accepted ones.
5. A refusal leaves the tree as it was.
6. A count is exact, or I'm told that it's too large.
7. The list has every allowed ordering, and has none twice.

## Other rules
- A group is a set, so naming an item twice in it is the same as naming it once.
- A group of no items or of one is always accepted, provided that its item is known.
- An unknown item is reported before any conflict. The position is that of the first unknown item in the group, or for `DuplicateItem` of the first repeat, counting from 0.
- An ordering and its reverse are two orderings.
- A tree of no items allows one ordering, which is empty.
- The list starts with `ordering()`. The rest are in no promised order, but it's the same for the same list of items and the same accepted groups, whichever way the groups came.
- An outline quotes an item whose text is empty, or has white space, a bracket, a parenthesis, a double quote or a character that's unsafe to print. Inside the quotes, `"` and `\` get a backslash, and an unsafe character is written by its number, so a line break is `\u{a}`.
