# Notes

## Rules that must always hold
A *standing* group is one that was accepted and hasn't been removed.

1. The tree allows exactly the orderings that have each of my items once and keep every standing group together. I'm never given any other, and the list has each of those once.
2. My group is refused for a conflict only if no ordering could keep it together along with the standing ones.
3. A refusal, a question, a removal that finds no such group, or a drop that finds no such item leaves the tree as it was.
4. A count is exact, or I'm told that it's too large, which means above 2^63 - 1.
5. After any adds, removals and drops, the shape, the count and the ordering at each index are those of a new tree given the same items and only the standing groups, in whatever order those groups come.
6. Each accepted group gets the next number, from 1. A tree never reuses or shifts a number.
7. No two standing groups have the same name.
8. A clash is real, and blames no group needlessly.
9. If I remove what I'm told to give up, my group is accepted, and none of the removed ones could then be added back.
10. A dropped item is in no ordering and no group. Every other item is still there, and every group keeps its number and its name.

## Other rules
- A group is a set, so naming an item twice in it is the same as naming it once.
- A group of no items, or of one known item, never conflicts.
- An unknown item is reported before any conflict. The position is that of the first unknown item in the group, or for `DuplicateItem` of the first repeat, counting from 0.
- The empty text is a name like any other, and isn't the same as having no name. A name such as "2" has nothing to do with group 2.
- An ordering and its reverse are two orderings.
- A tree of no items allows one ordering, which is empty.
- After the first, the orderings are listed in no promised order.
- An outline quotes an item whose text is empty, or has white space, a bracket, a parenthesis, a double quote or a character that's unsafe to print. Inside the quotes, `"` and `\` get a backslash, and an unsafe character is written by its number, so a line break is `\u{a}`.
