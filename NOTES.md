# Notes

## Open questions
**Should items stay tied together by one that's been dropped?** The ticket says that after a drop "the orderings are the ones that I had, without that item". That can clash with rules 3, 4 and 8, and with SPEC.md's "exactly the orderings in which every accepted group is contiguous". Take items a to d, with groups {a, b} and {b, c}, and drop b. Striking b out of the orderings leaves 4, all with a next to c. But the groups are now {a} and {c}, which all 6 orderings keep together, and {a, d} and {c, d} together would be refused with no standing group to blame.

The rules win, so the tree allows all 6. Every ordering that I had is still there without the item, and there are more only where the groups that are left don't rule them out. All the ticket's cases come out as written. To keep a next to c, add {a, c}. If the owner wants such ties kept, they need groups of their own, or else those rules have to change.

## Rules that must always hold
1. No ordering that I'm given splits a standing group, which is one that was accepted and hasn't been removed.
2. Every ordering has each of my items exactly once.
3. No ordering is lost: if it keeps all the standing groups together, the tree allows it.
4. My group is refused only if no ordering could keep it together along with the standing ones.
5. A refusal, a question, a removal that finds no such group, or a drop that finds no such item leaves the tree as it was.
6. A count is exact, or I'm told that it's too large, which means above 2^63 - 1.
7. The list has every allowed ordering, and has none twice.
8. After any adds, removals and drops, the shape, the count and the ordering at each index are those of a new tree given the same items and only the standing groups.
9. Each accepted group gets the next number, from 1. A tree never reuses or shifts a number.
10. No two standing groups have the same name.
11. A clash is real, and blames no group needlessly.
12. If I remove what I'm told to give up, my group is accepted, and none of the removed ones could then be added back.
13. A dropped item is in no ordering and no group, and every other item is still there.
14. Dropping an item changes no group's number or name.

## Other rules
- A group is a set, so naming an item twice in it is the same as naming it once.
- A group of no items or of one is always accepted, provided that its item is known.
- An unknown item is reported before any conflict. The position is that of the first unknown item in the group, or for `DuplicateItem` of the first repeat, counting from 0.
- The empty text is a name like any other, and isn't the same as having no name. A name such as "2" has nothing to do with group 2.
- `add_group` returns nothing. Its group's number is the last in the listing.
- An ordering and its reverse are two orderings.
- A tree of no items allows one ordering, which is empty.
- The list starts with `ordering()`. The rest are in no promised order, but it's the same for the same list of items and the same standing groups, whichever way the groups came.
- An outline quotes an item whose text is empty, or has white space, a bracket, a parenthesis, a double quote or a character that's unsafe to print. Inside the quotes, `"` and `\` get a backslash, and an unsafe character is written by its number, so a line break is `\u{a}`.
- Every group visits the whole tree. The owner has settled that this is fast enough, and that longer lists of items aren't wanted.
