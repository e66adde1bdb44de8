// Finds the standing groups that are in a proposed group's way. Each search starts from `base`, a
// tree that already keeps the proposed group together.

import ./node { Node }
import ./replay { narrow, narrow_by_all, spans }
import ./roster { Entry }

// Offers the groups in turn, and returns those that don't fit with the ones kept so far.
pub fn misfits(base: Node, entries: [Entry], item_count: Size) -> List<Entry> {
  proved require spans(base, item_count)
  claim every entry in result {
    any other in entries { identical(entry, other) }
  }

  var root = base, refused = List<Entry>()
  for entry in entries {
    invariant spans(root, item_count)

    match narrow(root, entry.members, item_count) {
      some(narrowed) => root = narrowed
      none => refused.push(entry)
    }
  }

  refused
}

// Of some groups that can't all fit, returns the clash whose highest number is lowest, then its
// next highest, and so on.
//
// This is Junker's QuickXplain. Each level of halving adds a group only a few times, so even a
// clash of all the groups takes a few dozen passes over them, and not one pass for each.
pub fn clash(base: Node, entries: [Entry], item_count: Size) -> List<Entry> {
  proved require spans(base, item_count)
  claim every entry in result {
    any other in entries { identical(entry, other) }
  }

  decreases entries.size

  if entries.size <= 1 { return entries }
  older = entries[..entries.size / 2]
  newer = entries[entries.size / 2..]
  with_older = narrow_by_all(base, older, item_count) else return clash(base, older, item_count)

  // A newer group is blamed only if it's needed even with all the older ones.
  blamed = clash(with_older, newer, item_count)
  with_blamed = narrow_by_all(base, blamed, item_count) else return blamed
  clash(with_blamed, older, item_count) + blamed
}
