// Finds the standing groups that are in a proposed group's way. Each search starts from `base`, a
// tree that already keeps the proposed group together.

import ./node { Node }
import ./replay { narrow }
import ./roster { Entry }

// Offers the groups in turn, and returns those that don't fit with the ones kept so far.
pub fn misfits(base: Node, entries: [Entry], item_count: Size) -> List<Entry> {
  var root = base, refused = List<Entry>()
  for entry in entries {
    match narrow(root, entry.members, item_count) {
      some(narrowed) => root = narrowed
      none => refused.push(entry)
    }
  }

  refused
}
