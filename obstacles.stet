// Finds the standing groups that are in a proposed group's way. Each search starts from `base`, a
// tree that already keeps the proposed group together.

import ./layout as layouts { Layout }
import ./meaning { fits }
import ./node { Node }
import ./replay { keeps_all, narrow, narrow_by_all, spans }
import ./roster { Entry, are_rising }

part proofs/obstacles

// Offers the groups in turn, and returns those that don't fit with the ones kept so far.
pub fn misfits(base: Node, entries: [Entry], item_count: Size) -> List<Entry> {
  proved require spans(base, item_count)
  claim if are_rising(entries) { are_misfits(result, base, entries, item_count) }

  var root = base, refused = List<Entry>()
  for at, entry in entries {
    invariant if are_rising(entries) { has_offered(root, refused, base, entries[..at], item_count) }

    match narrow(root, entry.members, item_count) {
      some(narrowed) => {
        proof one_is_kept(root, narrowed, refused, base, entries, at, item_count)
        root = narrowed
      }
      none => {
        proof one_is_refused(root, refused, base, entries, at, item_count)
        refused.push(entry)
      }
    }
  }

  proof replay.fits_a_layout(root, item_count)
  refused
}

// Of some groups that can't all fit, returns the clash whose highest number is lowest, then its
// next highest, and so on.
//
// This is Junker's QuickXplain. Each level of halving adds a group at most once, so a clash of a
// thousand groups takes about ten passes over them, and not a pass for each.
pub fn clash(base: Node, entries: [Entry], item_count: Size) -> List<Entry> {
  proved require spans(base, item_count)
  decreases entries.size

  spec is_stuck = are_rising(entries) and not can_keep(base, entries, item_count)
  claim if is_stuck { is_first_clash(result, base, entries, item_count) }

  proof if is_stuck and entries.size <= 1 { one_is_to_blame(base, entries, item_count) }
  if entries.size <= 1 { return entries }

  older = entries[..entries.size / 2]
  newer = entries[entries.size / 2..]

  // If the older half clashes by itself, its first clash is the first of them all.
  proof if is_stuck { older_ones_may_clash(base, older, newer, item_count) }
  with_older = narrow_by_all(base, older, item_count) else return clash(base, older, item_count)

  // A newer group is blamed only if it's needed even with all the older ones.
  blamed = clash(with_older, newer, item_count)
  with_blamed = narrow_by_all(base, blamed, item_count)
  rest: List<Entry> = if with_blamed is some(root) { clash(root, older, item_count) } else { [] }
  proof if is_stuck {
    halves_clash(rest, blamed, base, with_older, with_blamed, older, newer, item_count)
  }

  rest + blamed
}

// The claims above are written in terms of these definitions.

// The tree allows a layout that keeps each of these groups together.
pub spec fn can_keep(base: Node, entries: [Entry], item_count: Size) -> Bool {
  any layout: Layout {
    fits(base, layout) and keeps_all(layout, entries, item_count)
  }
}

pub spec fn is_selection(chosen: [Entry], entries: [Entry]) -> Bool {
  are_rising(chosen) and every entry in chosen {
    any other in entries { identical(entry, other) }
  }
}

// These three do for a roster's entries what `below`, `above` and `apart_from` in terms.stet do for
// the user's groups, whose type of item the searches don't know. proofs/asking.stet shows that each
// pair agrees.

pub spec fn entries_below(entries: [Entry], number: Int) -> [Entry] {
  entries.filter(entry => entry.number < number)
}

pub spec fn entries_above(entries: [Entry], number: Int) -> [Entry] {
  entries.filter(entry => entry.number > number)
}

pub spec fn entries_apart_from(entries: [Entry], chosen: [Entry]) -> [Entry] {
  entries.filter(entry => not chosen.any(other => other.number == entry.number))
}

// Without any one of the blamed groups, those above it fit along with all that are below it.
pub spec fn is_first_clash(
  blamed: [Entry],
  base: Node,
  entries: [Entry],
  item_count: Size,
) -> Bool {
  is_selection(blamed, entries)
    and not can_keep(base, blamed, item_count)
    and every entry in blamed {
      can_keep(
        base,
        entries_below(entries, entry.number) + entries_above(blamed, entry.number),
        item_count,
      )
    }
}

pub spec fn are_misfits(refused: [Entry], base: Node, entries: [Entry], item_count: Size) -> Bool {
  is_selection(refused, entries)
    and can_keep(base, entries_apart_from(entries, refused), item_count)
    and none_fits(refused, base, entries_apart_from(entries, refused), item_count)
}

// No refused group fits along with the kept ones that are below it.
spec fn none_fits(refused: [Entry], base: Node, kept: [Entry], item_count: Size) -> Bool {
  every entry in refused {
    not can_keep(base, entries_below(kept, entry.number) + [entry], item_count)
  }
}
