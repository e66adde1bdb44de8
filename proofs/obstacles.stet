// Why each step of the two searches keeps its answer right.

part of obstacles

spec fn narrows(root: Node, base: Node, entries: [Entry], item_count: Size) -> Bool {
  every layout: Layout {
    fits(root, layout) == (fits(base, layout) and keeps_all(layout, entries, item_count))
  }
}

spec fn has_offered(
  root: Node,
  refused: [Entry],
  base: Node,
  entries: [Entry],
  item_count: Size,
) -> Bool {
  opaque

  kept = entries_apart_from(entries, refused)
  is_selection(refused, entries)
    and narrows(root, base, kept, item_count)
    and none_fits(refused, base, kept, item_count)
}

proof fn one_is_kept(
  root: Node,
  narrowed: Node,
  refused: [Entry],
  base: Node,
  entries: [Entry],
  at: Size,
  item_count: Size,
) {
  require at < entries.size, narrows(narrowed, root, [entries[at]], item_count)
  claim if are_rising(entries) and has_offered(root, refused, base, entries[..at], item_count) {
    has_offered(narrowed, refused, base, entries[..at + 1], item_count)
  }
}

proof fn a_later_one_is_ignored(entries: [Entry], refused: [Entry], later: Entry) {
  require every entry in entries { entry.number < later.number }
  decreases entries.size
  claim identical(
    entries_apart_from(entries, refused + [later]),
    entries_apart_from(entries, refused),
  )

  if entries.size > 0 {
    a_later_one_is_ignored(entries[..entries.size - 1], refused, later)
  }
}

proof fn one_is_refused(
  root: Node,
  refused: [Entry],
  base: Node,
  entries: [Entry],
  at: Size,
  item_count: Size,
) {
  require at < entries.size, not can_keep(root, [entries[at]], item_count)
  claim if are_rising(entries) and has_offered(root, refused, base, entries[..at], item_count) {
    has_offered(root, refused + [entries[at]], base, entries[..at + 1], item_count)
  } by {
    kept = entries_apart_from(entries[..at], refused)
    last = entries[at]
    a_later_one_is_ignored(entries[..at], refused, last)
    prove identical(entries_apart_from(entries[..at + 1], refused + [last]), kept)
    prove identical(entries_below(kept, last.number), kept)
    prove not can_keep(base, kept + [last], item_count)
  }
}

proof fn one_is_to_blame(base: Node, entries: [Entry], item_count: Size) {
  require spans(base, item_count), entries.size <= 1, not can_keep(base, entries, item_count)
  claim is_first_clash(entries, base, entries, item_count)

  replay.fits_a_layout(base, item_count)
}

proof fn older_ones_may_clash(base: Node, older: [Entry], newer: [Entry], item_count: Size) {
  require are_rising(older + newer)
  claim every blamed: List<Entry> {
    if is_first_clash(blamed, base, older, item_count) {
      is_first_clash(blamed, base, older + newer, item_count)
    }
  }
}

proof fn older_ones_are_below(older: [Entry], newer: [Entry]) {
  require are_rising(older + newer)
  claim every a in older {
    every b in newer { a.number < b.number }
  }
}

proof fn halves_clash(
  rest: [Entry],
  blamed: [Entry],
  base: Node,
  with_older: Node,
  with_blamed: Node?,
  older: [Entry],
  newer: [Entry],
  item_count: Size,
) {
  require are_rising(older + newer), narrows(with_older, base, older, item_count)
  require is_first_clash(blamed, with_older, newer, item_count)
  require match with_blamed {
    some(root) =>
      narrows(root, base, blamed, item_count) and is_first_clash(rest, root, older, item_count)
    none => rest.size == 0 and not can_keep(base, blamed, item_count)
  }

  claim is_first_clash(rest + blamed, base, older + newer, item_count)

  older_ones_are_below(older, newer)
  prove every a in rest {
    every b in newer { a.number < b.number }
  }

  prove every a in older {
    every b in blamed { a.number < b.number }
  }

  prove every a in rest {
    every b in blamed { a.number < b.number }
  }

  prove is_selection(rest + blamed, older + newer)
  prove not can_keep(base, rest + blamed, item_count)
  prove every entry in blamed {
    can_keep(
      base,
      entries_below(older + newer, entry.number) + entries_above(rest + blamed, entry.number),
      item_count,
    )
  } by {
    prove identical(
      entries_below(older + newer, entry.number),
      older + entries_below(newer, entry.number),
    )
    prove identical(entries_above(rest + blamed, entry.number), entries_above(blamed, entry.number))
  }

  prove every entry in rest {
    can_keep(
      base,
      entries_below(older + newer, entry.number) + entries_above(rest + blamed, entry.number),
      item_count,
    )
  } by {
    prove identical(entries_below(older + newer, entry.number), entries_below(older, entry.number))
    prove identical(
      entries_above(rest + blamed, entry.number),
      entries_above(rest, entry.number) + blamed,
    )
  }
}
