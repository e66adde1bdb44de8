// Connects striking an item out of the user's lists to striking its number out of the roster.

part of pqtree

proof fn struck_members_are_below(after: [Entry], before: [Entry], dropped: Size, end: Size) {
  require dropped < end, are_struck(after, before, dropped), have_members_below(before, end)
  claim have_members_below(after, end - 1)
}

proof fn one_key_is_gone<T: Key + Copy + Owned>(after: Set<T>, before: Set<T>, item: T, at: Size) {
  require before.position(item) == some(at)
  require after.items() == before.items().filter(entry => entry.key != item)
  claim after.keys() == before.keys().without(at) and after.size == before.size - 1

  entries = before.items()
  prove entries == entries[..at] + [entries[at]] + entries[at + 1..]
  filter_all(entries[..at], entry => entry.key != item)
  filter_all(entries[at + 1..], entry => entry.key != item)
  prove after.items() == entries.without(at)
}
