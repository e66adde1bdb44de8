// The standing groups of a tree. Like the tree, it knows each item only by its number.

import bitset { BitSet }

// Deeply nested groups have very many members between them, so each takes just a bit. Copies of a
// tree share them.
pub data Entry { number: Int, name: Text?, members: Frozen<BitSet> }

// `retired` has the numbers of the groups that were removed. A counter would be smaller, but could
// overflow, and importers rest their own claims on the one that adding a group never panics.
pub type Roster { pub readonly entries: List<Entry>, names: Set<Text>, retired: List<Int> }
  claim are_rising(@entries)
  claim every entry in @entries { 1 <= entry.number <= @entries.size + @retired.size }
  claim every name: Text {
    @names.has(name) == any entry in @entries { entry.name == name }
  }
  claim every j in 0..@entries.size {
    every i in 0..j {
      @entries[i].name is none or @entries[i].name != @entries[j].name
    }
  }

pub fn Roster.new() -> Roster { Roster { entries: [], names: Set(), retired: [] } }

pub fn Roster.next_number(self) -> Int { @entries.size + @retired.size + 1 }

pub fn Roster.has_name(self, name: Str) -> Bool {
  claim result == any entry in @entries { entry.name == name }

  @names.has(name)
}

// Returns the new group's number.
pub fn Roster.add(edit self, name: Str?, take members: BitSet) -> Int {
  claim result == (old self).next_number() and @has_added(old self, name, old members)

  number = @next_number()

  // The claims rule out this panic. A `proved require` would give every importer more to prove.
  if name is some(text) and not @names.add(text) { panic("a name in use has been refused") }
  @entries.push(Entry { number, name, members: Frozen.of(members) })
  number
}

pub fn Roster.remove_at(edit self, at: Size) {
  require at < @entries.size

  entry = @entries.remove(at)
  if entry.name is some(name) { @names.swap_remove(name) }
  @retired.push(entry.number)
}

// Takes an item out of every group. The items after it move down one, as they do in the user's
// list.
pub fn Roster.drop_item(edit self, dropped: Size) {
  claim are_struck(@entries, old @entries, dropped) and @next_number() == (old self).next_number()

  @entries =
    @entries.map(entry => Entry { ..entry, members: Frozen.of(strike(entry.members, dropped)) })
}

fn strike(members: BitSet, dropped: Size) -> BitSet {
  claim is_struck(result, members, dropped)

  var left = BitSet.new()
  positions = members.list()
  for at, position in positions {
    invariant every kept: Int {
      left.has(kept) == any done in positions[..at] { done == former(kept, dropped) }
    }

    if position < dropped {
      left.add(position)
    } else if position > dropped {
      left.add(position - 1)
    }
  }

  left
}

// The claims here and in pqtree.stet are written in terms of these definitions.

pub spec fn Roster.has_added(self, before: Roster, name: Str?, members: BitSet) -> Bool {
  @next_number() == before.next_number() + 1
    and @entries.last() is some(added)
    and identical(@entries, before.entries + [added])
    and added.number == before.next_number()
    and added.name == name
    and identical(added.members.value, members)
}

pub spec fn are_rising(entries: [Entry]) -> Bool {
  every j in 0..entries.size {
    every i in 0..j { entries[i].number < entries[j].number }
  }
}

pub spec fn is_below(members: BitSet, end: Int) -> Bool {
  every position: Int {
    if members.has(position) { 0 <= position < end }
  }
}

pub spec fn have_members_below(entries: [Entry], end: Int) -> Bool {
  opaque

  every entry in entries { is_below(entry.members, end) }
}

// The position that an item had before another was dropped.
pub spec fn former(position: Int, dropped: Int) -> Int {
  if position < dropped { position } else { position + 1 }
}

pub spec fn is_struck(left: BitSet, members: BitSet, dropped: Int) -> Bool {
  every position: Int {
    left.has(position) == (position < Int.max_value() and members.has(former(position, dropped)))
  }
}

pub spec fn are_struck(after: [Entry], before: [Entry], dropped: Int) -> Bool {
  after.size == before.size and every at in 0..after.size {
    after[at].number == before[at].number
      and after[at].name == before[at].name
      and is_struck(after[at].members, before[at].members, dropped)
  }
}
