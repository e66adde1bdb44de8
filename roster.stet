// The standing groups of a tree. Like the tree, it knows each item only by its number.

import bitset { BitSet }

// Deeply nested groups have very many members between them, so each takes just a bit. Copies of a
// tree share them.
pub data Entry { number: Int, name: Text?, members: Frozen<BitSet> }

pub type Roster { pub readonly entries: List<Entry>, names: Set<Text> }

pub fn Roster.new() -> Roster { Roster { entries: [], names: Set() } }

pub fn Roster.next_number(self) -> Int { @entries.size + 1 }

pub fn Roster.has_name(self, name: Str) -> Bool { @names.has(name) }

// Returns the new group's number.
pub fn Roster.add(edit self, name: Str?, take members: BitSet) -> Int {
  number = @next_number()
  if name is some(text) { @names.add(text) }
  @entries.push(Entry { number, name, members: Frozen.of(members) })
  number
}
