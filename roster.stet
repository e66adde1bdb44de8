// The standing groups of a tree. Like the tree, it knows each item only by its number.

import bitset { BitSet }

// Deeply nested groups have very many members between them, so each takes just a bit. Copies of a
// tree share them.
pub data Entry { number: Int, members: Frozen<BitSet> }

pub type Roster { pub readonly entries: List<Entry> }

pub fn Roster.new() -> Roster { Roster { entries: [] } }

pub fn Roster.next_number(self) -> Int { @entries.size + 1 }

pub fn Roster.add(edit self, take members: BitSet) {
  @entries.push(Entry { number: @next_number(), members: Frozen.of(members) })
}
