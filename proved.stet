// Rules about several calls, in a user's terms, which don't depend on how a tree works inside.
// This file has no "pub module" line, so the package's users can't import it.

import ./pqtree { PqTree, is_contiguous }

pub type Group = List<Text>

// A tree that has been offered some groups, with those that it accepted and those that conflicted.
pub data History { tree: PqTree<Text>, accepted: List<Group> = [], conflicting: List<Group> = [] }

spec fn is_solution(ordering: [Text], items: [Text], groups: [Group]) -> Bool {
  is_permutation(ordering, items) and every group in groups { is_contiguous(group, ordering) }
}

spec fn History.is_exact(self, items: [Text]) -> Bool {
  every ordering: List<Text> {
    @tree.allows(ordering) == is_solution(ordering, items, @accepted)
  }
}

spec fn History.is_fair(self) -> Bool {
  every group in @conflicting {
    every ordering: List<Text> {
      not (@tree.allows(ordering) and is_contiguous(group, ordering))
    }
  }
}

// Whatever groups are offered, the tree allows just the orderings that keep the accepted ones
// together, and none of those would have kept a conflicting one together.
pub fn offer_all(items: [Text], groups: [Group]) -> History {
  claim if succeeds { result.is_exact(items) and result.is_fair() }

  var history = History { tree: PqTree<Text>.new(items) }
  for group in groups {
    history.tree.add_group(group) catch refusal {
      if refusal is :conflict { history.conflicting.push(group) }
      continue
    }

    history.accepted.push(group)
  }

  history
}

// No ordering that's handed out splits an accepted group, or loses or repeats an item.
pub proof fn orderings_are_solutions(history: History, items: [Text], index: Int) {
  require history.is_exact(items)
  claim is_solution(history.tree.ordering(), items, history.accepted)
  claim if history.tree.ordering_at(index) is some(ordering) {
    is_solution(ordering, items, history.accepted)
  }
}

// Every solution is listed, at an index below the count.
pub proof fn no_solution_is_lost(history: History, items: [Text], ordering: List<Text>) {
  require history.is_exact(items), is_solution(ordering, items, history.accepted)

  spec index = history.tree.index_of(ordering)
  claim if history.tree.count() returns count {
    0 <= index < count and history.tree.ordering_at(index) == some(ordering)
  }
}

pub proof fn no_ordering_is_listed_twice(tree: PqTree<Text>, a: Int, b: Int) {
  claim if a != b and tree.ordering_at(a) is not none { tree.ordering_at(a) != tree.ordering_at(b) }
}
