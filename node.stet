// The tree itself. It knows each item only by its position in the user's list, counting from 0.
//
// Throughout the package, an item has a *position* in a list and a *place* in a layout, a group has
// a *number*, and an ordering has an *index*.

import ./meaning { first_in, is_join, is_lowest_first }

// A branch never changes once it's built, so a rewritten tree shares the parts that it didn't
// touch.
pub type Node = item(Size) | branch(Frozen<Branch>)

// These are the P-nodes and the Q-nodes of the literature.
pub type Kind = any_order | reversible

pub type Branch { pub readonly kind: Kind, pub readonly children: List<Node>, first_item: Size }
  where children.size >= 2
  // Two children can only be swapped, and there's just one way to write that.
  claim if @kind is :reversible { @children.size >= 3 }
  claim @first_item == first_in(@children[0])
  claim is_lowest_first(@kind, @children)

// Puts some nodes under one branch, or returns the node itself if there's only one.
//
// Of the orders that the branch allows, it stores the one that's first in dictionary order, going
// by the items' positions. So the leaves read as the first ordering, however the groups arrived.
pub fn join(kind: Kind, take children: List<Node>) -> Node {
  require children.size > 0
  proved require if kind is :reversible { children.size != 2 }
  claim is_join(result, kind, old children)

  spec given = children
  if children.size == 1 { return children[0] }

  match kind {
    :any_order => children.sort_by(child => child.first_item())
    :reversible => if children[0].first_item() > children[children.size - 1].first_item() {
      children.reverse()
    }
  }

  first_item = children[0].first_item()
  tree = Node.branch(Frozen.of(Branch { kind, children, first_item }))
  proof meaning.join_rearranged(tree, kind, given)
  tree
}

fn Node.first_item(self) -> Size {
  claim result == first_in(self)

  match self {
    :item(position) => position
    :branch(branch) => branch.first_item
  }
}
