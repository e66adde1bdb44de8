// Why a tree's shape stands for the same orderings as the tree.

part of pqtree

proof fn leaves_of_children<T: Equal + Owned>(shapes: [Shape<T>], nodes: [Node], items: [T]) {
  require shapes.size == nodes.size
  require every at in 0..shapes.size { names(shapes[at].leaves(), items_in(nodes[at]), items) }
  decreases shapes.size
  claim names(shapes.flat_map(child => child.leaves()), items_of(nodes), items)

  if shapes.size > 0 {
    last = shapes.size - 1
    leaves_of_children(shapes[..last], nodes[..last], items)
  }
}

proof fn leaves_are_named<T: Equal + Owned>(shape: Shape<T>, tree: Node, items: [T]) {
  require depicts(shape, tree, items)
  claim names(shape.leaves(), items_in(tree), items)

  if tree is :branch(branch) and shape is :any_order(shapes) | :reversible(shapes) {
    nodes = branch.children
    prove every at in 0..shapes.size { names(shapes[at].leaves(), items_in(nodes[at]), items) } by {
      leaves_are_named(shapes[at], nodes[at], items)
    }

    leaves_of_children(shapes, nodes, items)
  }
}

proof fn obeying_is_fitting<T: Equal + Owned>(
  shape: Shape<T>,
  tree: Node,
  items: [T],
  ordering: [T],
) {
  require depicts(shape, tree, items)
  claim obeys(ordering, shape) == fits(tree, layout_of(ordering, items))

  if tree is :branch(branch) and shape is :any_order(shapes) | :reversible(shapes) {
    nodes = branch.children
    layout = layout_of(ordering, items)
    prove every at in 0..shapes.size { obeys(ordering, shapes[at]) == fits(nodes[at], layout) } by {
      obeying_is_fitting(shapes[at], nodes[at], items, ordering)
    }

    prove every i in 0..shapes.size {
      every j in 0..shapes.size {
        is_ahead(shapes[i], shapes[j], ordering)
          == layout.precedes(items_in(nodes[i]), items_in(nodes[j]), true)
      }
    } by {
      leaves_are_named(shapes[i], nodes[i], items)
    }

    all_obey = every child in shapes { obeys(ordering, child) }
    prove all_obey == every child in nodes { fits(child, layout) }
    prove is_pile(nodes, layout) == (all_obey and are_apart(shapes, ordering))
    prove is_row(nodes, layout, true) == (all_obey and go_forward(shapes, ordering))
    prove is_row(nodes, layout, false) == (all_obey and go_backward(shapes, ordering))
  }
}

proof fn children_are_enough<T: Equal + Owned>(shape: Shape<T>, tree: Node, items: [T]) {
  require depicts(shape, tree, items)
  claim shape.has_enough_children()

  if tree is :branch(branch) and shape is :any_order(shapes) | :reversible(shapes) {
    prove every at in 0..shapes.size { shapes[at].has_enough_children() } by {
      children_are_enough(shapes[at], branch.children[at], items)
    }
  }
}

proof fn shape_allows_the_same<T: Key + Copy + Owned>(tree: PqTree<T>, shape: Shape<T>) {
  require tree.root is some(root) and depicts(shape, root, tree.item_list())
  claim tree.item_list().size > 0
  claim shape.has_enough_children() and shape.leaves() == tree.stored_ordering()
  claim every ordering: List<T> { shape.allows(ordering) == tree.allows(ordering) }

  if tree.root is some(root) {
    items = tree.item_list()
    meaning.has_an_item(root)
    stored_ordering_is_allowed(tree)
    leaves_are_named(shape, root, items)
    children_are_enough(shape, root, items)
    prove every ordering: List<T> { shape.allows(ordering) == tree.allows(ordering) } by {
      obeying_is_fitting(shape, root, items, ordering)
    }
  }
}
