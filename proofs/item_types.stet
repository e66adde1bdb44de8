// Generic code is proved only for the types that it's called with, and a user's items may be
// records. So this makes every call that has a claim, for each type of item that README.md names.
// It never runs. A new generic call or rule has to be called from here too.

part of proved

pub data Book { title: Text, volume: Int }

pub fn prove_for_ints(edit tree: PqTree<Int>, items: [Int], group: [Int]) {
  call_everything(edit tree, items, group)
}

pub fn prove_for_texts(edit tree: PqTree<Text>, items: [Text], group: [Text]) {
  call_everything(edit tree, items, group)
}

pub fn prove_for_books(edit tree: PqTree<Book>, items: [Book], group: [Book]) {
  call_everything(edit tree, items, group)
}

fn call_everything<T: Key + Copy + Owned>(edit tree: PqTree<T>, items: [T], group: [T]) {
  _ = call_readers(items, group)
  _ = tree.clash_with(group)
  _ = make_room(edit tree, group)
  _ = try_out(edit tree, "trial", group)
  for item in group { drop_one(edit tree, item) }
}

pub data Answers<T: Owned> { ordering: List<T>, listed: List<T>?, count: Int?, shape: Shape<T>? }

// Makes a tree, adds a group, and reads the orderings in each way.
fn call_readers<T: Key + Copy + Owned>(items: [T], group: [T]) -> Answers<T> {
  claim if succeeds {
    is_permutation(result.ordering, items)
      and is_contiguous(group, result.ordering)
      and result.listed == some(result.ordering)
      and if result.shape is some(shape) { shape.leaves() == result.ordering }
  }

  var tree = PqTree<T>.new(items)
  tree.add_group(group)

  // These steps are here only so that the lemmas are proved for T.
  proof {
    pqtree.orderings_determine_tree(tree, tree)
    pqtree.allows_what_stands(tree)
  }

  var orderings = tree.orderings()
  count: Int? = some(tree.count()) catch _ { none }
  Answers { ordering: tree.ordering(), listed: orderings.next(), count, shape: tree.shape() }
}
