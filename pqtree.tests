test "a new tree has the items in the order that they were given" {
  tree = PqTree<Text>.new(["name", "city", "age"])
  expect tree.ordering() == ["name", "city", "age"]
  expect tree.shape() == :any_order([:item("name"), :item("city"), :item("age")])
  expect tree.outline() == "(name city age)"
}

test "a tree may have one item, or none" {
  expect PqTree<Int>.new([7]).shape() == :item(7)
  expect PqTree<Int>.new([7]).ordering() == [7]
  expect PqTree<Int>.new([]).shape() is none
  expect PqTree<Int>.new([]).ordering().is_empty()
  expect PqTree<Int>.new([]).outline() == ""
}

test "an item can't be given twice" {
  expect PqTree<Text>.new(["a", "b", "a", "b"]) fails DuplicateItem { position: 2 }
}
