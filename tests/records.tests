// Uses records as items, through the package's public calls.

import pqtree { DuplicateItem, NoSuchItem, PqTree }

data Book { title: Text, volume: Int }

Book is Shown {
  fn text(self) -> Text { "{@title}{@volume}" }
}

fn book(title: Str, volume: Int) -> Book { Book { title, volume } }

test "records that differ in any field are different items" {
  var shelf = PqTree<Book>.new([book("Emma", 2), book("Dune", 2), book("Emma", 1), book("Dune", 1)])
  shelf.add_group([book("Emma", 1), book("Emma", 2)])
  shelf.add_group([book("Dune", 1), book("Emma", 1)])
  expect shelf.add_group([book("Emma", 1), book("Dune", 2)]) fails :conflict
  expect shelf.add_group([book("Emma", 1), book("Emma", 3)]) fails :unknown_item(1)
  expect shelf.add_group([book("Ulysses", 1)]) fails :unknown_item(0)

  expect shelf.ordering() == [book("Emma", 2), book("Emma", 1), book("Dune", 1), book("Dune", 2)]
  expect shelf.count() == 4
  expect shelf.outline() == "([Emma2 Emma1 Dune1] Dune2)"
  expect shelf.orderings().map(ordering => "{ordering}").sorted() == [
    "[Dune1, Emma1, Emma2, Dune2]",
    "[Dune2, Dune1, Emma1, Emma2]",
    "[Dune2, Emma2, Emma1, Dune1]",
    "[Emma2, Emma1, Dune1, Dune2]",
  ]
}

test "a drop takes just the record whose fields are all equal" {
  var shelf = PqTree<Book>.new([book("Emma", 2), book("Dune", 1), book("Emma", 1)])
  expect shelf.drop_item(book("Dune", 2)) fails NoSuchItem {}
  shelf.drop_item(book("Emma", 2))
  expect shelf.outline() == "(Dune1 Emma1)"
}

test "records whose fields are all equal are the same item" {
  books = [book("Emma", 1), book("Emma", 2), book("Emma", 1)]
  expect PqTree<Book>.new(books) fails DuplicateItem { position: 2 }
}

type Chapter { path: List<Int>, title: Text? }

test "an item needn't be printable, ordered or public" {
  chapters = List.filled_by(3, number => Chapter { path: [1, number], title: none })
  var tree = PqTree<Chapter>.new(chapters)
  tree.add_group([chapters[2], chapters[0]])
  expect tree.ordering() == [chapters[0], chapters[2], chapters[1]]
}

data Spine { title: Text, volume: Int }

Spine is Shown {
  fn text(self) -> Text { @title }
}

test "items that print alike look alike in an outline, but are still different items" {
  emma_1 = Spine { title: "Emma", volume: 1 }
  emma_2 = Spine { title: "Emma", volume: 2 }
  dune_1 = Spine { title: "Dune", volume: 1 }
  var shelf = PqTree<Spine>.new([emma_1, emma_2, dune_1])
  shelf.add_group([emma_1, dune_1])
  expect shelf.outline() == "((Emma Dune) Emma)" and shelf.count() == 4
  expect shelf.ordering() == [emma_1, dune_1, emma_2]
}
