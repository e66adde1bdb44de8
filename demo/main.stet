// Arranges a table's columns so that each heading can span the columns that it covers.

import pqtree { PqTree }

data Heading { title: Text, columns: List<Text> }

const columns: List<Text> = ["name", "price", "weight", "tax", "stock", "postage"]

const headings = [
  Heading { title: "Costs", columns: ["price", "tax", "postage"] },
  Heading { title: "Shipping", columns: ["weight", "postage"] },
  Heading { title: "Catalog", columns: ["name", "price"] },
  Heading { title: "Customs", columns: ["weight", "tax"] },
  Heading { title: "Warehouse", columns: ["weight", "stock"] },
]

fn main() {
  var tree = PqTree<Text>.new(columns)
  for heading in headings {
    tree.add_group(heading.columns) catch refusal {
      Console.print("{heading.title}: {refusal}")
      continue
    }

    Console.print("{heading.title}: {tree.count()} orderings of {tree.outline()}")
  }

  for ordering in tree.orderings() { Console.print(ordering.join(" | ")) }
}
