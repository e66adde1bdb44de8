import system { FakeLog, FakeStdout }

test "the demo refuses one heading, and ends with two orderings" {
  var stdout = FakeStdout.new()
  code = with Console = edit stdout, Log = FakeLog.new() { main() }
  expect code == 0
  expect stdout.out.utf8_lossy().lines() == [
    "Costs: 144 orderings of (name (price tax postage) weight stock)",
    "Shipping: 24 orderings of (name [(price tax) postage weight] stock)",
    "Catalog: 4 orderings of ([name price tax postage weight] stock)",
    "Customs: the group can't be kept together along with the earlier groups",
    "Warehouse: 2 orderings of [name price tax postage weight stock]",
    "name | price | tax | postage | weight | stock",
    "stock | weight | postage | tax | price | name",
  ]
}
