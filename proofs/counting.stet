// Why `count` overflows only if the whole count would.

part of rank

proof fn product_grows(a: Int, b: Int, more_a: Int, more_b: Int) {
  require 1 <= a <= more_a, 1 <= b <= more_b
  claim a * b <= more_a * more_b
}

proof fn factorial_grows(small: Int, large: Int) {
  require small <= large
  claim factorial(small) <= factorial(large)
}

proof fn count_of_join(a: [Node], b: [Node]) {
  claim count_of(a + b) == count_of(a) * count_of(b)

  if b.size > 0 { count_of_join(a, b[..b.size - 1]) }
}

proof fn count_grows(kind: Kind, nodes: [Node], at: Int, product: Int) {
  require 0 <= at < nodes.size, product == arrangements(kind, at) * count_of(nodes[..at])

  spec widened = if kind is :any_order { product * (at + 1) } else { product }
  spec next = widened * count_in(nodes[at])
  claim next == arrangements(kind, at + 1) * count_of(nodes[..at + 1])
  claim 1 <= widened <= next and count_in(nodes[at]) <= next
  claim next <= arrangements(kind, nodes.size) * count_of(nodes)

  factorial_grows(at + 1, nodes.size)
  product_grows(
    arrangements(kind, at + 1),
    count_of(nodes[..at + 1]),
    arrangements(kind, nodes.size),
    count_of(nodes),
  )
}
