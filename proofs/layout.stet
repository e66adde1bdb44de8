// Facts about layouts.

part of layout

pub proof fn same_items(layout: Layout, xs: [Int], ys: [Int], zs: [Int], group: [Bool], way: Bool) {
  require is_permutation(xs, ys)
  claim layout.precedes(xs, zs, way) == layout.precedes(ys, zs, way)
  claim layout.precedes(zs, xs, way) == layout.precedes(zs, ys, way)
  claim has_member(xs, group) == has_member(ys, group)
  claim layout.ends_with(xs, group, way) == layout.ends_with(ys, group, way)
  claim layout.keeps_together(xs, group) == layout.keeps_together(ys, group)
}

pub proof fn together_of_join(layout: Layout, xs: [Int], ys: [Int], group: [Bool], way: Bool) {
  require layout.precedes(xs, ys, way)
  claim if has_member(xs, group) and has_member(ys, group) {
    layout.keeps_together(xs + ys, group)
      == (layout.ends_with(xs, group, way) and layout.ends_with(ys, group, not way))
  }

  claim if not has_member(xs, group) {
    layout.keeps_together(xs + ys, group) == layout.keeps_together(ys, group)
  }

  claim if not has_member(ys, group) {
    layout.keeps_together(xs + ys, group) == layout.keeps_together(xs, group)
  }
}

pub proof fn same_places(a: Layout, b: Layout) {
  require a.places.size == b.places.size, every x in 0..a.places.size { a.place(x) == b.place(x) }
  claim identical(a, b)
}
