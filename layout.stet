// Words for claims about where items are. Nothing here is compiled.

part proofs/layout

// Gives each item a place, which is `places[position]`. Only the order of the places matters.
pub spec data Layout { places: List<Int> }

// Many facts hold in both directions, so they take a `way`. If it's false, the layout is read from
// right to left.
pub spec fn Layout.place(self, item: Int) -> Int {
  opaque
  @places.get(item) else 0
}

pub spec fn Layout.is_before(self, a: Int, b: Int, way: Bool) -> Bool {
  if way { @place(a) < @place(b) } else { @place(b) < @place(a) }
}

// All of xs come before all of ys.
pub spec fn Layout.precedes(self, xs: [Int], ys: [Int], way: Bool) -> Bool {
  every x in xs {
    every y in ys { @is_before(x, y, way) }
  }
}

pub spec fn Layout.separates(self, xs: [Int], ys: [Int]) -> Bool {
  @precedes(xs, ys, true) or @precedes(xs, ys, false)
}

pub spec fn Layout.is_ascending(self, xs: [Int]) -> Bool {
  every j in 0..xs.size {
    every i in 0..j { @is_before(xs[i], xs[j], true) }
  }
}

// The layout starts with the first few of xs, in that order, and has the rest of xs after them.
pub spec fn Layout.starts_like(self, xs: [Int], count: Int) -> Bool {
  every j in 0..xs.size {
    every i in 0..j {
      if i < count { @is_before(xs[i], xs[j], true) }
    }
  }
}

// The layout has none of `xs[from..]` before this item.
pub spec fn Layout.leads(self, item: Int, xs: [Int], from: Int) -> Bool {
  every at in 0..xs.size {
    if at >= from { @place(item) <= @place(xs[at]) }
  }
}

// Where the layout first departs from xs, it has an item from later in the user's list. So it
// doesn't come before xs in dictionary order.
pub spec fn Layout.is_no_earlier(self, xs: [Int]) -> Bool {
  every next in 0..xs.size {
    every at in 0..next {
      if @starts_like(xs, at) and @leads(xs[next], xs, at) { xs[at] <= xs[next] }
    }
  }
}

// The layout has xs in this order, and has room for them.
pub spec fn Layout.lays_out(self, xs: [Int]) -> Bool {
  @is_ascending(xs) and every x in xs { 0 <= x < @places.size and 0 <= @place(x) < @places.size }
}

pub spec fn flipped_place(place: Int, low: Int, high: Int) -> Int {
  if low <= place <= high { low + high - place } else { place }
}

// Reverses whatever is from place `low` to place `high`.
pub spec fn Layout.flipped(self, low: Int, high: Int) -> Layout {
  opaque

  claim result.places.size == @places.size
  claim every x in 0..@places.size { result.place(x) == flipped_place(@place(x), low, high) }

  Layout { places: @places.map(place => flipped_place(place, low, high)) }
}

pub spec fn is_member(item: Int, group: [Bool]) -> Bool { 0 <= item < group.size and group[item] }

pub spec fn has_member(xs: [Int], group: [Bool]) -> Bool {
  any x in xs { is_member(x, group) }
}

pub spec fn has_other(xs: [Int], group: [Bool]) -> Bool {
  any x in xs { not is_member(x, group) }
}

// None of xs lies between two that are in the group, unless it's in the group too.
pub spec fn Layout.keeps_together(self, xs: [Int], group: [Bool]) -> Bool {
  every a in xs {
    every b in xs {
      every c in xs {
        if is_member(a, group) and is_member(c, group) and @place(a) < @place(b) < @place(c) {
          is_member(b, group)
        }
      }
    }
  }
}

// Among xs, only members of the group come after a member.
pub spec fn Layout.ends_with(self, xs: [Int], group: [Bool], way: Bool) -> Bool {
  every a in xs {
    every b in xs {
      if is_member(a, group) and @is_before(a, b, way) { is_member(b, group) }
    }
  }
}
