// Why a layer's flood takes in only cells that its seeds lead to.
part of layer

pub spec fn Layer.row(self, y: Int) -> u16 {
  if 0 <= y < 16 { @rows[y] } else { 0 }
}

pub spec fn is_subset(part: u16, whole: u16) -> Bool { (part & ~whole) == 0 }

pub spec fn spread_row(cells: u16) -> u16 { cells | (cells <<% 1) | (cells >> 1) }

// The cells of a row that are in the layer, or a step from it.
pub spec fn Layer.row_reached(self, y: Offset) -> u16 {
  spread_row(@rows[y]) | @row(y - 1) | @row(y + 1)
}

pub spec fn Layer.is_in(self, other: Layer) -> Bool {
  opaque

  every y in 0..16 { is_subset(@rows[y], other.rows[y]) }
}

// Whether no step from one of these cells leads to an open one that's not among them.
pub spec fn Layer.is_shut_in(self, open: Layer) -> Bool {
  opaque

  every y in 0..16 { is_subset(@row_reached(y) & open.rows[y], @rows[y]) }
}

// Whether after has the cells of before, and otherwise only ones that those lead to in this layer.
pub spec fn Layer.grows(self, before: Layer, after: Layer) -> Bool {
  opaque

  claim if result { before.is_in(after) and after.is_in(self) }

  before.is_in(after) and after.is_in(self) and every other: Layer {
    if before.is_in(other) and other.is_shut_in(self) { after.is_in(other) }
  }
}

proof fn growing_two_ways(open: Layer, seeds: Layer, a: Layer, b: Layer, both: Layer) {
  require open.grows(seeds, a), open.grows(seeds, b)
  require every y in 0..16 { both.rows[y] == a.rows[y] | b.rows[y] }
  claim open.grows(seeds, both)

  prove every other: Layer {
    if a.is_in(other) and b.is_in(other) { both.is_in(other) }
  }
}

proof fn spreading_inside(open: Layer, cells: Layer, other: Layer, y: Offset) {
  require cells.is_in(other), other.is_shut_in(open)
  claim is_subset(cells.row_reached(y) & open.rows[y], other.rows[y])

  prove is_subset(cells.row(y - 1), other.row(y - 1))
  prove is_subset(cells.row(y + 1), other.row(y + 1))
  prove is_subset(cells.rows[y], other.rows[y])
  prove is_subset(other.row_reached(y) & open.rows[y], other.rows[y])
}

proof fn spreading(open: Layer, cells: Layer, next: Layer) {
  require cells.is_in(open)
  require every y in 0..16 { next.rows[y] == cells.row_reached(y) & open.rows[y] }

  claim open.grows(cells, next)
  claim if every y in 0..16 { is_subset(next.rows[y], cells.rows[y]) } { cells.is_shut_in(open) }

  prove every other: Layer {
    if cells.is_in(other) and other.is_shut_in(open) { next.is_in(other) }
  } by {
    prove every y in 0..16 { is_subset(next.rows[y], other.rows[y]) } by {
      spreading_inside(open, cells, other, y)
    }
  }
}

spec fn is_row_flood(open: u16, seeds: u16, cells: u16) -> Bool {
  opaque

  not is_subset(seeds, open)
    or (is_subset(seeds, cells) and is_subset(cells, open) and every other: u16 {
      if is_subset(seeds, other) and is_subset(spread_row(other) & open, other) {
        is_subset(cells, other)
      }
    })
}

proof fn flooding_a_row(open: Layer, before: Layer, after: Layer, other: Layer, y: Offset) {
  require before.is_in(open), is_row_flood(open.rows[y], before.rows[y], after.rows[y])
  claim is_subset(before.rows[y], after.rows[y]) and is_subset(after.rows[y], open.rows[y])
  claim if before.is_in(other) and other.is_shut_in(open) {
    is_subset(after.rows[y], other.rows[y])
  } by {
    prove is_subset(spread_row(other.rows[y]) & open.rows[y], other.rows[y])
  }

  prove is_subset(before.rows[y], open.rows[y])
}

proof fn flooding_rows(open: Layer, before: Layer, after: Layer) {
  require before.is_in(open)
  require every y in 0..16 { is_row_flood(open.rows[y], before.rows[y], after.rows[y]) }
  claim open.grows(before, after)

  prove every other: Layer {
    if before.is_in(other) and other.is_shut_in(open) { after.is_in(other) }
  } by {
    prove every y in 0..16 { is_subset(after.rows[y], other.rows[y]) } by {
      flooding_a_row(open, before, after, other, y)
    }
  }
}

spec fn Layer.holds_strides(self, landings: Layer, count: Int) -> Bool {
  every y in 0..16 { is_subset(@row(y - count) & landings.rows[y], @rows[y]) }
}

// Whether a stride of this many rows onto a landing passes through no block of this layer.
spec fn Layer.has_strides(self, landings: Layer, count: Int) -> Bool {
  opaque

  landings.is_in(self) and every other: Layer {
    if other.is_shut_in(self) { other.holds_strides(landings, count) }
  }
}

proof fn single_steps(open: Layer, step: Int) {
  require step == 1 or step == -1
  claim open.has_strides(open, step)

  prove every other: Layer {
    if other.is_shut_in(open) { other.holds_strides(open, step) }
  }
}

proof fn two_strides(cells: Layer, landings: Layer, count: Int, y: Offset) {
  require cells.holds_strides(landings, count)
  claim is_subset(
    cells.row(y - 2 * count) & (landings.rows[y] & landings.row(y - count)),
    cells.rows[y],
  )

  prove is_subset(cells.row(y - 2 * count) & landings.row(y - count), cells.row(y - count))
  prove is_subset(cells.row(y - count) & landings.rows[y], cells.rows[y])
}

proof fn double_steps(open: Layer, near: Layer, far: Layer, count: Int) {
  require open.has_strides(near, count)
  require every y in 0..16 { far.rows[y] == near.rows[y] & near.row(y - count) }
  claim open.has_strides(far, 2 * count)

  prove every other: Layer {
    if other.holds_strides(near, count) { other.holds_strides(far, 2 * count) }
  } by {
    prove every y in 0..16 {
      is_subset(other.row(y - 2 * count) & far.rows[y], other.rows[y])
    } by {
      two_strides(other, near, count, y)
    }
  }
}

proof fn striding_inside(cells: Layer, other: Layer, landings: Layer, count: Int, y: Offset) {
  require cells.is_in(other), other.holds_strides(landings, count)
  claim is_subset(cells.rows[y] | (cells.row(y - count) & landings.rows[y]), other.rows[y])

  prove is_subset(cells.rows[y], other.rows[y])
  prove is_subset(cells.row(y - count), other.row(y - count))
  prove is_subset(other.row(y - count) & landings.rows[y], other.rows[y])
}

proof fn striding(open: Layer, cells: Layer, landings: Layer, count: Int, after: Layer) {
  require open.has_strides(landings, count)
  require every y in 0..16 {
    after.rows[y] == cells.rows[y] | (cells.row(y - count) & landings.rows[y])
  }

  claim if cells.is_in(open) { open.grows(cells, after) } by {
    prove cells.is_in(after) and after.is_in(open)
    prove every other: Layer {
      if cells.is_in(other) and other.holds_strides(landings, count) { after.is_in(other) }
    } by {
      prove every y in 0..16 { is_subset(after.rows[y], other.rows[y]) } by {
        striding_inside(cells, other, landings, count, y)
      }
    }
  }
}

proof fn growing_twice(open: Layer, a: Layer, b: Layer, c: Layer) {
  about open.grows(a, b), open.grows(b, c)
  claim if open.grows(a, b) and open.grows(b, c) { open.grows(a, c) }
}
