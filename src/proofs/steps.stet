// Ties what a flood knows of whole rows to the steps between single cells.
part of mask

proof fn spot_is_in(part: Mask, whole: Mask, spot: Spot) {
  require layers_are_in(part, whole)
  claim if part.has(spot) { whole.has(spot) }
}

proof fn cells_are_in(part: Mask, whole: Mask) {
  require layers_are_in(part, whole)
  claim part.is_in(whole)
}

// Whether a mask has the cell at an offset, which may be outside its chunk.
pub spec fn Mask.has_at(self, x: Int, y: Int, z: Int) -> Bool {
  opaque

  0 <= x < 16 and 0 <= y < 16 and 0 <= z < 16 and @layers[z].has(x, y)
}

pub spec fn Mask.has_beside(self, x: Int, y: Int, z: Int) -> Bool {
  @has_at(x - 1, y, z)
    or @has_at(x + 1, y, z)
    or @has_at(x, y - 1, z)
    or @has_at(x, y + 1, z)
    or @has_at(x, y, z - 1)
    or @has_at(x, y, z + 1)
}

spec fn Mask.row_at(self, y: Int, z: Int) -> u16 {
  if 0 <= z < 16 { @layers[z].row(y) } else { 0 }
}

// The cells of a row that are in the mask, or a step from it.
spec fn Mask.row_reached(self, y: Int, z: Int) -> u16 {
  spread_row(@row_at(y, z))
    | @row_at(y - 1, z)
    | @row_at(y + 1, z)
    | @row_at(y, z - 1)
    | @row_at(y, z + 1)
}

proof fn bit_of_row(cells: Mask, x: Int, y: Int, z: Int) {
  claim cells.has_at(x, y, z) == has_bit(cells.row_at(y, z), x)
}

proof fn bit_reached(cells: Mask, x: Offset, y: Offset, z: Offset) {
  claim has_bit(cells.row_reached(y, z), x) == (cells.has_at(x, y, z) or cells.has_beside(x, y, z))
}

spec fn is_row_shut_in(open: Mask, cells: Mask, y: Offset, z: Offset) -> Bool {
  is_subset(cells.row_reached(y, z) & open.layers[z].rows[y], cells.layers[z].rows[y])
}

proof fn settled_row_is_shut_in(open: Mask, cells: Mask, y: Offset, z: Offset) {
  require is_all_settled(open, cells)
  claim is_row_shut_in(open, cells, y, z)

  (row, free) = (cells.layers[z].rows[y], open.layers[z].rows[y])
  unfold is_settled(open, cells, z)
  prove is_subset((spread_row(row) | cells.row_at(y - 1, z) | cells.row_at(y + 1, z)) & free, row)
  if z > 0 { unfold is_settled(open, cells, z - 1) }
  prove is_subset(cells.row_at(y, z - 1) & free, row)
  prove is_subset(cells.row_at(y, z + 1) & free, row)
}

proof fn step_stays_inside(open: Mask, cells: Mask, from: Spot, to: Spot) {
  require is_all_settled(open, cells), cells.has(from), are_neighbors(from, to), open.has(to)
  claim cells.has(to)

  (a, b) = (offset_of(from), offset_of(to))
  prove cells.has_beside(b.x, b.y, b.z)
  settled_row_is_shut_in(open, cells, b.y, b.z)
}

proof fn settled_is_shut_in(open: Mask, cells: Mask) {
  require is_all_settled(open, cells)
  claim cells.is_shut_in(open)

  prove every from: Spot {
    every to: Spot {
      if cells.has(from) and are_neighbors(from, to) and open.has(to) { cells.has(to) }
    }
  } by {
    step_stays_inside(open, cells, from, to)
  }
}

pub spec fn spot_at(x: Offset, y: Offset, z: Offset) -> Spot {
  claim offset_of(result) == Cell(x, y, z)

  x + 16 * y + 256 * z
}

proof fn stepping(open: Mask, cells: Mask, from: Cell, x: Offset, y: Offset, z: Offset) {
  require cells.is_shut_in(open), open.has_at(x, y, z)
  require (from.x - x).abs() + (from.y - y).abs() + (from.z - z).abs() == 1
  claim if cells.has_at(from.x, from.y, from.z) { cells.has_at(x, y, z) } by {
    (a, b) = (spot_at(from.x, from.y, from.z), spot_at(x, y, z))
    prove cells.has(a) and are_neighbors(a, b) and open.has(b)
  }
}

pub proof fn stepping_from_any_side(open: Mask, cells: Mask, x: Int, y: Int, z: Int) {
  require cells.is_shut_in(open)
  claim if open.has_at(x, y, z) and cells.has_beside(x, y, z) { cells.has_at(x, y, z) }

  if open.has_at(x, y, z) {
    stepping(open, cells, Cell(x - 1, y, z), x, y, z)
    stepping(open, cells, Cell(x + 1, y, z), x, y, z)
    stepping(open, cells, Cell(x, y - 1, z), x, y, z)
    stepping(open, cells, Cell(x, y + 1, z), x, y, z)
    stepping(open, cells, Cell(x, y, z - 1), x, y, z)
    stepping(open, cells, Cell(x, y, z + 1), x, y, z)
  }
}

proof fn shut_in_cell(open: Mask, cells: Mask, x: Offset, y: Offset, z: Offset) {
  require cells.is_shut_in(open)
  claim not has_bit(cells.row_reached(y, z) & open.row_at(y, z) & ~cells.row_at(y, z), x)

  bit_reached(cells, x, y, z)
  bit_of_row(open, x, y, z)
  stepping_from_any_side(open, cells, x, y, z)
}

proof fn no_bits_make_zero(row: u16) {
  require every x in 0..16 { not has_bit(row, x) }
  claim row == 0
}

proof fn shut_in_row(open: Mask, cells: Mask, y: Offset, z: Offset) {
  require cells.is_shut_in(open)
  claim is_row_shut_in(open, cells, y, z)

  left_out = cells.row_reached(y, z) & open.row_at(y, z) & ~cells.row_at(y, z)
  prove every x in 0..16 { not has_bit(left_out, x) } by { shut_in_cell(open, cells, x, y, z) }
  no_bits_make_zero(left_out)
}

proof fn shut_in_takes_in(open: Mask, cells: Mask, from: Offset, to: Offset) {
  require cells.is_shut_in(open), from == to - 1 or from == to + 1
  claim takes_in(open.layers[to], cells.layers[from], cells.layers[to])

  prove every y in 0..16 {
    is_subset(cells.layers[from].rows[y] & open.layers[to].rows[y], cells.layers[to].rows[y])
  } by {
    shut_in_row(open, cells, y, to)
    prove is_subset(cells.layers[from].rows[y], cells.row_reached(y, to))
  }
}

proof fn shut_in_is_settled(open: Mask, cells: Mask, z: Offset) {
  require cells.is_shut_in(open)
  claim is_settled(open, cells, z)

  layer = cells.layers[z]
  prove every y in 0..16 {
    is_subset(layer.row_reached(y) & open.layers[z].rows[y], layer.rows[y])
  } by {
    shut_in_row(open, cells, y, z)
  }

  if z > 0 { shut_in_takes_in(open, cells, z, z - 1) }
}
