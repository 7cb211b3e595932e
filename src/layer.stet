// A square of 16 x 16 cells, with a bit for each. In a `simd fn`, it's a single vector.
part proofs/layer

import masks

// A row, a column or a layer of a chunk.
pub type Offset = Int where 0 <= it < 16

pub data Layer { rows: [u16; 16] = [0; 16] }

pub inline fn Layer.by_row(row: fn(Offset) -> u16) -> Layer {
  var rows = [u16(0); 16]
  for y in 0..16 { rows[y] = row(y) }
  Layer { rows }
}

const row_bits: [u16; 16] = [
  1, 2, 4, 8, 16, 32, 64, 128, 256, 512, 1024, 2048, 4096, 8192, 16_384, 32_768,
]

// Returns the cells where these columns cross these rows. Each is given as a bit.
pub inline fn Layer.crossing(columns: u16, rows: u16) -> Layer {
  claim every y in 0..16 {
    result.rows[y] == if has_bit(rows, y) { columns } else { 0 }
  }

  Layer.by_row(y => if (rows & row_bits[y]) != 0 { columns } else { 0 })
}

pub inline fn Layer.single(x: Offset, y: Offset) -> Layer {
  Layer.crossing(u16(1) << x, u16(1) << y)
}

pub inline fn Layer.has(self, x: Offset, y: Offset) -> Bool { ((@rows[y] >> x) & 1) != 0 }

pub inline fn Layer.used_rows(self) -> u16 {
  claim every y in 0..16 { has_bit(result, y) == (@rows[y] != 0) }

  masks.bitmask_x16(y => @rows[y] != 0)
}

pub inline fn Layer.used_columns(self) -> u16 {
  var columns: u16 = 0
  for y in 0..16 { columns |= @rows[y] }
  columns
}

pub inline fn Layer.is_empty(self) -> Bool {
  claim result == every y in 0..16 { @rows[y] == 0 }

  @used_rows() == 0
}

pub inline fn Layer.equals(self, other: Layer) -> Bool {
  claim result == (self == other)

  masks.bitmask_x16(y => @rows[y] == other.rows[y]) == 0xffff
}

pub inline fn Layer.column(self, x: Offset) -> u16 {
  claim every y in 0..16 { has_bit(result, y) == @has(x, y) }

  masks.bitmask_x16(y => (@rows[y] & (u16(1) << x)) != 0)
}

pub inline fn Layer.union(self, other: Layer) -> Layer {
  claim every y in 0..16 { result.rows[y] == @rows[y] | other.rows[y] }

  Layer.by_row(y => @rows[y] | other.rows[y])
}

pub inline fn Layer.within(self, other: Layer) -> Layer {
  claim every y in 0..16 { result.rows[y] == @rows[y] & other.rows[y] }

  Layer.by_row(y => @rows[y] & other.rows[y])
}

pub inline fn Layer.without(self, other: Layer) -> Layer {
  claim every y in 0..16 { result.rows[y] == @rows[y] & ~other.rows[y] }

  Layer.by_row(y => @rows[y] & ~other.rows[y])
}

// The count has to be a constant where this is inlined, or it isn't a vector instruction.
inline fn Layer.moved_along_y(self, count: Int) -> Layer {
  claim every y in 0..16 { result.rows[y] == @row(y - count) }

  Layer.by_row(y => if 0 <= y - count < 16 { @rows[y - count] } else { 0 })
}

// Returns the cells, along with all in the layer that share an edge with one.
pub inline fn Layer.spread(self) -> Layer {
  claim every y in 0..16 { result.rows[y] == @row_reached(y) }

  along_x = Layer.by_row(y => @rows[y] | (@rows[y] <<% 1) | (@rows[y] >> 1))
  along_x.union(@moved_along_y(1)).union(@moved_along_y(-1))
}

// Returns the cells that have no neighbor below them in x or y, as a patch's lowest cell hasn't.
inline fn Layer.corners(self) -> Layer {
  claim every x in 0..16 {
    every y in 0..16 {
      result.has(x, y)
        == (@has(x, y) and (x == 0 or not @has(x - 1, y)) and (y == 0 or not @has(x, y - 1)))
    }
  }

  Layer.by_row(y => @rows[y] & ~(@rows[y] <<% 1)).without(@moved_along_y(1))
}

// Visits at least one cell of each connected patch, and just one of a rectangle.
pub inline fn Layer.each_corner(self, visit: fn(Offset, Offset)) {
  corners = @corners()
  each_bit(corners.used_rows(), y => each_bit(corners.rows[y], x => visit(x, y)))
}

pub inline fn each_bit(bits: u64, visit: fn(Int)) {
  var left = bits
  while left != 0 {
    visit(left.trailing_zeros())
    left &= left - 1
  }
}

// Returns the cells of this layer that can be reached from the seeds, which have to be in it.
pub inline fn Layer.flood(self, seeds: Layer) -> Layer {
  proved require seeds.is_in(self)
  claim @grows(seeds, result) and result.is_shut_in(self)

  var cells = seeds
  loop {
    invariant @grows(seeds, cells)  // Nothing is taken in that the seeds don't lead to.

    next = cells.spread().within(self)
    proof spreading(self, cells, next)
    if next.without(cells).is_empty() { return cells }
    rows = Layer.by_row(y => flood_row(next.rows[y], @rows[y]))
    (up, down) = (@flood_columns(rows, 1), @flood_columns(rows, -1))
    proof flooding_rows(self, next, rows)
    cells = up.union(down)
    proof growing_two_ways(self, rows, up, down, cells)
  }
}

// Runs each seed both ways along its row until it meets a block. A carry takes it up, and strides
// that double take it down.
inline fn flood_row(seeds: u16, open: u16) -> u16 {
  claim is_row_flood(open, seeds, result)

  by_2 = open & (open >> 1)
  by_4 = by_2 & (by_2 >> 2)
  by_8 = by_4 & (by_4 >> 4)
  var cells = seeds | (open & (seeds >> 1))
  cells |= by_2 & (cells >> 2)
  cells |= by_4 & (cells >> 4)
  cells |= by_8 & (cells >> 8)
  cells | (open & ~(open +% seeds))
}

// Runs each seed one way along its column until it meets a block, in strides that double.
inline fn Layer.flood_columns(self, seeds: Layer, step: Int) -> Layer {
  proved require step == 1 or step == -1
  claim if seeds.is_in(self) { @grows(seeds, result) }

  by_2 = @within(@moved_along_y(step))
  by_4 = by_2.within(by_2.moved_along_y(2 * step))
  by_8 = by_4.within(by_4.moved_along_y(4 * step))
  proof single_steps(self, step)
  proof double_steps(self, self, by_2, step)
  proof double_steps(self, by_2, by_4, 2 * step)
  proof double_steps(self, by_4, by_8, 4 * step)
  var cells = @stride(seeds, self, step)
  cells = @stride(cells, by_2, 2 * step)
  cells = @stride(cells, by_4, 4 * step)
  @stride(cells, by_8, 8 * step)
}

inline fn Layer.stride(self, cells: Layer, landings: Layer, count: Int) -> Layer {
  proved require @has_strides(landings, count)
  claim if cells.is_in(self) { @grows(cells, result) }

  after = cells.union(cells.moved_along_y(count).within(landings))
  proof striding(self, cells, landings, count, after)
  after
}
