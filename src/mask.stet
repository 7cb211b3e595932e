// A set of cells in one chunk of 16 x 16 x 16, as a bit for each cell, and the flood that finds
// which of them are connected.
part proofs/flood, proofs/mask, proofs/steps

import ./geometry { Cell, Side, opposite }
import ./layer { Layer, Offset, is_subset, spread_row }
import ./proofs/ranks { rank, rank_steps }

pub const chunk_width = 16

// A cell's place in its chunk, which is x + 16 * y + 256 * z.
pub type Spot = Int where 0 <= it < 4096

pub fn spot_of(cell: Cell) -> Spot { (cell.x & 15) + 16 * (cell.y & 15) + 256 * (cell.z & 15) }

// Returns where a spot is, measured from its chunk's lowest corner.
pub fn offset_of(spot: Spot) -> Cell { Cell(spot & 15, (spot >> 4) & 15, spot >> 8) }

pub inline fn is_in_same_chunk(a: Cell, b: Cell) -> Bool {
  (((a.x ^ b.x) | (a.y ^ b.y) | (a.z ^ b.z)) >> 4) == 0
}

// There's a layer for each z.
pub data Mask { layers: [Layer; 16] = [Layer {}; 16] }

// Returns the chunk's cells from low to high, inclusive. The corners are measured from the chunk's
// lowest corner, and may lie outside it.
pub simd fn Mask.of_box(low: Cell, high: Cell) -> Mask {
  claim every spot: Spot { result.has(spot) == is_between(low, offset_of(spot), high) }

  layer = Layer.crossing(bits_between(low.x, high.x), bits_between(low.y, high.y))
  var mask = Mask {}
  for z in max(low.z, 0)..=min(high.z, 15) { mask.layers[z] = layer }
  mask
}

pub spec fn is_between(low: Cell, cell: Cell, high: Cell) -> Bool {
  low.x <= cell.x <= high.x and low.y <= cell.y <= high.y and low.z <= cell.z <= high.z
}

fn bits_between(low: Int, high: Int) -> u16 {
  claim every k in 0..16 { has_bit(result, k) == (low <= k <= high) }

  below = (1 << low.clamp(0, 16)) - 1
  u16(((1 << (high + 1).clamp(0, 16)) - 1) & ~below)
}

pub fn Mask.has(self, spot: Spot) -> Bool { @layers[spot >> 8].has(spot & 15, (spot >> 4) & 15) }

pub fn Mask.add(edit self, spot: Spot) {
  claim every each: Spot { @has(each) == ((old self).has(each) or each == spot) }

  @layers[spot >> 8].rows[(spot >> 4) & 15] |= u16(1) << (spot & 15)
}

pub inline fn Mask.flip(edit self, spot: Spot) {
  claim every each: Spot { @has(each) == ((old self).has(each) != (each == spot)) }

  @layers[spot >> 8].rows[(spot >> 4) & 15] ^= u16(1) << (spot & 15)
}

pub simd fn Mask.add_all(edit self, other: Mask) {
  claim every spot: Spot { @has(spot) == ((old self).has(spot) or other.has(spot)) }

  for z in 0..16 { @layers[z] = @layers[z].union(other.layers[z]) }
}

pub simd fn Mask.remove_all(edit self, other: Mask) {
  claim every spot: Spot { @has(spot) == ((old self).has(spot) and not other.has(spot)) }

  for z in 0..16 { @layers[z] = @layers[z].without(other.layers[z]) }
}

pub simd fn Mask.keep_only(edit self, other: Mask) {
  claim every spot: Spot { @has(spot) == ((old self).has(spot) and other.has(spot)) }

  for z in 0..16 { @layers[z] = @layers[z].within(other.layers[z]) }
}

pub simd fn Mask.volume(self) -> Int {
  claim result == range_list(0, 16).sum(y => @count_at(y, 16))
  claim result >= 0
  claim if result == 0 {
    every spot: Spot { not @has(spot) }
  }

  var counts = [u16(0); 16]
  for z in 0..16 {
    invariant every y in 0..16 { counts[y] == @count_at(y, z) }

    for y in 0..16 {
      proof counting_a_row(self, y, z)
      counts[y] += u16(@layers[z].rows[y].count_ones())
    }
  }

  var total: u16 = 0
  for y in 0..16 {
    invariant total == range_list(0, y).sum(row => @count_at(row, 16))
    invariant every row in 0..y { counts[row] <= total }

    total += counts[y]
  }

  prove every spot: Spot {
    if @has(spot) { counts[(spot >> 4) & 15] > 0 }
  } by {
    cell_is_counted(self, spot)
  }

  total
}

// How many of the mask's cells have this y, in its lowest layers.
spec fn Mask.count_at(self, y: Offset, layer_count: Int) -> Int {
  opaque

  require 0 <= layer_count <= 16
  claim result >= 0 and (layer_count > 0 or result == 0)

  range_list(0, layer_count).sum(z => range_list(0, 16).count(x => @layers[z].has(x, y)))
}

// Returns the mask's cells, along with all in the chunk that share a face with one.
pub simd fn Mask.spread(self) -> Mask {
  var spread = Mask {}
  for z in 0..16 {
    spread.layers[z] =
      @layers[z].spread().union(@layers[max(z - 1, 0)]).union(@layers[min(z + 1, 15)])
  }

  spread
}

// Returns the cells of a neighboring chunk from which one step toward side leads into this mask.
pub fn Mask.touched_from(self, side: Side) -> Mask {
  var cells = Mask {}
  match side {
    :low_x => for z in 0..16 {
      cells.layers[z] = Layer.by_row(y => @layers[z].rows[y] >> 15)
    }
    :high_x => for z in 0..16 {
      cells.layers[z] = Layer.by_row(y => @layers[z].rows[y] <<% 15)
    }
    :low_y => for z in 0..16 { cells.layers[z].rows[0] = @layers[z].rows[15] }
    :high_y => for z in 0..16 { cells.layers[z].rows[15] = @layers[z].rows[0] }
    :low_z => cells.layers[0] = @layers[15]
    :high_z => cells.layers[15] = @layers[0]
  }

  cells
}

// Returns the cells on one side of the chunk. Opposite sides use the same bit for cells that touch.
pub simd fn Mask.face(self, side: Side) -> Layer {
  claim every column in 0..16 {
    every row in 0..16 {
      result.has(column, row) == @has(spot_on_face(side, column, row))
    }
  }

  match side {
    :low_x => Layer.by_row(z => @layers[z].column(0))
    :high_x => Layer.by_row(z => @layers[z].column(15))
    :low_y => Layer.by_row(z => @layers[z].rows[0])
    :high_y => Layer.by_row(z => @layers[z].rows[15])
    :low_z => @layers[0]
    :high_z => @layers[15]
  }
}

// Returns the cell that a bit of a face stands for.
pub inline fn spot_on_face(side: Side, column: Offset, row: Offset) -> Spot {
  match side {
    :low_x => 16 * column + 256 * row
    :high_x => 15 + 16 * column + 256 * row
    :low_y => column + 256 * row
    :high_y => column + 16 * 15 + 256 * row
    :low_z => column + 16 * row
    :high_z => column + 16 * row + 256 * 15
  }
}

// The same bit of two faces that meet stands for cells that are a step apart.
pub proof fn faces_line_up(side: Side, column: Offset, row: Offset) {
  spec near = offset_of(spot_on_face(side, column, row))
  claim spot_of(near.plus(side.step)) == spot_on_face(opposite(side), column, row)
  claim not is_in_same_chunk(near, near.plus(side.step))
}

// Every cell from which a step leaves the chunk has a bit in that side's face.
pub proof fn faces_miss_no_cell(side: Side, spot: Spot) {
  spec at = offset_of(spot)

  require not is_between(Cell(0, 0, 0), at.toward(side), Cell(15, 15, 15))

  claim spot_on_face(side, at.x, at.y) == spot
    or spot_on_face(side, at.x, at.z) == spot
    or spot_on_face(side, at.y, at.z) == spot
}

// Returns the lowest spot in the mask.
pub simd fn Mask.first(self) -> Spot? {
  claim if result is some(spot) {
    @has(spot)
  } else {
    every spot: Spot { not @has(spot) }
  }

  for z in 0..16 {
    rows = @layers[z].used_rows()
    if rows == 0 { continue }
    y = rows.trailing_zeros()
    return @layers[z].rows[y].trailing_zeros() + 16 * y + 256 * z
  }

  none
}

// Whether no step from one of these cells leads to an open one that's not among them.
pub spec fn Mask.is_shut_in(self, open: Mask) -> Bool {
  opaque

  every from: Spot {
    every to: Spot {
      if @has(from) and are_neighbors(from, to) and open.has(to) { @has(to) }
    }
  }
}

pub spec fn are_neighbors(a: Spot, b: Spot) -> Bool {
  (from, to) = (offset_of(a), offset_of(b))
  (from.x - to.x).abs() + (from.y - to.y).abs() + (from.z - to.z).abs() == 1
}

pub spec fn Mask.is_in(self, other: Mask) -> Bool {
  opaque

  every spot: Spot {
    if @has(spot) { other.has(spot) }
  }
}

// Whether these are just the open cells that start leads to. No step leaves them, and no fewer
// cells around start are like that.
pub spec fn Mask.is_pocket_of(self, open: Mask, start: Spot) -> Bool {
  opaque

  @has(start) and @is_in(open) and @is_shut_in(open) and every other: Mask {
    if other.has(start) and other.is_shut_in(open) { @is_in(other) }
  }
}

// Removes the cells that are connected to start, and returns them.
pub fn Mask.take_pocket(edit self, start: Spot) -> Mask {
  pocket = @flood(start)
  @remove_all(pocket)
  pocket
}

// Returns the cells of this mask that can be reached from start, a face at a time. It only visits
// the layers that the flood reaches, so a small pocket is cheap.
pub simd fn Mask.flood(self, start: Spot) -> Mask {
  require @has(start)
  claim result.is_pocket_of(self, start)

  var found = Mask {}, z: Offset = start >> 8
  found.layers[z] = Layer.single(start & 15, (start >> 4) & 15)

  // This has a bit for each other layer that has gained cells, and hasn't passed them on.
  var pending: u16 = 0
  proof starting_a_flood(self, start, found)
  loop {
    // All that's found can be reached, and only this layer and the pending ones lead to any more.
    invariant is_flooding(self, start, found)
    invariant every k in 0..16 { k == z or has_bit(pending, k) or is_settled(self, found, k) }

    spec before = found
    cells = @layers[z].flood(found.layers[z])
    found.layers[z] = cells
    pending &= ~(u16(1) << z)
    if z > 0 and @spill(edit found, z - 1, cells) { pending |= u16(1) << (z - 1) }
    has_risen = z < 15 and @spill(edit found, z + 1, cells)
    proof flooding_a_layer(self, start, before, found, z)

    if has_risen {
      z += 1
    } else if pending != 0 {
      z = pending.trailing_zeros()
    } else {
      proof ending_a_flood(self, start, found)
      return found
    }
  }
}

// Lets a flood into some cells of a layer, and returns whether it gained any.
inline fn Mask.spill(self, edit found: Mask, z: Offset, cells: Layer) -> Bool {
  claim every k in 0..16 { k == z or found.layers[k] == (old found).layers[k] }
  claim is_spill(@layers[z], cells, (old found).layers[z], found.layers[z])
  claim result or found == old found

  gained = cells.within(@layers[z]).without(found.layers[z])
  if gained.is_empty() { return false }
  found.layers[z] = found.layers[z].union(gained)
  true
}
