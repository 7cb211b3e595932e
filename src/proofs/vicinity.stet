// Why a way round among a vicinity's bits is one among its chunk's cells.
part of vicinity

type Third = Int where 0 <= it < 3

spec fn has_cell(bits: Int, x: Int, y: Int, z: Int) -> Bool {
  opaque

  0 <= x < 3 and 0 <= y < 3 and 0 <= z < 3 and ((bits >> (x + 3 * y + 9 * z)) & 1) != 0
}

spec fn has_near(cells: Mask, spot: Spot, x: Int, y: Int, z: Int) -> Bool {
  at = offset_of(spot)
  (x != 1 or y != 1 or z != 1) and cells.has_at(at.x + x - 1, at.y + y - 1, at.z + z - 1)
}

pub spec fn Vicinity.is_around(self, cells: Mask, spot: Spot) -> Bool {
  opaque

  every x: Third {
    every y: Third {
      every z: Third { has_cell(@open, x, y, z) == has_near(cells, spot, x, y, z) }
    }
  }
}

pub spec fn Vicinity.has_side(self, side: Side) -> Bool {
  has_cell(@open, 1 + side.step.x, 1 + side.step.y, 1 + side.step.z)
}

spec fn Vicinity.shuts_in(self, group: Int) -> Bool {
  opaque

  claim if result { 0 <= group < 1 << 27 }

  0 <= group < 1 << 27 and (spread(group) & @open & ~group) == 0
}

// Whether any cells that no step leaves have all of the middle one's open neighbors, or none.
pub spec fn Vicinity.is_whole(self) -> Bool {
  opaque

  goal = @open & neighbors
  every group: Int {
    if @shuts_in(group) { (group & goal) == 0 or (group & goal) == goal }
  }
}

spec fn Vicinity.leads_to(self, from: Int, found: Int) -> Bool {
  opaque

  claim if from == found { result }

  every group: Int {
    if @shuts_in(group) and (group & from) == from { (group & found) == found }
  }
}

proof fn spreading(vicinity: Vicinity, from: Int, found: Int) {
  require 0 <= found < 1 << 27, vicinity.leads_to(from, found)
  claim vicinity.leads_to(from, spread(found) & vicinity.open)

  next = spread(found) & vicinity.open
  prove every group: Int {
    if vicinity.shuts_in(group) and (group & found) == found { (group & next) == next }
  } by {
    spreading_inside(vicinity, group, found)
  }
}

proof fn spreading_inside(vicinity: Vicinity, group: Int, found: Int) {
  require 0 <= found < 1 << 27, vicinity.shuts_in(group), (group & found) == found

  spec next = spread(found) & vicinity.open
  claim (group & next) == next by bits
}

// A flood starts either in a group or among the other open cells, and stays there.
proof fn flooding_one_side(vicinity: Vicinity, group: Int, found: Int) {
  spec goal = vicinity.open & neighbors
  spec start = goal & -goal
  spec rest = vicinity.open & ~group

  require 0 <= found < 1 << 27, vicinity.shuts_in(group), (found & goal) == goal

  claim vicinity.shuts_in(rest) by bits
  claim (group & start) == start or (rest & start) == start by bits
  claim if (group & found) == found { (group & goal) == goal } by bits
  claim if (rest & found) == found { (group & goal) == 0 } by bits
}

proof fn reaching_the_goal(vicinity: Vicinity, found: Int) {
  spec goal = vicinity.open & neighbors

  require 0 <= found < 1 << 27, vicinity.leads_to(goal & -goal, found)

  claim if (found & goal) == goal { vicinity.is_whole() } by {
    prove every group: Int {
      if vicinity.shuts_in(group) { (group & goal) == 0 or (group & goal) == goal }
    } by {
      flooding_one_side(vicinity, group, found)
    }
  }
}

spec fn has_clamped(cells: Mask, at: Cell, x: Int, y: Int, z: Int) -> Bool {
  cells.has_at(at.x + x - 1, max(0, min(at.y + y - 1, 15)), max(0, min(at.z + z - 1, 15)))
}

// Whether some bits have this many of the nine rows around a cell, where the chunk's last row or
// layer stands in for one that's outside it.
spec fn has_rows(bits: Int, cells: Mask, at: Cell, count: Int) -> Bool {
  0 <= bits < 1 << 27 and every x: Third {
    every y: Third {
      every z: Third {
        has_cell(bits, x, y, z) == (3 * z + y < count and has_clamped(cells, at, x, y, z))
      }
    }
  }
}

spec fn with_row(bits: Int, row: u16, column: Int, y: Third, z: Third) -> Int {
  require 0 <= column < 16

  bits | ((((Int(row) << 1) >> column) & 7) << (3 * y + 9 * z))
}

proof fn bit_of_new_row(
  bits: Int,
  row: u16,
  column: Int,
  y: Third,
  z: Third,
  cell: (Third, Third, Third),
) {
  require 0 <= column < 16, 0 <= bits < 1 << 27
  claim has_cell(with_row(bits, row, column, y, z), cell.0, cell.1, cell.2)
    == (has_cell(bits, cell.0, cell.1, cell.2)
      or (cell.1 == y and cell.2 == z and has_bit(row, column + cell.0 - 1)))
}

proof fn adding_a_row(bits: Int, cells: Mask, spot: Spot, y: Third, z: Third) {
  spec at = offset_of(spot)
  spec row_y = max(0, min(at.y + y - 1, 15))
  spec row_z = max(0, min(at.z + z - 1, 15))
  spec row = cells.layers[row_z].rows[row_y]

  require has_rows(bits, cells, at, 3 * z + y)

  claim has_rows(with_row(bits, row, at.x, y, z), cells, at, 3 * z + y + 1)

  prove every i: Third {
    every j: Third {
      every k: Third {
        has_cell(with_row(bits, row, at.x, y, z), i, j, k)
          == (3 * k + j < 3 * z + y + 1 and has_clamped(cells, at, i, j, k))
      }
    }
  } by {
    bit_of_new_row(bits, row, at.x, y, z, (i, j, k))
    prove has_bit(row, at.x + i - 1) == cells.has_at(at.x + i - 1, row_y, row_z)
  }
}

spec fn dropped_bits(spot: Spot) -> Int {
  at = offset_of(spot)
  outside = Int(at.y == 0) * low_y + Int(at.y == 15) * (low_y << 6)
  beyond = Int(at.z == 0) * low_z + Int(at.z == 15) * (low_z << 18)
  outside | beyond | (1 << middle)
}

proof fn dropping_a_bit(bits: Int, spot: Spot, x: Third, y: Third, z: Third) {
  require 0 <= bits < 1 << 27

  spec at = offset_of(spot)
  spec is_kept = (x != 1 or y != 1 or z != 1) and 0 <= at.y + y - 1 < 16 and 0 <= at.z + z - 1 < 16
  claim has_cell(bits & ~dropped_bits(spot), x, y, z) == (is_kept and has_cell(bits, x, y, z))
}

proof fn dropping_rows(bits: Int, cells: Mask, spot: Spot, vicinity: Vicinity) {
  require has_rows(bits, cells, offset_of(spot), 9), vicinity.open == bits & ~dropped_bits(spot)
  claim vicinity.is_around(cells, spot)

  prove every x: Third {
    every y: Third {
      every z: Third {
        has_cell(vicinity.open, x, y, z) == has_near(cells, spot, x, y, z)
      }
    }
  } by {
    dropping_a_bit(bits, spot, x, y, z)
  }
}

proof fn middle_is_ignored(vicinity: Vicinity, before: Mask, spot: Spot, after: Mask) {
  require vicinity.is_around(before, spot)
  require every each: Spot { each == spot or after.has(each) == before.has(each) }
  claim vicinity.is_around(after, spot)

  prove every x: Third {
    every y: Third {
      every z: Third {
        has_near(before, spot, x, y, z) == has_near(after, spot, x, y, z)
      }
    }
  } by {
    at = offset_of(spot)
    (i, j, k) = (at.x + x - 1, at.y + y - 1, at.z + z - 1)
    if 0 <= i < 16 and 0 <= j < 16 and 0 <= k < 16 {
      prove before.has_at(i, j, k) == before.has(spot_at(i, j, k))
    }
  }
}

spec fn has_cell_beside(bits: Int, x: Int, y: Int, z: Int) -> Bool {
  has_cell(bits, x - 1, y, z)
    or has_cell(bits, x + 1, y, z)
    or has_cell(bits, x, y - 1, z)
    or has_cell(bits, x, y + 1, z)
    or has_cell(bits, x, y, z - 1)
    or has_cell(bits, x, y, z + 1)
}

proof fn bit_left_out(open: Int, group: Int, x: Third, y: Third, z: Third) {
  require 0 <= open < 1 << 27, 0 <= group < 1 << 27
  claim if has_cell(spread(group) & open & ~group, x, y, z) {
    has_cell(open, x, y, z) and not has_cell(group, x, y, z) and has_cell_beside(group, x, y, z)
  }
}

proof fn no_cell_is_left_out(
  vicinity: Vicinity,
  open: Mask,
  spot: Spot,
  part: Vicinity,
  group: Mask,
  k: Int,
) {
  require vicinity.is_around(open, spot),
    part.is_around(group, spot),
    group.is_shut_in(open),
    0 <= k < 27

  spec left_out = spread(part.open) & vicinity.open & ~part.open
  claim ((left_out >> k) & 1) == 0

  (at, x, y, z) = (offset_of(spot), k % 3, k / 3 % 3, k / 9)
  bit_left_out(vicinity.open, part.open, x, y, z)
  stepping_from_any_side(open, group, at.x + x - 1, at.y + y - 1, at.z + z - 1)
  prove if has_cell_beside(part.open, x, y, z) {
    group.has_beside(at.x + x - 1, at.y + y - 1, at.z + z - 1)
  }

  prove not has_cell(left_out, x, y, z)
}

proof fn no_cells_make_zero(bits: Int) {
  require 0 <= bits < 1 << 27, every k in 0..27 { ((bits >> k) & 1) == 0 }
  claim bits == 0
}

proof fn bit_of_neighbor(vicinity: Vicinity, cells: Mask, spot: Spot, next: Spot) {
  require vicinity.is_around(cells, spot), are_neighbors(next, spot)
  claim cells.has(next) == ((vicinity.open & neighbor_bit(spot, next)) != 0)

  (at, to) = (offset_of(spot), offset_of(next))
  (x, y, z) = (to.x - at.x + 1, to.y - at.y + 1, to.z - at.z + 1)
  prove cells.has(next) == has_cell(vicinity.open, x, y, z)
}

spec fn is_neighbor_bit(bit: Int) -> Bool {
  0 < bit < 1 << 27 and (bit & (bit - 1)) == 0 and (bit & neighbors) != 0
}

proof fn all_or_none(open: Int, group: Int, a: Int, b: Int) {
  spec goal = open & neighbors

  require 0 <= open < 1 << 27, 0 <= group < 1 << 27, (group & goal) == 0 or (group & goal) == goal
  require is_neighbor_bit(a), is_neighbor_bit(b), (open & a) != 0, (open & b) != 0

  claim ((group & a) != 0) == ((group & b) != 0) by bits
}

spec fn neighbor_bit(spot: Spot, next: Spot) -> Int {
  require are_neighbors(next, spot)
  claim is_neighbor_bit(result)

  (at, to) = (offset_of(spot), offset_of(next))
  1 << (middle + to.x - at.x + 3 * (to.y - at.y) + 9 * (to.z - at.z))
}

proof fn neighbors_stay_together(
  vicinity: Vicinity,
  open: Mask,
  spot: Spot,
  group: Mask,
  a: Spot,
  b: Spot,
) {
  require vicinity.is_around(open, spot), vicinity.is_whole(), group.is_shut_in(open)
  require are_neighbors(a, spot), are_neighbors(b, spot), open.has(a), open.has(b)
  claim group.has(a) == group.has(b)

  (part, goal) = (Vicinity.of(group, spot), vicinity.open & neighbors)
  left_out = spread(part.open) & vicinity.open & ~part.open
  prove every k in 0..27 { ((left_out >> k) & 1) == 0 } by {
    no_cell_is_left_out(vicinity, open, spot, part, group, k)
  }

  no_cells_make_zero(left_out)
  prove vicinity.shuts_in(part.open)
  prove (part.open & goal) == 0 or (part.open & goal) == goal
  bit_of_neighbor(vicinity, open, spot, a)
  all_or_none(vicinity.open, part.open, neighbor_bit(spot, a), neighbor_bit(spot, b))
}
