// The 3 x 3 x 3 cells around one, which are nearly always enough to show that a block there would
// divide nothing. Cells in other chunks are left out.
part proofs/vicinity

import ./geometry { Cell, Side }
import ./mask { Mask, Spot, are_neighbors, is_between, offset_of, spot_at, stepping_from_any_side }

// This has a bit for each open cell but the middle one, at x + 3 * y + 9 * z.
pub type Vicinity { open: Int }
  claim 0 <= @open < 1 << 27

const middle = 13
const low_x = 0o111_111_111
const low_y = 0o007_007_007
const low_z = 0o000_000_777
const neighbors = 0o020_252_020

pub inline fn Vicinity.of(cells: Mask, spot: Spot) -> Vicinity {
  claim result.is_around(cells, spot)
  claim never panics

  at = offset_of(spot)
  var open = 0

  // At the chunk's side, this reads the middle cell's own row or layer again, and then drops it.
  for z in 0..3 {
    layer = cells.layers[(at.z + z - 1).clamp(0, 15)]
    for y in 0..3 {
      proof adding_a_row(open, cells, spot, y, z)
      row = Int(layer.rows[(at.y + y - 1).clamp(0, 15)])
      open |= (((row << 1) >> at.x) & 7) << (3 * y + 9 * z)
    }
  }

  outside = Int(at.y == 0) * low_y + Int(at.y == 15) * (low_y << 6)
  beyond = Int(at.z == 0) * low_z + Int(at.z == 15) * (low_z << 18)
  vicinity = Vicinity { open: open & ~(outside | beyond | (1 << middle)) }
  proof dropping_rows(open, cells, spot, vicinity)
  vicinity
}

pub inline fn Vicinity.is_open(self, side: Side) -> Bool {
  claim result == @has_side(side)

  step = side.step
  ((@open >> (middle + step.x + 3 * step.y + 9 * step.z)) & 1) != 0
}

// Whether the middle cell has open neighbors, and they all reach each other here without it.
pub inline fn Vicinity.has_a_way_round(self) -> Bool {
  claim if result { @is_whole() }

  goal = @open & neighbors
  var found = goal & -goal
  loop {
    // All that's found can be reached from the first of the neighbors.
    invariant 0 <= found < 1 << 27 and @leads_to(goal & -goal, found)

    before = found
    for _ in 0..4 {
      proof spreading(self, goal & -goal, found)
      found = spread(found) & @open
    }

    proof reaching_the_goal(self, found)
    if (found & goal) == goal { return goal != 0 }
    if found == before { return false }
  }
}

// Whether all the open cells that are next to a spot lead to one another.
pub spec fn joins_neighbors(open: Mask, spot: Spot) -> Bool {
  opaque

  every group: Mask {
    every a: Spot {
      every b: Spot {
        are_open_neighbors =
          are_neighbors(a, spot) and are_neighbors(b, spot) and open.has(a) and open.has(b)
        if are_open_neighbors and group.is_shut_in(open) { group.has(a) == group.has(b) }
      }
    }
  }
}

pub proof fn open_side_is_real(vicinity: Vicinity, open: Mask, spot: Spot, side: Side) {
  require vicinity.is_around(open, spot), vicinity.has_side(side)

  spec next = offset_of(spot).toward(side)
  claim is_between(Cell(0, 0, 0), next, Cell(15, 15, 15))
    and open.has(spot_at(next.x, next.y, next.z))
}

// Where there's a way round, a block divides nothing in its chunk.
pub proof fn way_round_is_real(vicinity: Vicinity, before: Mask, spot: Spot, after: Mask) {
  require vicinity.is_around(before, spot), vicinity.is_whole()
  require every each: Spot { after.has(each) == (before.has(each) and each != spot) }
  claim joins_neighbors(after, spot)

  middle_is_ignored(vicinity, before, spot, after)
  prove every group: Mask {
    every a: Spot {
      every b: Spot {
        are_open_neighbors =
          are_neighbors(a, spot) and are_neighbors(b, spot) and after.has(a) and after.has(b)
        if are_open_neighbors and group.is_shut_in(after) { group.has(a) == group.has(b) }
      }
    }
  } by {
    neighbors_stay_together(vicinity, after, spot, group, a, b)
  }
}

inline fn spread(cells: Int) -> Int {
  proved require 0 <= cells < 1 << 27
  claim never panics

  along_x = ((cells & ~(low_x << 2)) << 1) | ((cells & ~low_x) >> 1)
  along_y = ((cells & ~(low_y << 6)) << 3) | ((cells & ~low_y) >> 3)
  cells | along_x | along_y | (cells << 9) | (cells >> 9)
}
