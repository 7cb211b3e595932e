// The 3 x 3 x 3 cells around one, which are nearly always enough to show that a block there would
// divide nothing. Cells in other chunks are left out.
import ./geometry { Side }
import ./mask { Mask, Spot, offset_of }

// This has a bit for each open cell but the middle one, at x + 3 * y + 9 * z.
pub type Vicinity { open: Int }

const middle = 13
const low_x = 0o111_111_111
const low_y = 0o007_007_007
const low_z = 0o000_000_777
const neighbors = 0o020_252_020

pub inline fn Vicinity.of(cells: Mask, spot: Spot) -> Vicinity {
  at = offset_of(spot)
  var open = 0

  // At the chunk's side, this reads the middle cell's own row or layer again, and then drops it.
  for z in 0..3 {
    layer = cells.layers[(at.z + z - 1).clamp(0, 15)]
    for y in 0..3 {
      row = Int(layer.rows[(at.y + y - 1).clamp(0, 15)])
      open |= (((row << 1) >> at.x) & 7) << (3 * y + 9 * z)
    }
  }

  outside = Int(at.y == 0) * low_y + Int(at.y == 15) * (low_y << 6)
  beyond = Int(at.z == 0) * low_z + Int(at.z == 15) * (low_z << 18)
  Vicinity { open: open & ~(outside | beyond | (1 << middle)) }
}

pub inline fn Vicinity.is_open(self, side: Side) -> Bool {
  step = side.step
  ((@open >> (middle + step.x + 3 * step.y + 9 * step.z)) & 1) != 0
}

// Whether the middle cell has open neighbors, and they all reach each other here without it.
pub inline fn Vicinity.has_a_way_round(self) -> Bool {
  goal = @open & neighbors
  var found = goal & -goal
  loop {
    before = found
    for _ in 0..4 { found = spread(found) & @open }
    if (found & goal) == goal { return goal != 0 }
    if found == before { return false }
  }
}

inline fn spread(cells: Int) -> Int {
  along_x = ((cells & ~(low_x << 2)) << 1) | ((cells & ~low_x) >> 1)
  along_y = ((cells & ~(low_y << 6)) << 3) | ((cells & ~low_y) >> 3)
  cells | along_x | along_y | (cells << 9) | (cells >> 9)
}
