// Finds the nearer of two leaks in a wide, low hangar, whose round wall cuts across its chunks.
import airtight { Cell, Region, Ship }

fn is_inside(cell: Cell) -> Bool {
  (x, z) = (cell.x - 1000, cell.z - 1000)
  14 <= cell.y <= 17 and x * x + z * z < 990 * 990
}

fn main() {
  var ship = Ship.from_blocks(Cell(2000, 20, 2000), cell => not is_inside(cell))
  (near, far) = (Cell(498, 13, 1288), Cell(953, 13, 131))
  for hole in [near, far] { _ = ship.clear(Region(hole, Cell { ..hole, y: 0 })) }
  path = ship.leak_path(Cell(1671, 16, 1165)) else panic("the hangar leaks")
  if not path.has(near) { panic("the path goes to the nearer hole") }
}
