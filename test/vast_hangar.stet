// Finds a leak across a hangar that's too large to search, and whose hull has space around it.
import airtight { Cell, Region, Ship }

fn main() {
  hull = Region(Cell(13, 13, 13), Cell(1036, 524, 1036))
  inside = Region(Cell(14, 14, 14), Cell(1035, 523, 1035))
  var ship =
    Ship.from_blocks(Cell(1050, 538, 1050), cell => hull.has(cell) and not inside.has(cell))
  hole = Cell(599, 524, 738)
  _ = ship.remove_block(hole)
  path = ship.leak_path(Cell(966, 163, 377)) else panic("the hangar leaks")
  if path.find(hole) != 367 + 361 + 361 { panic("the path to the hole is the shortest") }
}
