import airtight { Cell, Region, Ship }
import random
import ./model { Model }

test "a leak path goes through the one hole in a hull, whichever side it's on" {
  var ship = Ship(Cell(80, 80, 80))
  _ = ship.fill(Region(Cell(20, 20, 20), Cell(60, 60, 60)))
  _ = ship.clear(Region(Cell(21, 21, 21), Cell(59, 59, 59)))
  middle = Cell(40, 40, 40)
  expect ship.leak_path(middle) is none and ship.leak_path(Cell(20, 20, 20)) is none

  wall = each(20, 60)
  hole = each(Cell(wall, 25, 55), Cell(55, wall, 25), Cell(25, 55, wall))
  _ = ship.remove_block(hole)
  path = ship.leak_path(middle) else panic("the room leaks")
  expect path.find(hole) == 20 + 15 + 15
  _ = ship.place_block(hole)
  expect ship.leak_path(middle) is none
}

test "a cell outside the box is its own way out" {
  far = Cell(Int.max_value(), Int.min_value(), 0)
  expect Ship(Cell(1, 1, 1)).leak_path(far) == [far]
}

// The passage runs back and forth along x, and joins the next row at alternate ends.
fn is_in_zigzag(cell: Cell) -> Bool {
  if cell.z != 1 or cell.x == 0 or cell.x == 39 or cell.y == 0 { return false }
  cell.y % 2 == 1 or cell.x == if cell.y % 4 == 2 { 38 } else { 1 }
}

test "a leak path follows a winding passage from end to end" {
  ship = Ship.from_blocks(Cell(40, 41, 3), cell => not is_in_zigzag(cell))
  path = ship.leak_path(Cell(1, 1, 1)) else panic("the passage leaks")
  expect path.size == 20 * 39 + 1 and path.last() == Cell(1, 41, 1)
}

test "every cell of a cave has a leak path exactly if it reaches space" {
  (size, percent_solid) = (each(Cell(36, 35, 34), Cell(1, 20, 20)), each(50, 67))
  var rng = random.new(3)
  plain = Model(size, _ => rng.below(100) < percent_solid)
  (ship, survey) = (Ship.from_blocks(size, cell => plain.is_solid(cell)), plain.survey())
  for index in 0..survey.labels.size { plain.expect_true_leak(ship, survey, index) }
}

test "a leak path through open space goes straight to a side that's about the nearest" {
  ship = Ship(Cell(320, 320, 320))
  var rng = random.new(6)
  for _ in 0..100 {
    start = Cell(rng.below(320), rng.below(320), rng.below(320))
    nearest = [start.x, start.y, start.z].map(at => min(at, 319 - at)).min() else 0
    expect ship.leak_path(start) is some(path) and path.size < nearest + 2 + 16
  }
}
