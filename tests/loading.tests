import airtight { BadSize, Cell, Region, Ship }
import random
import ./model { Model }

test "a ship with no blocks is all space, as is everything outside its box" {
  ship = Ship(Cell(40, 20, 3))
  expect ship.all_rooms().is_empty() and ship.bounds() == Region(Cell(0, 0, 0), Cell(39, 19, 2))
  cell = each(Cell(20, 10, 1), Cell(40, 0, 0), Cell(Int.min_value(), 0, Int.max_value()))
  expect ship.place_at(cell) == :space and ship.is_open(cell) and ship.room_at(cell) is none
}

test "a ship needs at least one cell" {
  expect Ship(Cell(4, 0, 4)) fails BadSize { .. }
  expect Ship.from_blocks(Cell(-1, 4, 4), _ => true) fails BadSize { .. }
}

test "six blocks seal a cell, since air can't pass an edge or a corner" {
  middle = Cell(16, 16, 16)
  ship = Ship.from_blocks(Cell(32, 32, 32), cell => model.neighbors(middle).has(cell))
  expect ship.all_rooms().map(room => (room.volume, room.cell)) == [(1, middle)]
}

test "a hangar is sealed even though some of its chunks have no blocks" {
  hangar = Region(Cell(1, 1, 1), Cell(48, 48, 48))
  ship = Ship.from_blocks(Cell(50, 50, 50), cell => not hangar.has(cell))
  expect ship.room_at(Cell(24, 24, 24))?.volume == 48 * 48 * 48
}

test "a ship of random blocks has the model's rooms" {
  size = each(Cell(1, 1, 1), Cell(16, 16, 16), Cell(19, 18, 17), Cell(70, 33, 3), Cell(4, 5, 99))
  percent_solid = each(0, 30, 65, 75, 100)
  var rng = random.new(1)
  plain = Model(size, _ => rng.below(100) < percent_solid)
  ship = Ship.from_blocks(size, cell => plain.is_solid(cell))
  plain.expect_same_rooms(ship, plain.survey())
}

// A caller's test may draw random numbers, so the same seed has to give the same ship.
test "loading asks about each cell once, a chunk at a time" {
  size = Cell(35, 17, 18)
  var asked = List<Cell>()
  _ = Ship.from_blocks(size, cell => {
    asked.push(cell)
    true
  })

  plain = Model(size, _ => true)
  cells = List.filled_by(plain.solid.size, index => plain.cell(index))
  expect asked == cells.sorted_by(cell => (cell.z / 16, cell.y / 16, cell.x / 16))
}
