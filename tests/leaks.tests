import airtight { Cell, Region, Ship }
import random
import ../support/random_cell { random_cell }
import ./model { Model }

test "a leak path goes through the one hole in a hull, whichever side it's on" {
  var ship = Ship(Cell(80, 80, 80))
  _ = ship.fill(Region(Cell(20, 20, 20), Cell(60, 60, 60)))
  _ = ship.clear(Region(Cell(21, 21, 21), Cell(59, 59, 59)))
  middle = Cell(40, 40, 40)
  expect ship.leak_path(middle) is none and ship.leak_path(Cell(20, 20, 20)) is none

  wall = each(20, 60)
  hole = each(Cell(wall, 25, 55), Cell(55, wall, 25), Cell(25, 55, wall))
  _ = ship.remove_block(hole)
  path = ship.leak_path(middle) else panic("the room leaks")
  expect path.find(hole) == 20 + 15 + 15
  _ = ship.place_block(hole)
  expect ship.leak_path(middle) is none
}

test "a cell outside the box is its own way out" {
  far = Cell(Int.max_value(), Int.min_value(), 0)
  expect Ship(Cell(1, 1, 1)).leak_path(far) == [far]
}

// The passage runs back and forth along x, and joins the next row at alternate ends.
fn is_in_zigzag(cell: Cell) -> Bool {
  if cell.z != 1 or cell.x == 0 or cell.x == 39 or cell.y == 0 { return false }
  cell.y % 2 == 1 or cell.x == if cell.y % 4 == 2 { 38 } else { 1 }
}

test "a leak path follows a winding passage from end to end" {
  ship = Ship.from_blocks(Cell(40, 41, 3), cell => not is_in_zigzag(cell))
  path = ship.leak_path(Cell(1, 1, 1)) else panic("the passage leaks")
  expect path.size == 20 * 39 + 1 and path.last() == Cell(1, 41, 1)
}

test "every cell of a cave has a leak path exactly if it reaches space" {
  (size, percent_solid) = (each(Cell(36, 35, 34), Cell(1, 20, 20)), each(50, 67))
  var rng = random.new(3)
  plain = Model(size, _ => rng.below(100) < percent_solid)
  (ship, survey) = (Ship.from_blocks(size, cell => plain.is_solid(cell)), plain.survey())
  for index in 0..survey.labels.size { plain.expect_true_leak(ship, survey, index) }
}

test "a leak path through open space goes straight to a side that's about the nearest" {
  ship = Ship(Cell(320, 320, 320))
  var rng = random.new(6)
  for _ in 0..100 {
    start = Cell(rng.below(320), rng.below(320), rng.below(320))
    nearest = [start.x, start.y, start.z].map(at => min(at, 319 - at)).min() else 0
    expect ship.leak_path(start) is some(path) and path.size < nearest + 2 + 16
  }
}

// Returns an empty hangar whose hull has this much space around it. It's hollowed out by an edit,
// which leaves longer and thinner districts than loading does.
fn hangar(size: Cell, margin: Int) -> Ship {
  low = Cell(margin, margin, margin)
  var ship = Ship(size.plus(low).plus(low))
  _ = ship.fill(Region(low, low.plus(size).minus(Cell(1, 1, 1))))
  _ = ship.clear(inside_of_hangar(size, margin))
  ship
}

fn inside_of_hangar(size: Cell, margin: Int) -> Region {
  low = Cell(margin + 1, margin + 1, margin + 1)
  Region(low, low.plus(size).minus(Cell(3, 3, 3)))
}

test "a leak path across an empty hangar is the shortest" {
  var ship = hangar(Cell(200, 180, 200), 0)
  _ = ship.remove_block(Cell(190, 179, 70))
  expect ship.leak_path(Cell(120, 160, 180))?.size == 201
}

test "a leak path goes to the nearer of a hangar's two holes" {
  var ship = hangar(Cell(200, 180, 200), 0)
  for hole in [Cell(0, 10, 70), Cell(100, 179, 180)] { _ = ship.remove_block(hole) }
  expect ship.leak_path(Cell(140, 170, 130))?.size == 101
}

test "a leak path goes to the nearer hole in a hangar that has a low ceiling" {
  var ship = hangar(Cell(1000, 5, 1000), 14)
  (start, near, far) = (Cell(996, 16, 792), Cell(1013, 17, 552), Cell(14, 17, 654))
  for hole in [near, far] { _ = ship.remove_block(hole) }
  path = ship.leak_path(start) else panic("the hangar leaks")
  expect path.find(near) == steps_between(start, near)
}

fn steps_between(a: Cell, b: Cell) -> Int {
  (a.x - b.x).abs() + (a.y - b.y).abs() + (a.z - b.z).abs()
}

// A route is measured in chunks, so on each axis it may take one hole to be 15 cells nearer than it
// is, and another to be 15 further.
test "in any hangar, a leak path goes straight to a hole that's about the nearest" {
  (size, margin) = (each(Cell(200, 180, 200), Cell(500, 14, 400)), each(0, 21))
  var ship = hangar(size, margin), rng = random.new(4)
  for round in 0..24 {
    holes = List.filled_by(1 + round % 3, _ => random_hole(edit rng, size, margin))
    for hole in holes { _ = ship.remove_block(hole) }
    for _ in 0..8 {
      start = random_cell(edit rng, inside_of_hangar(size, margin))
      path = ship.leak_path(start) else panic("the hangar leaks")
      exit = path.find_where(cell => holes.has(cell)) else panic("the path goes through a hole")
      expect exit == steps_between(start, path[exit])
      expect holes.all(hole => path.size <= steps_between(start, hole) + margin + 2 + 3 * 30)
    }

    for hole in holes { _ = ship.place_block(hole) }
  }
}

fn random_hole(edit rng: random.Rng, size: Cell, margin: Int) -> Cell {
  (cell, far) = (random_cell(edit rng, inside_of_hangar(size, margin)), rng.below(2))
  match rng.below(3) {
    0 => Cell { ..cell, x: margin + far * (size.x - 1) }
    1 => Cell { ..cell, y: margin + far * (size.y - 1) }
    else => Cell { ..cell, z: margin + far * (size.z - 1) }
  }
}

fn crosses_a_border(from: Cell, to: Cell) -> Bool {
  (from.x / 16, from.y / 16, from.z / 16) != (to.x / 16, to.y / 16, to.z / 16)
}

// The last step, out of the box, doesn't count.
fn borders_crossed(path: [Cell]) -> Int {
  var crossed = 0
  for at in 1..path.size - 1 { crossed += Int(crosses_a_border(path[at - 1], path[at])) }
  crossed
}

// Returns the fewest borders of chunks that air has to cross, from each cell that leads to a hole.
fn borders_to(plain: Model, holes: [Cell]) -> Map<Cell, Int> {
  var fewest = Map<Cell, Int>(), pending = Deque<(Cell, Int)>()
  for hole in holes { pending.push_back((hole, 0)) }
  while pending.pop_front() is some((cell, count)) {
    if plain.index(cell) is none or plain.is_solid(cell) or fewest.has(cell) { continue }
    fewest[cell] = count
    for next in model.neighbors(cell) {
      if crosses_a_border(cell, next) {
        pending.push_back((next, count + 1))
      } else {
        pending.push_front((next, count))
      }
    }
  }

  fewest
}

test "a short leak path through caves passes through the fewest chunks" {
  inside = Region(Cell(1, 1, 1), Cell(126, 2, 126))
  holes = [Cell(0, 1, 20), Cell(0, 2, 21), Cell(100, 1, 127), Cell(101, 2, 127)]
  var rng = random.new(u64(each(0..4)))
  plain = Model(Cell(128, 4, 128), cell => {
    if inside.has(cell) { rng.below(100) < 25 } else { not holes.has(cell) }
  })

  (ship, fewest) =
    (Ship.from_blocks(plain.size, cell => plain.is_solid(cell)), borders_to(plain, holes))
  expect fewest.size > 10_000
  for start, count in fewest {
    if (start.x + start.z) % 16 != 0 { continue }
    path = ship.leak_path(start) else panic("the cell leads to a hole")
    expect borders_crossed(path) == count
  }
}

test "a leak path goes to the nearer hole under a sawtooth roof" {
  inside = Region(Cell(1, 1, 1), Cell(498, 12, 498))
  var ship = Ship.from_blocks(Cell(500, 14, 500), cell => {
    not inside.has(cell) or cell.y > 5 + cell.x % 16 / 2
  })

  for hole in [Cell(448, 0, 479), Cell(163, 0, 13)] { _ = ship.remove_block(hole) }
  path = ship.leak_path(Cell(445, 2, 237)) else panic("the hangar leaks")
  expect 1 + borders_crossed(path) == 17 and path.last() == Cell(448, -1, 479)
}

test "a leak path is measured to the edge of the box, so it can lead away from a hole beside it" {
  var ship = Ship(Cell(256, 256, 256))
  _ = ship.fill(Region(Cell(4, 100, 100), Cell(100, 150, 150)))
  _ = ship.clear(Region(Cell(5, 101, 101), Cell(99, 149, 149)))
  for x in [4, 100] { _ = ship.remove_block(Cell(x, 125, 125)) }
  path = ship.leak_path(Cell(99, 125, 125)) else panic("the hull has two holes")
  expect path == List.filled_by(101, at => Cell(99 - at, 125, 125))
  expect 1 + borders_crossed(path) == 7
}
