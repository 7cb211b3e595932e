import airtight { Axis, Cell, Region, Ship, Vent }
import ./two_rooms { at, two_rooms }

test "a refused call leaves a vent alone, and opening its cell ends it" {
  var ship = two_rooms().0
  ship.set_vent(at(3), :x, 4)
  expect ship.set_vent(at(1), :x, 4) fails :open_cell
  expect ship.set_vent(at(12), :x, 4) fails :outside_box
  expect ship.set_vent(at(3), :x, 0) fails :rate_too_low
  expect ship.fill(Region(at(3), at(12))) fails airtight.OutOfBounds { .. }
  expect ship.clear(Region(at(3), at(12))) fails airtight.OutOfBounds { .. }
  expect ship.all_vents() == [Vent { cell: at(3), axis: :x, rate: 4 }]

  expect ship.remove_block(at(3)) is [:merged(merge)] and merge.after.volume == 9
  expect ship.all_vents().is_empty()
  _ = ship.place_block(at(3))
  expect ship.all_vents().is_empty()
}

test "a vent that's wrong in several ways is refused for its cell" {
  var ship = two_rooms().0
  far = Cell(Int.max_value(), Int.min_value(), 1)
  expect ship.set_vent(far, :y, 0) fails :outside_box
  expect ship.set_vent(at(1), :y, Int.min_value()) fails :open_cell
}

test "a vent is a solid block, so a room whose only way out is a vent is sealed" {
  var ship = two_rooms(25).0
  before = ship.all_rooms()
  ship.set_vent(at(0), :x, 10)
  expect ship.all_rooms() == before and ship.leak_path(at(1)) is none
  expect ship.place_at(at(0)) == :solid and not ship.is_open(at(0))
}

test "vents are listed by z, then y, then x, and making one again replaces it" {
  var ship = two_rooms().0
  cells = [Cell(5, 0, 0), Cell(0, 2, 0), Cell(1, 2, 0), Cell(0, 0, 1)]
  for cell in cells.reversed() { ship.set_vent(cell, :x, 1) }
  for cell in cells { ship.set_vent(cell, :z, 2) }
  expect ship.all_vents() == cells.map(cell => Vent { cell, axis: Axis.z, rate: 2 })
}

type Coordinate = Int where 0 <= it <= 3
type Corner { x: Coordinate, y: Coordinate, z: Coordinate }

test "an edit ends just the vents in its region" (a: Corner, b: Corner, is_solid: Bool) {
  var ship = Ship.from_blocks(Cell(4, 4, 4), _ => true)
  for n in 0..64 {
    ship.set_vent(Cell(n % 4, n / 4 % 4, n / 16), Axis.all[n % 3], 1 + n)
  }

  (before, region) = (ship.all_vents(), Region(Cell(a.x, a.y, a.z), Cell(b.x, b.y, b.z)))
  _ = if is_solid { ship.fill(region) } else { ship.clear(region) }
  expect ship.all_vents() == before.filter(vent => not region.has(vent.cell))
}
