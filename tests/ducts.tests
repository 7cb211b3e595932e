import airtight { Cell, Duct, Region, Ship }
import ./two_rooms { at, id_at, two_rooms }

test "a room's ducts have their rates, their ends in it, and what's at their other ends" {
  (start, a, b) = two_rooms()
  var ship = start
  ship.set_vent(at(3), :x, 8)
  ship.set_vent(at(0), :x, 5)
  expect ship.ducts_of(a) == [
    Duct { cell: at(0), rate: 5, end: at(1), leads_to: :space },
    Duct { cell: at(3), rate: 8, end: at(2), leads_to: :room(b) },
  ]

  expect ship.ducts_of(b) == [Duct { cell: at(3), rate: 8, end: at(4), leads_to: :room(a) }]
  _ = ship.remove_block(at(0))
  expect ship.ducts_of(a) fails :no_such_room
  expect ship.ducts_of(b) == [Duct { cell: at(3), rate: 8, end: at(4), leads_to: :space }]
}

test "a duct whose ends are in one room is idle" {
  (start, a, b) = two_rooms()
  var ship = start
  _ = ship.place_block(at(6))
  ship.set_vent(at(6), :x, 1)
  expect ship.ducts_of(b).size == 1 and ship.ducts_of(a).is_empty()

  var ring = Ship.from_blocks(Cell(5, 3, 4), cell => {
    cell == Cell(2, 1, 1) or not Region(Cell(1, 1, 1), Cell(3, 1, 2)).has(cell)
  })

  ring.set_vent(Cell(2, 1, 1), :x, 1)
  expect ring.all_rooms() is [room] and ring.ducts_of(room.id).is_empty()
}

test "a duct that's cut and mended has the lowest rate among the vents that it has now" {
  var ship = Ship.from_blocks(Cell(8, 3, 3), cell => cell != at(6))
  [room] = ship.all_rooms() else panic("the ship has one room")
  for x in [4, 0, 2, 5, 1, 3] { ship.set_vent(at(x), :x, 10 + x) }
  expect ship.ducts_of(room.id) == [Duct { cell: at(0), rate: 10, end: at(6), leads_to: :space }]
  ship.set_vent(at(0), :x, 99)
  expect ship.ducts_of(room.id).map(duct => duct.rate) == [11]
  _ = ship.place_block(at(2))
  expect ship.ducts_of(room.id).is_empty()
  _ = ship.clear(Region(at(0), at(2)))
  expect ship.ducts_of(room.id) == [Duct { cell: at(3), rate: 13, end: at(6), leads_to: :space }]
}

test "a way to space has the fewest ducts, and goes when they're patched" {
  (start, a, b) = two_rooms()
  var ship = start
  ship.set_vent(at(3), :x, 8)
  ship.set_vent(at(0), :x, 5)
  expect ship.way_to_space(b) == [
    Duct { cell: at(3), rate: 8, end: at(4), leads_to: :room(a) },
    Duct { cell: at(0), rate: 5, end: at(1), leads_to: :space },
  ]

  for x in [10, 11] { ship.set_vent(at(x), :x, 1) }
  expect ship.way_to_space(b) == [Duct { cell: at(10), rate: 1, end: at(9), leads_to: :space }]
  _ = ship.fill(Region(at(10), at(11)))
  _ = ship.place_block(at(0))
  expect ship.way_to_space(a) is none and ship.way_to_space(b) is none
  _ = ship.remove_block(at(0))
  expect ship.way_to_space(a) fails :no_such_room
}

test "a way to space may lead through a great many rooms" {
  var ship = Ship.from_blocks(Cell(2001, 3, 3), cell => cell != at(cell.x) or cell.x % 2 == 0)
  for x in 0..2000 by 2 { ship.set_vent(at(x), :x, 1) }
  way = ship.way_to_space(id_at(ship, 1999)) else panic("the ducts lead to space")
  expect way.map(duct => duct.cell) == List.filled_by(1000, n => at(1998 - 2 * n))
}
