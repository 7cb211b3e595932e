import airtight { Cell, PressureTooLow, Region, Ship }
import ./two_rooms { at, two_rooms }

test "a new ship has no normal pressure" {
  expect Ship(Cell(1, 1, 1)).normal_pressure() is none
  expect two_rooms().0.normal_pressure() is none
}

test "a normal pressure is set, changed and taken away without moving any air" {
  var ship = two_rooms(400, 300).0
  ship.set_vent(at(3), :x, 20)
  (rooms, vents) = (ship.all_rooms(), ship.all_vents())
  normals: List<Int?> = [none, 100, 1, Int.max_value(), none]
  for normal in normals {
    ship.set_normal_pressure(normal)
    expect ship.normal_pressure() == normal
    expect ship.all_rooms() == rooms and ship.all_vents() == vents
  }
}

test "a normal pressure under 1 is refused, saying why" {
  var ship = two_rooms().0
  pressure = each(0, -5, Int.min_value())
  expect ship.set_normal_pressure(pressure) fails PressureTooLow { .. }
  expect ship.normal_pressure() is none
  ship.set_normal_pressure(pressure) catch e {
    expect "{e}" == "a normal pressure has to be at least 1, and {pressure} isn't"
  }
}

test "edits leave the normal pressure as it is" {
  var ship = two_rooms(400, 300).0
  ship.set_normal_pressure(100)
  expect ship.remove_block(at(3)) is [:merged(_)] and ship.place_block(at(3)) is [:split(_)]
  expect ship.clear(Region(at(10), at(11))) is [:breached(_)]
  expect ship.fill(ship.bounds()) is [:filled(_)]
  expect ship.normal_pressure() == 100
}
