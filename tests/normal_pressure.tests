import airtight { Cell, PressureTooLow, Region, RoomId, Ship }
import ./two_rooms { at, to_room, to_space, two_rooms }

test "a new ship has no normal pressure" {
  expect Ship(Cell(1, 1, 1)).normal_pressure() is none
  expect two_rooms().0.normal_pressure() is none
}

test "a normal pressure is set, changed and taken away without moving any air" {
  var ship = two_rooms(400, 300).0
  ship.set_vent(at(3), :x, 20)
  (rooms, vents) = (ship.all_rooms(), ship.all_vents())
  normals: List<Int?> = [none, 100, 1, Int.max_value(), none]
  for normal in normals {
    ship.set_normal_pressure(normal)
    expect ship.normal_pressure() == normal
    expect ship.all_rooms() == rooms and ship.all_vents() == vents
  }
}

test "a normal pressure under 1 is refused, saying why" {
  var ship = two_rooms().0
  pressure = each(0, -5, Int.min_value())
  expect ship.set_normal_pressure(pressure) fails PressureTooLow { .. }
  expect ship.normal_pressure() is none
  ship.set_normal_pressure(pressure) catch e {
    expect "{e}" == "a normal pressure has to be at least 1, and {pressure} isn't"
  }
}

test "edits leave the normal pressure as it is" {
  var ship = two_rooms(400, 300).0
  ship.set_normal_pressure(100)
  expect ship.remove_block(at(3)) is [:merged(_)] and ship.place_block(at(3)) is [:split(_)]
  expect ship.clear(Region(at(10), at(11))) is [:breached(_)]
  expect ship.fill(ship.bounds()) is [:filled(_)]
  expect ship.normal_pressure() == 100
}

// Returns a ship whose room B has a duct to space, and B's id.
fn cracked_hull(air_in_b: Int) -> (Ship, RoomId) {
  (start, _, b) = two_rooms(0, air_in_b)
  var ship = start
  ship.set_normal_pressure(100)
  ship.set_vent(at(10), :x, 60)
  ship.set_vent(at(11), :x, 90)
  (ship, b)
}

// Returns a ship that has a duct between A and B, and their ids.
fn grille(air_in_a: Int, air_in_b: Int, rate: Int) -> (Ship, RoomId, RoomId) {
  (start, a, b) = two_rooms(air_in_a, air_in_b)
  var ship = start
  ship.set_normal_pressure(100)
  ship.set_vent(at(3), :x, rate)
  (ship, a, b)
}

test "a leak tails off as the pressure falls" {
  (start, b) = cracked_hull(600)
  var ship = start
  for amount in [60, 54, 49] { expect ship.step_air() == [to_space(10, b, amount)] }
  expect ship.room(b)?.air == 437
}

test "a duct passes more than its rate above normal pressure, and is still listed with that rate" {
  (start, b) = cracked_hull(1200)
  var ship = start
  for amount in [120, 108] { expect ship.step_air() == [to_space(10, b, amount)] }
  expect ship.room(b)?.air == 972
  expect ship.ducts_of(b) is [duct] and duct.rate == 60
  expect ship.way_to_space(b) == ship.ducts_of(b)
  expect ship.all_vents().map(vent => vent.rate) == [60, 90]
}

test "a faint leak doesn't stall" {
  (start, b) = cracked_hull(3)
  var ship = start
  for _ in 0..3 { expect ship.step_air() == [to_space(10, b, 1)] }
  expect ship.step_air().is_empty() and ship.total_air() == 0
}

test "a draft between rooms dies away as their pressures near" {
  (start, a, b) = grille(400, 300, 20)
  var ship = start
  for amount in [30, 26, 23] { expect ship.step_air() == [to_room(3, a, b, amount)] }
  expect ship.room(a)?.air == 321 and ship.room(b)?.air == 379
}

test "ends at equal pressure pass nothing" {
  var ship = grille(400, 1200, 20).0
  expect ship.step_air().is_empty()
}

test "a duct goes by the pressures that the earlier ones left" {
  (start, a, b) = grille(200, 0, 40)
  var ship = start
  ship.set_vent(at(0), :x, 50)
  expect ship.step_air() == [to_space(0, a, 50), to_room(3, a, b, 30)]
  expect ship.room(a)?.air == 120 and ship.room(b)?.air == 30
}

test "each step goes by the normal pressure that the ship has then" {
  (start, b) = cracked_hull(300)
  var ship = start
  expect ship.step_air() == [to_space(10, b, 30)]
  expect ship.set_normal_pressure(0) fails PressureTooLow { pressure: 0 }
  expect ship.set_normal_pressure(-5) fails PressureTooLow { pressure: -5 }
  expect ship.normal_pressure() == 100 and ship.step_air() == [to_space(10, b, 27)]
  ship.set_normal_pressure(none)
  expect ship.normal_pressure() is none and ship.step_air() == [to_space(10, b, 60)]
  ship.set_normal_pressure(50)
  expect ship.step_air() == [to_space(10, b, 37)] and ship.room(b)?.air == 146
}

test "the most air leaks at the highest rate, under the highest normal pressure" {
  (start, b) = cracked_hull(9_223_372_036_854_775_807)
  var ship = start
  ship.set_normal_pressure(9_223_372_036_854_775_807)
  for x in [10, 11] { ship.set_vent(at(x), :x, 9_223_372_036_854_775_807) }
  expect ship.step_air() == [to_space(10, b, 1_537_228_672_809_129_302)]
  expect ship.room(b)?.air == 7_686_143_364_045_646_505
}

test "a duct that tries to pass more than an Int holds stops at level, or when its room is empty" {
  (start, a, b) = grille(Int.max_value(), 0, Int.max_value())
  var ship = start
  ship.set_normal_pressure(1)
  expect ship.step_air() == [to_room(3, a, b, 6_917_529_027_641_081_855)]
  expect ship.step_air().is_empty()
  _ = ship.place_block(at(3))
  ship.set_vent(at(0), :x, Int.max_value())
  expect ship.step_air() == [to_space(0, a, 2_305_843_009_213_693_952)]
}

test "rounding up never takes a room past level" {
  (start, a, b) = grille(5, 0, 1)
  var ship = start
  for _ in 0..3 { expect ship.step_air() == [to_room(3, a, b, 1)] }
  expect ship.step_air().is_empty() and ship.room(a)?.air == 2
}
