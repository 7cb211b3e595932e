import airtight { Cell, Ship }
import ./two_rooms { at, id_at, to_room, to_space, two_rooms }

test "a room empties into space at the duct's rate, and stays sealed" {
  (start, a, _) = two_rooms(25)
  var ship = start
  ship.set_vent(at(0), :x, 10)
  for amount in [10, 10, 5] { expect ship.step_air() == [to_space(0, a, amount)] }
  expect ship.step_air().is_empty()
  expect ship.room(a)?.volume == 2 and ship.total_air() == 0 and ship.leak_path(at(1)) is none
}

test "a block patches a vent" {
  (start, a, _) = two_rooms(25)
  var ship = start
  ship.set_vent(at(0), :x, 10)
  expect ship.step_air() == [to_space(0, a, 10)]
  expect ship.place_block(at(0)).is_empty() and ship.all_vents().is_empty()
  for _ in 0..3 {
    expect ship.step_air().is_empty() and ship.room(a)?.air == 15
  }
}

test "two rooms even out, and stop short of level if it's between whole units" {
  (start, a, b) = two_rooms(101)
  var ship = start
  ship.set_vent(at(3), :x, 50)
  for amount in [50, 25] { expect ship.step_air() == [to_room(3, a, b, amount)] }
  expect ship.step_air().is_empty() and ship.room(a)?.air == 26 and ship.room(b)?.air == 75
}

test "a duct has to run right through a thick wall" {
  (start, _, b) = two_rooms(0, 100)
  var ship = start
  ship.set_vent(at(10), :x, 7)
  expect ship.step_air().is_empty()
  ship.set_vent(at(11), :x, 3)
  expect ship.step_air() == [to_space(10, b, 3)]
  ship.set_vent(at(11), :y, 3)
  expect ship.step_air().is_empty() and ship.room(b)?.air == 97
}

test "ducts act in the order of their cells, and not of their making" {
  (start, a, b) = two_rooms(0, 80)
  var ship = start
  ship.set_vent(at(3), :x, 8)
  ship.set_vent(at(0), :x, 5)
  expect ship.step_air() == [to_room(3, b, a, 8)]
  expect ship.step_air() == [to_space(0, a, 5), to_room(3, b, a, 8)]
  expect ship.room(a)?.air == 11 and ship.room(b)?.air == 64 and ship.total_air() == 75
}

test "a duct's ends follow a split and a breach" {
  (start, a, b) = two_rooms(0, 60)
  var ship = start
  ship.set_vent(at(3), :x, 100)
  _ = ship.place_block(at(6))
  c = id_at(ship, 4)
  expect id_at(ship, 7) == b and ship.room(b)?.air == 36 and ship.room(c)?.air == 24
  expect ship.step_air() == [to_room(3, c, a, 12)]
  expect ship.remove_block(at(0)) is [:breached(lost)] and lost.id == a and lost.air == 12
  expect ship.ducts_of(a) fails :no_such_room
  expect ship.step_air() == [to_space(3, c, 12)] and ship.room(b)?.air == 36
}

test "the most air passes at the highest rate" {
  (start, a, b) = two_rooms(9_223_372_036_854_775_807)
  var ship = start
  ship.set_vent(at(3), :x, 9_223_372_036_854_775_807)
  expect ship.step_air() == [to_room(3, a, b, 6_917_529_027_641_081_855)]
  expect ship.room(a)?.air == 2_305_843_009_213_693_952 and ship.step_air().is_empty()
}

test "a ship without vents has nothing to report" {
  var ship = Ship(Cell(1, 1, 1))
  expect ship.step_air().is_empty() and ship.all_vents().is_empty()
}
