import airtight { Cell, Flow, Region, Ship }
import ./two_rooms { at, id_at, to_room, to_space, two_rooms }

test "a room empties into space at the duct's rate, and stays sealed" {
  (start, a, _) = two_rooms(25)
  var ship = start
  ship.set_vent(at(0), :x, 10)
  for amount in [10, 10, 5] { expect ship.step_air() == [to_space(0, a, amount)] }
  expect ship.step_air().is_empty()
  expect ship.room(a)?.volume == 2 and ship.total_air() == 0 and ship.leak_path(at(1)) is none
}

test "a block patches a vent" {
  (start, a, _) = two_rooms(25)
  var ship = start
  ship.set_vent(at(0), :x, 10)
  expect ship.step_air() == [to_space(0, a, 10)]
  expect ship.place_block(at(0)).is_empty() and ship.all_vents().is_empty()
  for _ in 0..3 {
    expect ship.step_air().is_empty() and ship.room(a)?.air == 15
  }
}

test "two rooms even out, and stop short of level if it's between whole units" {
  (start, a, b) = two_rooms(101)
  var ship = start
  ship.set_vent(at(3), :x, 50)
  for amount in [50, 25] { expect ship.step_air() == [to_room(3, a, b, amount)] }
  expect ship.step_air().is_empty() and ship.room(a)?.air == 26 and ship.room(b)?.air == 75
}

test "a duct has to run right through a thick wall" {
  (start, _, b) = two_rooms(0, 100)
  var ship = start
  ship.set_vent(at(10), :x, 7)
  expect ship.step_air().is_empty()
  ship.set_vent(at(11), :x, 3)
  expect ship.step_air() == [to_space(10, b, 3)]
  ship.set_vent(at(11), :y, 3)
  expect ship.step_air().is_empty() and ship.room(b)?.air == 97
}

test "ducts act in the order of their cells, and not of their making" {
  (start, a, b) = two_rooms(0, 80)
  var ship = start
  ship.set_vent(at(3), :x, 8)
  ship.set_vent(at(0), :x, 5)
  expect ship.step_air() == [to_room(3, b, a, 8)]
  expect ship.step_air() == [to_space(0, a, 5), to_room(3, b, a, 8)]
  expect ship.room(a)?.air == 11 and ship.room(b)?.air == 64 and ship.total_air() == 75
}

test "a duct's ends follow a split and a breach" {
  (start, a, b) = two_rooms(0, 60)
  var ship = start
  ship.set_vent(at(3), :x, 100)
  _ = ship.place_block(at(6))
  c = id_at(ship, 4)
  expect id_at(ship, 7) == b and ship.room(b)?.air == 36 and ship.room(c)?.air == 24
  expect ship.step_air() == [to_room(3, c, a, 12)]
  expect ship.remove_block(at(0)) is [:breached(lost)] and lost.id == a and lost.air == 12
  expect ship.ducts_of(a) fails :no_such_room
  expect ship.step_air() == [to_space(3, c, 12)] and ship.room(b)?.air == 36
}

test "the most air passes at the highest rate" {
  (start, a, b) = two_rooms(9_223_372_036_854_775_807)
  var ship = start
  ship.set_vent(at(3), :x, 9_223_372_036_854_775_807)
  expect ship.step_air() == [to_room(3, a, b, 6_917_529_027_641_081_855)]
  expect ship.room(a)?.air == 2_305_843_009_213_693_952 and ship.step_air().is_empty()
}

test "a ship without vents has nothing to report" {
  var ship = Ship(Cell(1, 1, 1))
  expect ship.step_air().is_empty() and ship.all_vents().is_empty()
}

test "a room that leaks through an empty one keeps some air, and still has its way to space" {
  (start, a, b) = two_rooms(0, 8)
  var ship = start
  for x in [0, 3] { ship.set_vent(at(x), :x, 5) }
  if each(false, true) { ship.set_normal_pressure(1) }
  for left in [6, 5, 4, 3] {
    _ = ship.step_air()
    expect ship.room(b)?.air == left
  }

  expect ship.step_air() == [to_space(0, a, 1)] and ship.room(a)?.air == 0
  expect ship.step_air().is_empty() and ship.room(b)?.air == 3
  expect ship.way_to_space(b) is some(way) and way.map(duct => duct.cell) == [at(3), at(0)]
}

test "behind an empty closet, a hangar keeps its volume over the closet's, rounded up" {
  (closet_cells, kept) = each((1, 1_000_000), (3, 333_334))
  hangar = Region(Cell(3, 1, 1), Cell(102, 100, 100))
  var ship = Ship(Cell(104, 102, 102))
  _ = ship.fill(ship.bounds())
  for room in [hangar, Region(at(1), Cell(1, 1, closet_cells))] { _ = ship.clear(room) }
  ship.add_air(id_at(ship, 3), kept + 2)
  for x in [0, 2] { ship.set_vent(at(x), :x, 1000) }
  if each(false, true) { ship.set_normal_pressure(1) }
  for _ in 0..3 { expect not ship.step_air().is_empty() }
  expect ship.step_air().is_empty() and ship.room_at(at(3))?.air == kept
}

test "a block at a duct's end stops it until that's removed, and leaves the vent" {
  (start, a, _) = two_rooms(10)
  var ship = start
  ship.set_vent(at(0), :x, 3)
  expect ship.step_air() == [to_space(0, a, 3)]
  _ = ship.place_block(at(1))
  expect ship.room(a)?.volume == 1 and ship.room(a)?.air == 7
  expect ship.step_air().is_empty()
  expect ship.ducts_of(a).is_empty() and ship.way_to_space(a) is none
  expect ship.all_vents().map(vent => vent.cell) == [at(0)]
  _ = ship.remove_block(at(1))
  expect ship.step_air() == [to_space(0, a, 3)] and ship.total_air() == 4
}

test "a duct that led to space leads to the room that a patch seals" {
  (start, a, b) = two_rooms(0, 60)
  var ship = start
  ship.set_vent(at(3), :x, 7)
  _ = ship.remove_block(at(0))
  expect ship.step_air() == [to_space(3, b, 7)]
  [:sealed(c)] = ship.place_block(at(0)) else panic("expected a new room")
  expect c.volume == 2 and c.air == 0 and c.id != a and c.id != b
  expect ship.step_air() == [to_room(3, b, c.id, 7)]
  expect ship.way_to_space(b) is none and ship.total_air() == 53
}

test "ducts along every axis are listed, and act, by z, then y, then x" {
  (start, a, b) = two_rooms(10)
  var ship = start
  ship.set_vent(Cell(2, 2, 1), :y, 3)
  ship.set_vent(Cell(1, 0, 1), :y, 4)
  ship.set_vent(Cell(1, 1, 0), :z, 5)
  ship.set_vent(Cell(5, 1, 0), :x, 9)
  expected = [(Cell(1, 1, 0), 5), (Cell(1, 0, 1), 4), (Cell(2, 2, 1), 1)]
  expect ship.ducts_of(a).map(duct => duct.cell) == expected.map(((duct, _)) => duct)
  expect ship.ducts_of(b).is_empty()
  expect ship.step_air()
    == expected.map(((duct, amount)) => Flow { duct, giver: a, receiver: :space, amount })
  expect ship.total_air() == 0
}
