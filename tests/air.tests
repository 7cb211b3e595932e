import airtight { AirError, RoomId }
import ./two_rooms { at, two_rooms }

test "air is added to one room and taken from it" {
  (start, first, second) = two_rooms()
  var ship = start
  ship.add_air(first, 100)
  ship.add_air(second, 7)
  ship.take_air(first, 30)
  expect ship.room(first)?.air == 70 and ship.room(second)?.air == 7 and ship.total_air() == 77
  ship.take_air(second, 7)
  expect ship.room(second)?.air == 0
}

test "a refused amount changes nothing" {
  (start, first, second) = two_rooms()
  var ship = start
  ship.add_air(first, Int.max_value() - 5)
  before = ship.all_rooms()
  expect ship.add_air(second, 6) fails :too_much_air
  expect ship.take_air(second, 1) fails :not_enough_air
  expect ship.add_air(RoomId(99), 1) fails :no_such_room
  expect ship.take_air(RoomId(99), 0) fails :no_such_room
  expect ship.all_rooms() == before and ship.total_air() == Int.max_value() - 5
  ship.add_air(second, 5)
}

test "a negative amount is refused, and 0 is fine" {
  (start, a, _) = two_rooms(10)
  var ship = start
  amount = each(-1, Int.min_value())
  expect ship.add_air(a, amount) fails :negative_amount
  expect ship.take_air(a, amount) fails :negative_amount
  ship.add_air(a, 0)
  ship.take_air(a, 0)
  expect ship.room(a)?.air == 10 and ship.total_air() == 10
}

expect "{AirError.negative_amount}" == "the amount of air is negative"

test "a negative amount for a room that's gone is refused because it's gone" {
  (start, a, _) = two_rooms(10)
  var ship = start
  _ = ship.remove_block(at(0))
  expect ship.add_air(a, -1) fails :no_such_room
  expect ship.take_air(a, -1) fails :no_such_room
}

test "air that a breach loses no longer counts toward the most that a ship may hold" {
  (start, _, b) = two_rooms(9_223_372_036_854_775_807)
  var ship = start
  expect ship.add_air(b, 1) fails :too_much_air
  expect ship.add_air(b, -1) fails :negative_amount
  ship.add_air(b, 0)
  expect ship.remove_block(at(0)) is [:breached(_)]
  ship.add_air(b, 9_223_372_036_854_775_807)
  expect ship.total_air() == 9_223_372_036_854_775_807
}
