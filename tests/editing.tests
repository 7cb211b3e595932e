import airtight { Cell, Event, OutOfBounds, Region, Room, Ship }

// Returns a ship with one row of cells at y = z = 1, drawn as in "#..#.#", and blocks all round it.
// Its rooms get these amounts of air, from left to right.
fn corridor(plan: Str, air: [Int]) -> Ship {
  var ship =
    Ship.from_blocks(Cell(plan.size, 3, 3), cell => cell != at(cell.x) or plan[cell.x] == '#')
  for index, room in ship.all_rooms() { ship.add_air(room.id, air[index]) }
  ship
}

fn at(x: Int) -> Cell { Cell(x, 1, 1) }

fn room(ship: Ship, x: Int) -> Room { ship.room_at(at(x)) else panic("no room is at {x}") }

test "opening a door pools the air, under the larger room's id" {
  var ship = corridor("#..#...............#", [10, 5])
  (small, large) = (room(ship, 1), room(ship, 18))
  [:merged(merge)] = ship.remove_block(at(3)) else panic("expected a merge")
  expect merge.before == [large, small] and merge.after == Room { ..large, volume: 18, air: 15 }
  expect ship.all_rooms() == [merge.after] and room(ship, 1) == merge.after
}

test "of rooms that are equally large, the oldest keeps its id" {
  var ship = corridor("#.#.#.#", [1, 2, 4])
  oldest = room(ship, 1)
  [:merged(merge)] = ship.clear(Region(at(4), at(2))) else panic("expected a merge")
  expect merge.before.size == 3 and merge.after == Room { ..oldest, volume: 5, air: 7 }
}

test "digging makes a room with no air, or enlarges one" {
  var ship = corridor("#.####", [9])
  expect ship.remove_block(at(4)) is [:sealed(Room { volume: 1, air: 0, .. })]
  expect ship.remove_block(at(2)) is [:resized(Room { volume: 2, air: 9, .. })]
  expect ship.remove_block(at(2)).is_empty()
}

test "a breach loses one room's air, and says how much" {
  var ship = corridor("#..#..#", [10, 5])
  (left, right) = (room(ship, 1), room(ship, 4))
  expect ship.remove_block(at(0)) == [Event.breached(left)]
  expect ship.place_at(at(2)) == :space and ship.all_rooms() == [right] and ship.total_air() == 5
  expect ship.add_air(left.id, 1) fails :no_such_room
  expect ship.remove_block(at(3)) == [Event.breached(right)]
}

test "an edit that leaves the box is refused whole" {
  var ship = corridor("#.#.#", [1, 2])
  before = ship.all_rooms()
  region = Region(at(2), each(at(-1), at(5), Cell(2, 3, 1), Cell(2, 1, Int.min_value())))
  expect ship.clear(region) fails OutOfBounds { .. }
  expect ship.all_rooms() == before and not ship.is_open(at(2))
}
