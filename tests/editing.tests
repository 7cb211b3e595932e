import airtight { Cell, Event, OutOfBounds, Region, Room, Ship }
import ./two_rooms { at, two_rooms }

// Returns a ship with one row of cells at y = z = 1, drawn as in "#..#.#", and blocks all round it.
// Its rooms get these amounts of air, from left to right.
fn corridor(plan: Str, air: [Int]) -> Ship {
  var ship =
    Ship.from_blocks(Cell(plan.size, 3, 3), cell => cell != at(cell.x) or plan[cell.x] == '#')
  for index, room in ship.all_rooms() { ship.add_air(room.id, air[index]) }
  ship
}

fn room(ship: Ship, x: Int) -> Room { ship.room_at(at(x)) else panic("no room is at {x}") }

test "opening a door pools the air, under the larger room's id" {
  var ship = corridor("#..#...............#", [10, 5])
  (small, large) = (room(ship, 1), room(ship, 18))
  [:merged(merge)] = ship.remove_block(at(3)) else panic("expected a merge")
  expect merge.before == [large, small] and merge.after == Room { ..large, volume: 18, air: 15 }
  expect ship.all_rooms() == [merge.after] and room(ship, 1) == merge.after
}

test "of rooms that are equally large, the oldest keeps its id" {
  var ship = corridor("#.#.#.#", [1, 2, 4])
  oldest = room(ship, 1)
  [:merged(merge)] = ship.clear(Region(at(4), at(2))) else panic("expected a merge")
  expect merge.before.size == 3 and merge.after == Room { ..oldest, volume: 5, air: 7 }
}

test "digging makes a room with no air, or enlarges one" {
  var ship = corridor("#.####", [9])
  expect ship.remove_block(at(4)) is [:sealed(Room { volume: 1, air: 0, .. })]
  expect ship.remove_block(at(2)) is [:resized(Room { volume: 2, air: 9, .. })]
  expect ship.remove_block(at(2)).is_empty()
}

test "a breach loses one room's air, and says how much" {
  var ship = corridor("#..#..#", [10, 5])
  (left, right) = (room(ship, 1), room(ship, 4))
  expect ship.remove_block(at(0)) == [Event.breached(left)]
  expect ship.place_at(at(2)) == :space and ship.all_rooms() == [right] and ship.total_air() == 5
  expect ship.add_air(left.id, 1) fails :no_such_room
  expect ship.remove_block(at(3)) == [Event.breached(right)]
}

test "an edit that leaves the box is refused whole" {
  var ship = corridor("#.#.#", [1, 2])
  before = ship.all_rooms()
  region = Region(at(2), each(at(-1), at(5), Cell(2, 3, 1), Cell(2, 1, Int.min_value())))
  expect ship.clear(region) fails OutOfBounds { .. }
  expect ship.fill(region) fails OutOfBounds { .. }
  expect ship.all_rooms() == before and not ship.is_open(at(2))
}

test "shutting a door shares the air by volume, and the larger part keeps the id" {
  var ship = corridor("#.....................#", [100])
  before = room(ship, 1)
  [:split(split)] = ship.place_block(at(6)) else panic("expected a split")
  expect split.before == before and split.after == [room(ship, 21), room(ship, 1)]
  expect split.after.map(part => (part.volume, part.air)) == [(15, 75), (5, 25)]
  expect room(ship, 21).id == before.id
}

test "a block pushes the air aside, until there's nowhere left for it" {
  var ship = corridor("#..#", [9])
  [:resized(last)] = ship.place_block(at(1)) else panic("expected a smaller room")
  expect last.volume == 1 and last.air == 9 and last.cell == at(2)
  expect ship.place_block(at(1)).is_empty()
  expect ship.place_block(at(2)) == [Event.filled(last)] and ship.total_air() == 0
}

test "patching a hole seals an empty room, however far the hole is from the edge" {
  var ship = corridor(".".repeat(99) + "#", [])
  x = each(0, 1, 15, 16, 50, 97)
  [:sealed(patched)] = ship.place_block(at(x)) else panic("expected a new room")
  expect patched.volume == 98 - x and patched.air == 0 and room(ship, 98) == patched
}

test "a room with two holes is sealed only by the second patch" {
  var ship = corridor(".".repeat(100), [])
  expect ship.place_block(at(40)).is_empty()
  expect ship.place_block(at(80)) is [:sealed(Room { volume: 39, .. })]
}

test "a ring splits only when its second door shuts" {
  var ship = Ship.from_blocks(Cell(100, 100, 3), _ => true)
  _ = ship.clear(Region(Cell(1, 1, 1), Cell(98, 98, 1)))
  _ = ship.fill(Region(Cell(2, 2, 1), Cell(97, 97, 1)))
  expect ship.place_block(at(50)) is [:resized(Room { volume: 387, .. })]
  [:split(split)] = ship.place_block(Cell(50, 98, 1)) else panic("expected a split")
  expect split.after.map(part => part.volume) == [2 * 49 + 96, 2 * 48 + 96]
}

// The hall is one pocket, so its search ends first, though it has more cells than the tunnel.
test "a hall keeps its id when a long tunnel is shut off from it" {
  var ship = Ship.from_blocks(Cell(300, 16, 16), _ => true)
  _ = ship.clear(Region(at(1), at(298)))
  _ = ship.clear(Region(at(1), Cell(10, 10, 10)))
  hall = room(ship, 1)
  [:split(split)] = ship.place_block(at(11)) else panic("expected a split")
  expect split.after.map(part => part.volume) == [1000, 287] and room(ship, 1).id == hall.id
  for x in 12..=298 { expect room(ship, x) == split.after[1] }
}

test "one edit can fill one room and shrink another" {
  var ship = two_rooms(10, 60).0
  (a, b) = (room(ship, 1), room(ship, 4))
  [:filled(filled), :resized(resized)] =
    ship.fill(Region(at(5), at(1))) else panic("expected a filled room and a smaller one")
  expect filled == a and filled.air == 10
  expect (resized.id, resized.volume, resized.air) == (b.id, 4, 60) and ship.total_air() == 60
}

test "rooms that one edit joins and opens to space are each breached, and don't merge" {
  var ship = two_rooms(10, 60).0
  (a, b) = (room(ship, 1), room(ship, 4))
  expect (a.volume, a.air, b.volume, b.air) == (2, 10, 6, 60)
  expect ship.clear(Region(at(0), at(3))) == [Event.breached(a), Event.breached(b)]
  expect ship.all_rooms().is_empty() and ship.total_air() == 0
}
