// A box of 12 x 3 x 3 that's solid but for two rooms on one line. Room A is x = 1 and 2, and room B
// is x = 4 to 9.
import airtight { Cell, Flow, RoomId, Ship }

pub fn at(x: Int) -> Cell { Cell(x, 1, 1) }

pub fn id_at(ship: Ship, x: Int) -> RoomId { ship.room_at(at(x))?.id else panic("it's sealed") }

// Returns the ship, and the ids of A and B.
pub fn two_rooms(air_in_a: Int = 0, air_in_b: Int = 0) -> (Ship, RoomId, RoomId) {
  open = [1, 2, 4, 5, 6, 7, 8, 9].map(x => at(x))
  var ship = Ship.from_blocks(Cell(12, 3, 3), cell => not open.has(cell))
  (a, b) = (id_at(ship, 1), id_at(ship, 4))
  ship.add_air(a, air_in_a)
  ship.add_air(b, air_in_b)
  (ship, a, b)
}

pub fn to_space(x: Int, giver: RoomId, amount: Int) -> Flow {
  Flow { duct: at(x), giver, receiver: :space, amount }
}

pub fn to_room(x: Int, giver: RoomId, receiver: RoomId, amount: Int) -> Flow {
  Flow { duct: at(x), giver, receiver: :room(receiver), amount }
}
