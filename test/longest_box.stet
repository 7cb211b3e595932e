// Splits and breaches a tube at the far end of the longest box that a ship may have, along each
// axis.
import airtight { Cell, Region, Room, Ship }
import ../support/turn { Turn }

const length = 1 << 24

fn main() {
  for turn in [Turn.xyz, Turn.yxz, Turn.zyx] {
    (first, last) = (turn.to_ship(Cell(1, 1, 1)), turn.to_ship(Cell(length - 2, 1, 1)))
    tube = Region(first, last)
    var ship = Ship.from_blocks(turn.to_ship(Cell(length, 3, 3)), cell => not tube.has(cell))
    [whole] = ship.all_rooms() else panic("the tube is one room")
    if whole.volume != length - 2 { panic("the room has all of the tube") }

    ship.add_air(whole.id, 7 * (length - 3))
    _ = ship.place_block(turn.to_ship(Cell(length - 3, 1, 1)))
    end = ship.room_at(last) else panic("the last cell is sealed")
    if end != Room { id: end.id, volume: 1, air: 7, cell: last } {
      panic("it has its share of air")
    }

    hole = turn.to_ship(Cell(length - 1, 1, 1))
    if ship.remove_block(hole) != [:breached(end)] { panic("the hole vents the last cell") }
    if ship.leak_path(last) != [last, hole, turn.to_ship(Cell(length, 1, 1))] {
      panic("the leak is at the hole")
    }
  }
}
