// Splits and breaches a tube at the far end of the longest box that a ship may have, along each
// axis.
import airtight { Cell, Region, Room, Ship }

const length = 1 << 24

fn turned(axis: Int, along: Int, across: Int) -> Cell {
  [Cell(along, across, across), Cell(across, along, across), Cell(across, across, along)][axis]
}

fn main() {
  for axis in 0..3 {
    (first, last) = (turned(axis, 1, 1), turned(axis, length - 2, 1))
    tube = Region(first, last)
    var ship = Ship.from_blocks(turned(axis, length, 3), cell => not tube.has(cell))
    [whole] = ship.all_rooms() else panic("the tube is one room")
    if whole.volume != length - 2 { panic("the room has all of the tube") }

    ship.add_air(whole.id, 7 * (length - 3))
    _ = ship.place_block(turned(axis, length - 3, 1))
    end = ship.room_at(last) else panic("the last cell is sealed")
    if end != Room { id: end.id, volume: 1, air: 7, cell: last } {
      panic("it has its share of air")
    }

    hole = turned(axis, length - 1, 1)
    if ship.remove_block(hole) != [:breached(end)] { panic("the hole vents the last cell") }
    if ship.leak_path(last) != [last, hole, turned(axis, length, 1)] {
      panic("the leak is at the hole")
    }
  }
}
