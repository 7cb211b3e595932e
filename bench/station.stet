// A station that fills its box with cabins, whose doors are all open, so that it's one room. That's
// the hardest case for an edit. A bulkhead across the middle has a single door.
import airtight { Cell, Region }
import random

const cabin_width = 12
const deck_height = 5

pub data Station { size: Cell, bulkhead_x: Int, inside: Region }

pub fn Station.new(size: Cell) -> Station {
  // The hull is made thick enough that every cabin is whole.
  high = Cell(
    (size.x - 1).round_down(cabin_width) - 1,
    (size.y - 1).round_down(deck_height) - 1,
    (size.z - 1).round_down(cabin_width) - 1,
  )

  Station {
    size,
    bulkhead_x: (high.x / 2).round_down(cabin_width),
    inside: Region(Cell(1, 1, 1), high),
  }
}

pub fn Station.bulkhead_door(self) -> Cell { Cell(@bulkhead_x, 1, 6) }

pub fn Station.is_solid(self, cell: Cell) -> Bool {
  if not @inside.has(cell) { return true }
  if cell.x == @bulkhead_x { return cell != @bulkhead_door() }
  (x, y, z) = (cell.x % cabin_width, cell.y % deck_height, cell.z % cabin_width)
  if y == 0 { return x != 3 or z != 3 }
  if x == 0 { return y > 2 or z != 6 }
  z == 0 and (y > 2 or x != 6)
}

// Returns the lowest corner of a cabin's walls.
pub fn Station.random_cabin(self, edit rng: random.Rng) -> Cell {
  high = @inside.high
  Cell(
    rng.below(high.x).round_down(cabin_width),
    rng.below(high.y).round_down(deck_height),
    rng.below(high.z).round_down(cabin_width),
  )
}
