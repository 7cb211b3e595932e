// The station of the long game: decks of cabins that open onto long corridors, inside a hull that
// has space around it. Two bulkheads, with one door each, divide it into three sections.
import airtight { Cell, Region }
import random

const cabin_width = 12
const deck_height = 5

// The deck plan is a grid of plots, each the size of a cabin. Every third row is a corridor. In the
// middle of each section, a passage crosses the corridors, and has hatches to the next decks.
pub data Layout { box: Cell, hull: Region, plots: Cell, section_width: Int }

// The station's size is in cabins, and has to be a multiple of 3 along x and z.
pub fn Layout.new(box: Cell, plots: Cell) -> Layout {
  span = Cell(plots.x * cabin_width, plots.y * deck_height, plots.z * cabin_width)
  low = Cell((box.x - span.x) / 2, (box.y - span.y) / 2, (box.z - span.z) / 2)
  Layout { box, hull: Region(low, low.plus(span)), plots, section_width: span.x / 3 }
}

pub fn Layout.is_solid(self, cell: Cell) -> Bool {
  if not @hull.has(cell) { return false }
  if @is_armor(cell) {
    return cell != @bulkhead_door(0) and cell != @bulkhead_door(1)
  }

  at = cell.minus(@hull.low)
  (x, y, z) = (at.x % cabin_width, at.y % deck_height, at.z % cabin_width)
  if x != 0 and y != 0 and z != 0 { return false }

  plot = Cell(at.x / cabin_width, at.y / deck_height, at.z / cabin_width)
  if @is_in_hangar(at) { return false }
  is_passage = plot.x % (@plots.x / 3) == @plots.x / 6
  if y == 0 { return not (is_passage and x == 3 and z == 3) }
  if x == 0 { return z == 0 or plot.z % 3 != 1 }
  if is_passage { return false }
  x != 6 or y != 1 or plot.z % 3 == 0 or starts_shut(plot)
}

// The hull and the bulkheads, which players can't mine.
pub fn Layout.is_armor(self, cell: Cell) -> Bool {
  (low, high) = (@hull.low, @hull.high)
  is_on_hull = cell.x == low.x
    or cell.y == low.y
    or cell.z == low.z
    or cell.x == high.x
    or cell.y == high.y
    or cell.z == high.z
  is_on_bulkhead = cell.x == low.x + @section_width or cell.x == high.x - @section_width
  (is_on_hull or is_on_bulkhead) and @hull.has(cell)
}

// Each section has a hangar at one end of its lowest decks.
fn Layout.is_in_hangar(self, at: Cell) -> Bool {
  at.y < @plots.y / 4 * deck_height and at.z < @plots.z / 6 * cabin_width
}

fn starts_shut(plot: Cell) -> Bool {
  mixed = u64(plot.x + 1000 * (plot.y + 1000 * plot.z)) *% 0x9e37_79b9_7f4a_7c15
  (((mixed ^ (mixed >> 32)) *% 0x9e37_79b9_7f4a_7c15) >> 63) == 1
}

pub fn Layout.bulkhead_door(self, number: Int) -> Cell {
  @corner(Cell(@plots.x / 3 * (number + 1), @plots.y / 2, @plots.z / 6 * 3 + 1)).plus(Cell(0, 1, 6))
}

fn Layout.corner(self, plot: Cell) -> Cell {
  @hull.low.plus(Cell(plot.x * cabin_width, plot.y * deck_height, plot.z * cabin_width))
}

// Returns the lowest corner of a plot whose row is this far past a multiple of 3.
fn Layout.random_plot(self, edit rng: random.Rng, row: Int) -> Cell {
  @corner(Cell(rng.below(@plots.x), rng.below(@plots.y), rng.below(@plots.z / 3) * 3 + row))
}

pub fn Layout.random_door(self, edit rng: random.Rng) -> Cell {
  row = 1 + rng.below(2)
  @random_plot(edit rng, row).plus(Cell(6, 1, 0))
}

pub fn Layout.random_corridor_cell(self, edit rng: random.Rng) -> Cell {
  @random_plot(edit rng, 1).plus(Cell(6, 2, 6))
}

// Returns the cell of the hull at the end of a corridor.
pub fn Layout.random_porthole(self, edit rng: random.Rng) -> Cell {
  Cell { ..@random_corridor_cell(edit rng), x: @hull.low.x }
}

// Returns the inside of a cabin, or the wall between it and a corridor.
pub fn Layout.random_wall_or_cabin(self, edit rng: random.Rng) -> Region {
  corner = @random_plot(edit rng, 2)
  if rng.below(2) == 0 {
    Region(corner.plus(Cell(1, 1, 0)), corner.plus(Cell(11, 4, 0)))
  } else {
    Region(corner.plus(Cell(1, 1, 1)), corner.plus(Cell(11, 4, 11)))
  }
}
