// Cells, boxes of cells, and the six directions between them.
import ./layer { each_bit }

// The position of one block.
pub data Cell { x: Int, y: Int, z: Int }

pub fn Cell.new(x: Int, y: Int, z: Int) -> Cell { Cell { x, y, z } }

Cell is Shown {
  fn text(self) -> Text { "({@x}, {@y}, {@z})" }
}

pub table Side | step: Cell {
  low_x        | Cell(-1, 0, 0)
  high_x       | Cell(1, 0, 0)
  low_y        | Cell(0, -1, 0)
  high_y       | Cell(0, 1, 0)
  low_z        | Cell(0, 0, -1)
  high_z       | Cell(0, 0, 1)
}

// The step leads to the next higher cell.
pub table Axis | step: Cell {
  x            | Cell(1, 0, 0)
  y            | Cell(0, 1, 0)
  z            | Cell(0, 0, 1)
}

pub table opposite(side: Side) -> Side {
  :low_x  => :high_x
  :high_x => :low_x
  :low_y  => :high_y
  :high_y => :low_y
  :low_z  => :high_z
  :high_z => :low_z
}

// A set of sides, with a bit for each in their order.
pub data Sides { bits: u8 }

pub inline fn Sides.has(self, side: Side) -> Bool { ((@bits >> Int(side)) & 1) != 0 }

pub inline fn Sides.union(self, other: Sides) -> Sides { Sides { bits: @bits | other.bits } }

pub inline fn Sides.opposite_pairs(self) -> Int { (@bits & (@bits >> 1) & 0b01_01_01).count_ones() }

pub inline fn Sides.each(self, visit: fn(Side)) {
  each_bit(@bits, number => visit(Side.all[number]))
}

pub fn Cell.plus(self, other: Cell) -> Cell { Cell(@x + other.x, @y + other.y, @z + other.z) }

// What `plus(side.step)` returns. Where that would overflow, it's the cell itself.
pub spec fn Cell.toward(self, side: Side) -> Cell {
  (x, y, z) = (@x + side.step.x, @y + side.step.y, @z + side.step.z)
  fits = min(x, min(y, z)) >= Int.min_value() and max(x, max(y, z)) <= Int.max_value()
  if fits { Cell { x, y, z } } else { self }
}

pub fn Cell.minus(self, other: Cell) -> Cell { Cell(@x - other.x, @y - other.y, @z - other.z) }

pub fn Cell.shares_a_face_with(self, other: Cell) -> Bool {
  claim result == (self != other and Side.all.any(side => @toward(side) == other))

  (@x - other.x).abs() + (@y - other.y).abs() + (@z - other.z).abs() == 1
}

// A box of one or more cells, which includes both of its corners.
pub data Region { low: Cell, high: Cell } where low.x <= high.x, low.y <= high.y, low.z <= high.z

// Returns the box that has these opposite corners, in either order.
pub fn Region.new(a: Cell, b: Cell) -> Region {
  claim result.has(a) and result.has(b)
  claim every other: Region {
    if other.has(a) and other.has(b) { other.has(result.low) and other.has(result.high) }
  }

  Region {
    low: Cell(min(a.x, b.x), min(a.y, b.y), min(a.z, b.z)),
    high: Cell(max(a.x, b.x), max(a.y, b.y), max(a.z, b.z)),
  }
}

pub fn Region.has(self, cell: Cell) -> Bool {
  @low.x <= cell.x <= @high.x and @low.y <= cell.y <= @high.y and @low.z <= cell.z <= @high.z
}
