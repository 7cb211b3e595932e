// What a ship keeps of a pocket's cells. It's a few numbers, since the chunk's air mask has the
// rest.
import ./geometry { Cell, Region, Sides }
import ./grid { Grid }
import ./layer { Layer }
import ./mask { Mask, Spot, is_between, offset_of }

// A box in a chunk, packed so that one addition compares all six of its sides. Each side has five
// bits, with 16 - low or high + 1. Adding x or 15 - x sets the top one if x is on the inner side.
pub data Bounds { bits: u32 }

pub inline fn Bounds.new(bits: u32) -> Bounds { Bounds { bits } }

pub const no_bounds = Bounds { bits: 0 }

const top_bits: u32 = 0b10000_10000_10000_10000_10000_10000

// This is set only if every open cell in the box is the pocket's own, as most often it is.
const exclusive_bit: u32 = 1 << 30

// Cells to compare with many bounds.
pub type Probe { bits: u32 }

inline fn pack(lows: Cell, highs: Cell) -> u32 {
  u32(lows.x | (lows.y << 5) | (lows.z << 10) | (highs.x << 15) | (highs.y << 20) | (highs.z << 25))
}

pub inline fn Probe.between(low: Cell, high: Cell) -> Probe {
  Probe { bits: pack(high, Cell(15, 15, 15).minus(low)) }
}

pub inline fn Bounds.between(low: Cell, high: Cell) -> Bounds {
  Bounds { bits: pack(Cell(16, 16, 16).minus(low), high.plus(Cell(1, 1, 1))) }
}

pub inline fn Bounds.of_spot(spot: Spot) -> Bounds {
  Bounds.between(offset_of(spot), offset_of(spot))
}

inline fn Bounds.side(self, number: Int) -> Int { (@bits >> (5 * number)) & 31 }

pub inline fn Bounds.low(self) -> Cell { Cell(16 - @side(0), 16 - @side(1), 16 - @side(2)) }

pub inline fn Bounds.high(self) -> Cell { Cell(@side(3) - 1, @side(4) - 1, @side(5) - 1) }

// Returns the sides of the chunk that the box touches.
pub inline fn Bounds.sides(self) -> Sides {
  var bits = 0
  for axis in 0..3 {
    bits |= ((@side(axis) >> 4) + 2 * (@side(axis + 3) >> 4)) << (2 * axis)
  }

  Sides { bits: u8(bits) }
}

// Bounds give back their corners, and meet just the boxes that share a cell with them.
pub proof fn bounds_are_a_box(ours: Region, theirs: Region, is_exclusive: Bool) {
  spec chunk = Region(Cell(0, 0, 0), Cell(15, 15, 15))

  require chunk.has(ours.low), chunk.has(ours.high), chunk.has(theirs.low), chunk.has(theirs.high)

  spec bounds = Bounds.between(ours.low, ours.high).with_exclusive(is_exclusive)
  claim bounds.low() == ours.low and bounds.high() == ours.high
  claim bounds.is_exclusive() == is_exclusive and bounds != no_bounds
  claim bounds.meets(Probe.between(theirs.low, theirs.high))
    == (is_between(ours.low, ours.low, theirs.high)
      and is_between(theirs.low, theirs.low, ours.high))
}

// The sum can't carry from one side into the next.
pub inline fn Bounds.meets(self, probe: Probe) -> Bool {
  ((@bits +% probe.bits) & top_bits) == top_bits
}

// Returns the least bounds that have both, which aren't exclusive.
pub inline fn Bounds.union(self, other: Bounds) -> Bounds {
  var bits: u32 = 0
  for side in 0..6 {
    bits |= max(@bits & (u32(31) << (5 * side)), other.bits & (u32(31) << (5 * side)))
  }

  Bounds { bits }
}

pub inline fn Bounds.probe(self) -> Probe { Probe.between(@low(), @high()) }

pub inline fn Bounds.is_exclusive(self) -> Bool { (@bits & exclusive_bit) != 0 }

pub inline fn Bounds.with_exclusive(self, is_exclusive: Bool) -> Bounds {
  Bounds { bits: (@bits & ~exclusive_bit) | if is_exclusive { exclusive_bit } else { 0 } }
}

// The anchor is any one of the pocket's cells. It's on the edge if one of them shares a face with
// the space outside the ship's box.
pub data Outline { bounds: Bounds, volume: Int, anchor: Spot, is_on_edge: Bool }

// The outlines can't have a cell in common.
pub inline fn Outline.union(self, other: Outline) -> Outline {
  Outline {
    bounds: @bounds.union(other.bounds),
    volume: @volume + other.volume,
    anchor: @anchor,
    is_on_edge: @is_on_edge or other.is_on_edge,
  }
}

// Returns the outline of a pocket, given all of its chunk's open cells.
pub simd fn Outline.of(cells: Mask, open: Mask, anchor: Spot, grid: Grid, origin: Cell) -> Outline {
  var shadow = Layer {}, layers: u16 = 0
  for z in 0..16 {
    shadow = shadow.union(cells.layers[z])
    layers |= u16(not cells.layers[z].is_empty()) << z
  }

  (columns, rows) = (shadow.used_columns(), shadow.used_rows())
  low = Cell(columns.trailing_zeros(), rows.trailing_zeros(), layers.trailing_zeros())
  high = Cell(columns.bit_width() - 1, rows.bit_width() - 1, layers.bit_width() - 1)
  var others = Layer {}
  for z in low.z..=high.z {
    others = others.union(open.layers[z].without(cells.layers[z]))
  }

  is_exclusive = others.within(Layer.crossing(columns, rows)).is_empty()
  Outline {
    bounds: Bounds.between(low, high).with_exclusive(is_exclusive),
    volume: cells.volume(),
    anchor,
    is_on_edge: grid.reaches_edge(origin.plus(low), origin.plus(high)),
  }
}
