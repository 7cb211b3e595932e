// How a ship's box of cells is divided into chunks.
part proofs/grid

import masks
import ./geometry { Cell, Region, Side }
import ./mask { Mask, chunk_width, is_between, is_in_same_chunk, offset_of, spot_of }

// A chunk has at most 2^11 pockets, and all of a ship's pockets have to be numbered in 32 bits.
pub const max_chunks = 1 << 20

pub type ChunkId = u32

pub data BadSize { size: Cell }

BadSize is Shown {
  fn text(self) -> Text {
    "a ship's size can't be {@size}: each side needs a cell, and it must fit in {max_chunks} chunks"
  }
}

pub type Grid { pub readonly bounds: Region, chunks_across: Cell }
  claim @bounds.low == Cell(0, 0, 0)
  claim @chunks_across.x == (@bounds.high.x >> 4) + 1
  claim @chunks_across.y == (@bounds.high.y >> 4) + 1
  claim @chunks_across.z == (@bounds.high.z >> 4) + 1
  claim @chunks_across.x * @chunks_across.y * @chunks_across.z <= max_chunks

// What `chunk_at` returns.
pub spec fn Grid.chunk_with(self, cell: Cell) -> ChunkId? {
  opaque

  claim (result is not none) == @bounds.has(cell) by { number_fits(self, cell) }

  number = @chunk_number(chunk_position(cell))
  if @bounds.has(cell) and 0 <= number < max_chunks { u32(number) } else { none }
}

pub fn Grid.new(size: Cell) -> Grid fails BadSize {
  claim if succeeds {
    every cell: Cell {
      result.bounds.has(cell)
        == (0 <= cell.x < size.x and 0 <= cell.y < size.y and 0 <= cell.z < size.z)
    }
  }

  if not [size.x, size.y, size.z].all(side => 1 <= side <= max_chunks * chunk_width) {
    fail BadSize { size }
  }

  last = size.minus(Cell(1, 1, 1))
  across = chunk_position(last).plus(Cell(1, 1, 1))
  if across.x * across.y * across.z > max_chunks { fail BadSize { size } }
  Grid { bounds: Region(Cell(0, 0, 0), last), chunks_across: across }
}

pub fn Grid.chunk_count(self) -> Int { @chunks_across.x * @chunks_across.y * @chunks_across.z }

// Returns the chunk that has a cell, or none if the cell is outside the box.
pub inline fn Grid.chunk_at(self, cell: Cell) -> ChunkId? {
  claim result == @chunk_with(cell)

  if @bounds.has(cell) { @chunk_inside(cell) } else { none }
}

// Returns the chunk that has a cell, which has to be inside the box.
pub inline fn Grid.chunk_inside(self, cell: Cell) -> ChunkId {
  claim if @bounds.has(cell) { @chunk_with(cell) == result }

  @chunk_id(chunk_position(cell))
}

// No two cells of the box have the same chunk and spot.
pub proof fn cell_has_its_own_spot(grid: Grid, cell: Cell) {
  claim every other: Cell {
    if grid.bounds.has(cell)
        and grid.chunk_with(other) == grid.chunk_with(cell)
        and spot_of(other) == spot_of(cell) {
      other == cell
    }
  }
}

// Returns a chunk's lowest cell.
pub fn Grid.origin(self, chunk: ChunkId) -> Cell {
  claim every cell: Cell {
    if @chunk_with(cell) == chunk { is_origin_of(cell, result) }
  }

  row = Int(chunk) / @chunks_across.x
  Cell(
    Int(chunk) % @chunks_across.x * chunk_width,
    row % @chunks_across.y * chunk_width,
    row / @chunks_across.y * chunk_width,
  )
}

// Returns how many chunks lie between a chunk and the nearest side of the box.
pub inline fn Grid.depth(self, chunk: ChunkId) -> Int {
  before = chunk_position(@origin(chunk))
  after = @chunks_across.minus(before).minus(Cell(1, 1, 1))
  min(min(before.x, min(before.y, before.z)), min(after.x, min(after.y, after.z)))
}

// Returns how many steps lead from one chunk to another, if nothing is in the way.
pub fn Grid.steps_between(self, from: ChunkId, to: ChunkId) -> Int {
  gap = @origin(to).minus(@origin(from))
  (gap.x.abs() + gap.y.abs() + gap.z.abs()) / chunk_width
}

// Returns the chunk that's next to the one with this origin, unless that side faces space.
pub fn Grid.chunk_beside(self, origin: Cell, side: Side) -> ChunkId? {
  step = side.step
  @chunk_at(origin.plus(Cell(step.x * chunk_width, step.y * chunk_width, step.z * chunk_width)))
}

// Returns what a step toward each side adds to a chunk's id. Along an axis that has just one chunk
// it's 0, so that no two steps which can be taken are the same.
pub fn Grid.chunk_steps(self) -> [Int; 6] {
  across = @chunks_across
  (x, y, z) =
    (Int(across.x > 1), Int(across.y > 1) * across.x, Int(across.z > 1) * across.x * across.y)
  [-x, x, -y, y, -z, z]
}

// Returns the chunks that have a cell of a region, which has to be inside the box.
pub fn Grid.chunks_in(self, region: Region) -> List<ChunkId> {
  claim every cell: Cell {
    if region.has(cell) and @chunk_with(cell) is some(chunk) { result.has(chunk) }
  }

  low = chunk_position(region.low)
  high = chunk_position(region.high)
  var chunks = List<ChunkId>()
  for z in low.z..high.z + 1 {
    invariant @lists_chunks(chunks, low, high, low.x, low.y, z)

    for y in low.y..high.y + 1 {
      invariant @lists_chunks(chunks, low, high, low.x, y, z)

      for x in low.x..high.x + 1 {
        invariant @lists_chunks(chunks, low, high, x, y, z)

        chunks.push(@chunk_id(Cell(x, y, z)))
      }
    }
  }

  chunks
}

// Returns a region with a margin around it, as far as that's inside the box.
pub fn Grid.widened(self, region: Region, margin: Cell) -> Region {
  claim every cell: Cell {
    if min(margin.x, min(margin.y, margin.z)) >= 0 and region.has(cell) and @bounds.has(cell) {
      result.has(cell)
    }
  }

  (low, high, last) = (region.low.minus(margin), region.high.plus(margin), @bounds.high)
  Region(
    Cell(max(low.x, 0), max(low.y, 0), max(low.z, 0)),
    Cell(min(high.x, last.x), min(high.y, last.y), min(high.z, last.z)),
  )
}

// Returns the cells of a chunk that are in a region.
pub fn Grid.cells_in(self, chunk: ChunkId, region: Region) -> Mask {
  claim every cell: Cell {
    if @chunk_with(cell) == chunk { result.has(spot_of(cell)) == region.has(cell) }
  }

  origin = @origin(chunk)

  Mask.of_box(region.low.minus(origin), region.high.minus(origin))
}

// Returns the cells of a chunk that are in the box and pass a test, which sees them in order.
pub simd fn Grid.cells_where(self, chunk: ChunkId, test: fn(Cell) -> Bool) -> Mask {
  origin = @origin(chunk)
  last = @bounds.high.minus(origin)

  // This shows the compiler that the cells of a row differ only in the low bits of x, so that it
  // can do most of a test's work once for all of them.
  first_x = Int(u32(origin.x >> 4)) << 4
  var cells = Mask {}
  for z in 0..=min(last.z, 15) {
    for y in 0..=min(last.y, 15) {
      (cell_y, cell_z) = (origin.y + y, origin.z + z)
      var row: u16 = 0
      if last.x >= 15 {
        row = masks.bitmask_x16(x => test(Cell(first_x | x, cell_y, cell_z)))
      } else {
        for x in 0..=last.x { row |= u16(test(Cell(first_x | x, cell_y, cell_z))) << x }
      }

      cells.layers[z].rows[y] = row
    }
  }

  cells
}

// Whether any cell from low to high, which are in the box, shares a face with the space outside it.
pub inline fn Grid.reaches_edge(self, low: Cell, high: Cell) -> Bool {
  claim if @bounds.has(low) and @bounds.has(high) and is_between(low, low, high) {
    result == Side.all.any(
      side => not @bounds.has(low.toward(side)) or not @bounds.has(high.toward(side))
    )
  }

  last = @bounds.high
  low.x == 0 or low.y == 0 or low.z == 0 or high.x == last.x or high.y == last.y or high.z == last.z
}

// Returns the cells of a chunk that are in the box's outermost layer, and so share a face with
// space.
pub fn Grid.edge_cells(self, chunk: ChunkId) -> Mask {
  origin = @origin(chunk)
  var cells = @cells_in(chunk, @bounds)
  inner_low = @bounds.low.plus(Cell(1, 1, 1)).minus(origin)
  inner_high = @bounds.high.minus(Cell(1, 1, 1)).minus(origin)
  cells.remove_all(Mask.of_box(inner_low, inner_high))
  cells
}

fn Grid.chunk_id(self, position: Cell) -> ChunkId {
  claim result == @chunk_number(position)

  u32(position.x + @chunks_across.x * (position.y + @chunks_across.y * position.z))
}

fn chunk_position(cell: Cell) -> Cell { Cell(cell.x >> 4, cell.y >> 4, cell.z >> 4) }
