// Why each chunk of the box has a number of its own.
part of grid

spec fn Grid.chunk_number(self, position: Cell) -> Int {
  opaque

  position.x + @chunks_across.x * (position.y + @chunks_across.y * position.z)
}

spec fn offset_in_chunk(cell: Cell) -> Cell { Cell(cell.x & 15, cell.y & 15, cell.z & 15) }

spec fn is_origin_of(cell: Cell, origin: Cell) -> Bool {
  offset = offset_in_chunk(cell)
  cell.x == origin.x + offset.x and cell.y == origin.y + offset.y and cell.z == origin.z + offset.z
}

proof fn spot_gives_offset(cell: Cell) { claim offset_of(spot_of(cell)) == offset_in_chunk(cell) }

proof fn number_fits(grid: Grid, cell: Cell) {
  spec across = grid.chunks_across
  spec at = chunk_position(cell)
  spec number = grid.chunk_number(at)
  claim if grid.bounds.has(cell) {
    0 <= number < max_chunks
      and number % across.x == at.x
      and number / across.x % across.y == at.y
      and number / across.x / across.y == at.z
  }
}

// Whether a list has each chunk from low to high that a loop over them reaches before (x, y, z).
spec fn Grid.lists_chunks(
  self,
  chunks: [ChunkId],
  low: Cell,
  high: Cell,
  x: Int,
  y: Int,
  z: Int,
) -> Bool {
  every at: Cell {
    is_done = at.z < z or (at.z == z and (at.y < y or (at.y == y and at.x < x)))
    if is_between(low, at, high) and is_done { chunks.any(chunk => chunk == @chunk_number(at)) }
  }
}

pub proof fn step_inside_chunk(grid: Grid, cell: Cell, side: Side) {
  spec next = cell.toward(side)
  spec offset = offset_of(spot_of(cell)).toward(side)

  require grid.bounds.has(cell),
    grid.bounds.has(next),
    is_between(Cell(0, 0, 0), offset, Cell(15, 15, 15))

  claim grid.chunk_with(next) == grid.chunk_with(cell) and is_in_same_chunk(cell, next)
  claim offset_of(spot_of(next)) == offset

  spot_gives_offset(cell)
  same_position(cell, next)
}

proof fn same_position(a: Cell, b: Cell) {
  claim is_in_same_chunk(a, b) == (chunk_position(a) == chunk_position(b))
}
