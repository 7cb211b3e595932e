import ./mask { spot_of }

test "a size needs a cell on each side, and has to fit in the most chunks allowed" {
  expect Grid(Cell(1, 1, 1)).chunk_count() == 1
  expect Grid(Cell(16, 17, 33)).chunk_count() == 6
  expect Grid(Cell(2048, 1024, 2048)).chunk_count() == max_chunks
  huge = Int.max_value()
  size = each(
    Cell(0, 1, 1),
    Cell(1, Int.min_value(), 1),
    Cell(1, 1, -1),
    Cell(2048, 1025, 2048),
    Cell(huge, huge, huge),
  )

  expect Grid(size) fails BadSize { .. }
}

test "the edge cells are those that have a neighbor outside the box" {
  grid = Grid(each(Cell(1, 2, 3), Cell(16, 17, 18), Cell(33, 3, 5)))
  edges = List.filled_by(grid.chunk_count(), chunk => grid.edge_cells(u32(chunk)))
  for z in 0..=grid.bounds.high.z {
    for y in 0..=grid.bounds.high.y {
      for x in 0..=grid.bounds.high.x {
        cell = Cell(x, y, z)
        chunk = grid.chunk_at(cell) else panic("the cell is in the box")
        expect grid.origin(chunk) == Cell(x - x % 16, y - y % 16, z - z % 16)
        is_on_edge = Side.all.any(side => not grid.bounds.has(cell.plus(side.step)))
        expect edges[chunk].has(spot_of(cell)) == is_on_edge
        expect grid.reaches_edge(cell, cell) == is_on_edge
      }
    }
  }
}
