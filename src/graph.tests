import random

// Checks the graph against its definition, a cell at a time.
fn expect_sound(graph: Graph) {
  var links = Set<(PocketId, PocketId)>(), volumes = Map<PocketId, Int>(), on_edge = Set<PocketId>()
  for cell in all_cells(graph.grid) {
    expect graph.is_open(cell) == (graph.pocket_at(cell) is not none)
    id = graph.pocket_at(cell) else continue
    volumes.increment(id)
    for side in Side.all {
      next = cell.plus(side.step)
      if not graph.grid.bounds.has(next) { on_edge.add(id) }
      other = graph.pocket_at(next) else continue
      if graph.grid.chunk_at(next) == graph.grid.chunk_at(cell) {
        expect other == id
      } else {
        links.add((id, other))
      }
    }
  }

  chunks = graph.grid.chunks_in(graph.grid.bounds)
  expect chunks.sum(chunk => graph.pockets.in_chunk(chunk).size) == volumes.size
  var link_count = 0
  for id, volume in volumes {
    (pocket, others) = (graph.pockets.outline(id), graph.links.list(id))
    expect pocket.volume == volume and pocket.is_on_edge == on_edge.has(id)
    expect graph.pocket_at(graph.cell_of(id)) == id
    expect others.all(other => links.has((id, other)))
    expect Set.of(others).size == others.size
    link_count += others.size
  }

  expect link_count == links.size
}

fn all_cells(grid: Grid) -> List<Cell> {
  var cells = List<Cell>()
  for z in 0..=grid.bounds.high.z {
    for y in 0..=grid.bounds.high.y {
      for x in 0..=grid.bounds.high.x { cells.push(Cell(x, y, z)) }
    }
  }

  cells
}

fn random_graph(size: Cell, percent_open: Int) -> Graph {
  grid = Grid(size)
  var rng = random.new(7)
  Graph(grid, chunk => {
    inside = grid.cells_in(chunk, grid.bounds)
    var open = Mask {}
    for spot in 0..4096 {
      if inside.has(spot) and rng.below(100) < percent_open { open.add(spot) }
    }

    open
  })
}

test "pockets are linked exactly where their cells touch" {
  expect_sound(random_graph(each(Cell(20, 19, 18), Cell(48, 16, 3)), each(0, 25, 50, 100)))
}

test "the links are right after each edit" {
  var graph = random_graph(Cell(20, 19, 18), 30), rng = random.new(u64(each(0..3)))
  for round in 0..10 {
    corners = List.filled_by(2, _ => Cell(12 + rng.below(8), 12 + rng.below(7), 12 + rng.below(6)))
    region = Region(corners[0], corners[1])
    if round % 2 == 0 {
      graph.open(region, graph.survey(region), :nobody)
    } else {
      _ = graph.close(region)
    }

    expect_sound(graph)
  }
}
