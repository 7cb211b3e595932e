import random

// Checks the graph against its definition, a cell at a time.
fn expect_sound(graph: Graph) {
  var links = Set<(PocketId, PocketId)>(), volumes = Map<PocketId, Int>(), on_edge = Set<PocketId>()
  for cell in all_cells(graph.grid) {
    expect graph.is_open(cell) == (graph.pocket_at(cell) is not none)
    id = graph.pocket_at(cell) else continue
    volumes.increment(id)
    for side in Side.all {
      next = cell.plus(side.step)
      if not graph.grid.bounds.has(next) { on_edge.add(id) }
      other = graph.pocket_at(next) else continue
      if graph.grid.chunk_at(next) == graph.grid.chunk_at(cell) {
        expect other == id
      } else {
        links.add((id, other))
      }
    }
  }

  chunks = graph.grid.chunks_in(graph.grid.bounds)
  expect chunks.sum(chunk => graph.pockets.in_chunk(chunk).size) == volumes.size
  var link_count = 0
  for id, volume in volumes {
    (pocket, others) = (graph.pockets.outline(id), graph.pockets.linked(id))
    expect pocket.volume == volume and pocket.is_on_edge == on_edge.has(id)
    expect graph.pocket_at(anchor_cell(graph.grid, graph.pockets, id)) == id
    expect_true_bounds(graph, id)
    expect others.all(other => links.has((id, other)))
    expect Set.of(others).size == others.size
    link_count += others.size
  }

  expect link_count == links.size
  expect_sound_districts(graph, volumes.keys())
}

// Bounds may be too wide, but exclusive ones can't have a cell of another pocket.
fn expect_true_bounds(graph: Graph, id: PocketId) {
  (bounds, cells) = (graph.pockets.bounds(id), graph.cells_of(id))
  var inside = Mask.of_box(bounds.low(), bounds.high())
  inside.keep_only(if bounds.is_exclusive() { graph.blocks.mask(chunk_of(id)) } else { cells })
  expect inside == cells and cells.volume() == graph.pockets.outline(id).volume
}

fn expect_sound_districts(graph: Graph, all: [PocketId]) {
  for district, members in all.group_by(id => graph.pockets.district(id)) {
    outlines = members.map(id => graph.pockets.outline(id))
    var reached: List<PocketId> = [members[0]], done = 0, borders = Map<DistrictId, Int>()
    while done < reached.size {
      for next in graph.pockets.linked(reached[done]) {
        other = graph.pockets.district(next)
        if other == district { reached.push_unique(next) } else { borders.increment(other) }
      }

      done += 1
    }

    expect reached.size == members.size
    if is_unlisted(district) {
      expect borders.is_empty() and members.size <= graph.districts.max_size / 4
      expect not outlines.any(outline => outline.is_on_edge)
      continue
    }

    expect graph.districts.size(district) == members.size
    expect graph.districts.volume(district) == outlines.sum(outline => outline.volume)
    expect graph.districts.is_on_edge(district) == outlines.any(outline => outline.is_on_edge)
    expect borders
      == Map.of(graph.districts.borders(district), border => (border.other, Int(border.link_count)))
  }
}

fn all_cells(grid: Grid) -> List<Cell> {
  var cells = List<Cell>()
  for z in 0..=grid.bounds.high.z {
    for y in 0..=grid.bounds.high.y {
      for x in 0..=grid.bounds.high.x { cells.push(Cell(x, y, z)) }
    }
  }

  cells
}

fn random_graph(size: Cell, percent_open: Int) -> Graph {
  grid = Grid(size)
  var rng = random.new(7), rooms = Rooms()
  Graph(grid, edit rooms, chunk => {
    inside = grid.cells_in(chunk, grid.bounds)
    var open = Mask {}
    for spot in 0..4096 {
      if inside.has(spot) and rng.below(100) < percent_open { open.add(spot) }
    }

    open
  })
}

test "pockets are linked exactly where their cells touch" {
  expect_sound(random_graph(each(Cell(20, 19, 18), Cell(48, 16, 3)), each(0, 25, 50, 100)))
}

test "the links are right after each edit" {
  var graph = random_graph(Cell(20, 19, 18), 30), rng = random.new(u64(each(0..3)))
  for round in 0..10 {
    corners = List.filled_by(2, _ => Cell(12 + rng.below(8), 12 + rng.below(7), 12 + rng.below(6)))
    region = Region(corners[0], corners[1])
    if round % 2 == 0 {
      graph.open(region, graph.survey(region), :nobody)
    } else {
      _ = graph.close(region)
    }

    expect_sound(graph)
  }
}

test "districts stay connected, with the right borders, in a ship of many chunks" {
  size = each(Cell(200, 100, 1), Cell(1, 100, 130), Cell(1500, 2, 2))
  var graph = random_graph(size, each(55, 100)), rng = random.new(9)
  for round in 1..=400 {
    corner = Cell(rng.below(size.x), rng.below(size.y), rng.below(size.z))
    region = graph.grid.widened(
      Region(corner, corner),
      Cell(rng.below(2) * 20, rng.below(3) / 2 * 20, rng.below(2) * 20),
    )
    if rng.below(2) == 0 {
      graph.open(region, graph.survey(region), :nobody)
    } else {
      _ = graph.close(region)
    }

    if round % 100 == 0 { expect_sound(graph) }
  }
}

test "the pockets and links are right after edits of single cells" {
  (size, percent_open) =
    (each(Cell(20, 19, 18), Cell(40, 40, 3), Cell(34, 34, 34)), each(30, 55, 80))
  var graph = random_graph(size, percent_open), rng = random.new(3)
  for round in 1..=12_000 {
    cell = Cell(rng.below(size.x), rng.below(size.y), rng.below(size.z))
    region = Region(cell, cell)
    if rng.below(100) < percent_open {
      graph.open(region, graph.survey(region), :nobody)
    } else if graph.is_open(cell) and graph.trim(cell) is none {
      _ = graph.close_cell(cell)
    }

    if round % 3000 == 0 { expect_sound(graph) }
  }
}

test "a small room is unlisted unless its id is too high, and keeps its id either way" {
  (number, can_unlist) =
    each((1, true), ((1 << 30) - 2, true), ((1 << 30) - 1, false), (1 << 40, false))
  var graph = random_graph(Cell(5, 3, 3), 0)
  for x in 1..=3 {
    region = Region(Cell(x, 1, 1), Cell(x, 1, 1))
    graph.open(region, graph.survey(region), :room(RoomId(number)))
    id = graph.pocket_at(region.low) else panic("the cell is open")
    expect graph.owner_of(id) == :room(RoomId(number))
    expect is_unlisted(graph.pockets.district(id)) == can_unlist
    expect_sound(graph)
  }
}
