import random
import ./audit { expect_sound }

fn random_graph(size: Cell, percent_open: Int) -> Graph {
  grid = Grid(size)
  var rng = random.new(7), rooms = Rooms()
  Graph(grid, edit rooms, chunk => {
    inside = grid.cells_in(chunk, grid.bounds)
    var open = Mask {}
    for spot in 0..4096 {
      if inside.has(spot) and rng.below(100) < percent_open { open.add(spot) }
    }

    open
  })
}

test "pockets are linked exactly where their cells touch" {
  expect_sound(random_graph(each(Cell(20, 19, 18), Cell(48, 16, 3)), each(0, 25, 50, 100)))
}

test "the links are right after each edit" {
  var graph = random_graph(Cell(20, 19, 18), 30), rng = random.new(u64(each(0..3)))
  for round in 0..10 {
    corners = List.filled_by(2, _ => Cell(12 + rng.below(8), 12 + rng.below(7), 12 + rng.below(6)))
    region = Region(corners[0], corners[1])
    if round % 2 == 0 {
      graph.open(region, graph.survey(region), :space)
    } else {
      _ = graph.close(region)
    }

    expect_sound(graph)
  }
}

test "districts stay connected, with the right borders, in a ship of many chunks" {
  size = each(Cell(200, 100, 1), Cell(1, 100, 130), Cell(1500, 2, 2))
  var graph = random_graph(size, each(55, 100)), rng = random.new(9)
  for round in 1..=400 {
    corner = Cell(rng.below(size.x), rng.below(size.y), rng.below(size.z))
    region = graph.grid.widened(
      Region(corner, corner),
      Cell(rng.below(2) * 20, rng.below(3) / 2 * 20, rng.below(2) * 20),
    )
    if rng.below(2) == 0 {
      graph.open(region, graph.survey(region), :space)
    } else {
      _ = graph.close(region)
    }

    if round % 100 == 0 { expect_sound(graph) }
  }
}

test "the pockets and links are right after edits of single cells" {
  (size, percent_open) =
    (each(Cell(20, 19, 18), Cell(40, 40, 3), Cell(34, 34, 34)), each(30, 55, 80))
  var graph = random_graph(size, percent_open), rng = random.new(3)
  for round in 1..=12_000 {
    cell = Cell(rng.below(size.x), rng.below(size.y), rng.below(size.z))
    region = Region(cell, cell)
    if rng.below(100) < percent_open {
      graph.open(region, graph.survey(region), :space)
    } else if graph.is_open(cell) and graph.trim(cell) is none {
      _ = graph.close_cell(cell)
    }

    if round % 3000 == 0 { expect_sound(graph) }
  }
}

test "a small room is unlisted unless its id is too high, and keeps its id either way" {
  (number, can_unlist) =
    each((1, true), ((1 << 30) - 2, true), ((1 << 30) - 1, false), (1 << 40, false))
  var graph = random_graph(Cell(5, 3, 3), 0)
  for x in 1..=3 {
    region = Region(Cell(x, 1, 1), Cell(x, 1, 1))
    graph.open(region, graph.survey(region), :room(RoomId(number)))
    id = graph.pocket_at(region.low) else panic("the cell is open")
    expect graph.owner_of(id) == :room(RoomId(number))
    expect is_unlisted(graph.pockets.district(id)) == can_unlist
    expect_sound(graph)
  }
}
