import random
import ./geometry { Cell, Region }
import ./grid { Grid }
import ./mask { Mask }
import ./rooms { Rooms }

expect without_loops([1, 2, 3, 4, 2, 5, 3, 6]) == [1, 2, 5, 3, 6]

fn dig(edit graph: Graph, region: Region) { graph.open(region, graph.survey(region), :space) }

fn expect_way_out(graph: Graph, start: PocketId, route: [PocketId]) {
  expect route[0] == start and graph.is_on_edge(route[route.size - 1])
  expect Set.of(route).size == route.size
  for at in 1..route.size { expect graph.pockets.linked(route[at - 1]).has(route[at]) }
}

// A leak path only takes such a route in a hangar that's far larger than this.
test "a route through an empty hangar's districts has no detour once it's straightened" {
  var rooms = Rooms(), graph = Graph(Grid(Cell(200, 180, 200)), edit rooms, _ => Mask {})
  hole = each(Cell(190, 179, 70), Cell(0, 90, 100))
  dig(edit graph, Region(Cell(1, 1, 1), Cell(198, 178, 198)))
  dig(edit graph, Region(hole, hole))
  var detours = 0
  for chunk in 0..u32(graph.grid.chunk_count()) by 7 {
    start = graph.pockets.in_chunk(chunk)[0]
    winding = fewest_districts(graph, start)
    route = straightened(graph, winding)
    expect_way_out(graph, start, route)
    expect route.size == 1 + graph.grid.steps_between(chunk, graph.grid.chunk_inside(hole))
    detours += Int(winding.size > route.size)
  }

  expect detours > 0
}

test "a straightened route through caves follows links, and is never longer" {
  // In narrow caves, walls may be in the way of every shortcut.
  expect [50, 51, 52, 53, 54, 58, 65].sum(percent_open => straighten_in_caves(percent_open)) > 0
  expect straighten_in_caves(49) > 0 and straighten_in_caves(55) > 0
}

// Returns how many of the routes got shorter.
fn straighten_in_caves(percent_open: Int) -> Int {
  grid = Grid(Cell(400, 4, 400))
  inside = Region(Cell(1, 1, 1), Cell(398, 2, 398))
  var rng = random.new(2), rooms = Rooms(), shortened = 0
  var graph = Graph(grid, edit rooms, chunk => {
    grid.cells_where(chunk, cell => inside.has(cell) and rng.below(100) < percent_open)
  })

  dig(edit graph, Region(Cell(0, 1, 100), Cell(60, 1, 100)))
  for chunk in 0..u32(grid.chunk_count()) {
    start =
      graph.pockets.in_chunk(chunk).first_where(id => graph.owner_of(id) is :space) else continue
    winding = fewest_districts(graph, start)
    route = straightened(graph, winding)
    expect_way_out(graph, start, route)
    expect route.size <= winding.size
    shortened += Int(route.size < winding.size)
  }

  shortened
}
