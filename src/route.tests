import random
import ../support/random_cell { random_cell }
import ../support/route_model { fewest_pockets_to_edge }
import ./geometry { Cell, Region, Side }
import ./grid { Grid }
import ./mask { Mask }
import ./pockets { chunk_of }
import ./rooms { Rooms }

fn dig(edit graph: Graph, region: Region) { graph.open(region, graph.survey(region), :space) }

fn expect_way_out(graph: Graph, start: PocketId, route: [PocketId]) {
  expect route[0] == start and graph.is_on_edge(route[route.size - 1])
  expect_linked(graph, route)
}

fn expect_linked(graph: Graph, route: [PocketId]) {
  expect Set.of(route).size == route.size
  for at in 1..route.size { expect graph.pockets.linked(route[at - 1]).has(route[at]) }
}

type Hangar { graph: Graph, inside: Region }

// Returns an empty hangar that has a few holes. It's long on one, two or three axes, and its hull
// may fall anywhere in a chunk.
fn random_hangar(edit rng: random.Rng) -> Hangar {
  var spans = match rng.below(3) {
    0 => [6000, 1 + rng.below(20), 1 + rng.below(6)]
    1 => [500, 500, 1 + rng.below(8)]
    else => [150, 130, 90 + rng.below(16)]
  }

  rng.shuffle(edit spans)
  (low, one) = (Cell(rng.below(34), rng.below(34), rng.below(34)), Cell(1, 1, 1))
  inside = Region(low.plus(one), low.plus(Cell(spans[0], spans[1], spans[2])))
  hull = Region(low, inside.high.plus(one))
  grid = Grid(hull.high.plus(low).plus(one))
  var rooms = Rooms()
  var graph = Graph(grid, edit rooms, chunk => {
    var open = grid.cells_in(chunk, grid.bounds)
    open.remove_all(grid.cells_in(chunk, hull))
    open
  })

  dig(edit graph, inside)
  for _ in 0..=rng.below(4) {
    (cell, wall) = (random_cell(edit rng, inside), [hull.low, hull.high][rng.below(2)])
    holes = [Cell { ..cell, x: wall.x }, Cell { ..cell, y: wall.y }, Cell { ..cell, z: wall.z }]
    hole = holes[rng.below(3)]
    dig(edit graph, Region(hole, hole))
  }

  Hangar { graph, inside }
}

fn Hangar.random_pocket(self, edit rng: random.Rng) -> PocketId {
  @graph.pocket_at(random_cell(edit rng, @inside)) else panic("the hangar is empty")
}

test "a route across an empty hangar of any shape has the fewest pockets" {
  var rng = random.new(u64(each(0..60)))
  hangar = random_hangar(edit rng)
  fewest = fewest_pockets_to_edge(hangar.graph)
  for _ in 0..10 {
    start = hangar.random_pocket(edit rng)
    route = route_to_edge(hangar.graph, start)
    expect_way_out(hangar.graph, start, route)
    expect route.size == fewest[start]
  }
}

// Returns the pockets of a walk that goes from one random cell of a hangar to the next.
fn Hangar.random_route(self, edit rng: random.Rng) -> List<PocketId> {
  var cells: List<Cell> = [random_cell(edit rng, @inside)]
  for _ in 0..3 {
    goal = random_cell(edit rng, @inside)
    for side in Side.all {
      while cells.last() is some(here) and Region(here, goal).has(here.plus(side.step)) {
        cells.push(here.plus(side.step))
      }
    }
  }

  var route = cells.filter_map(cell => @graph.pocket_at(cell))
  route.dedup()
  route
}

test "any route through an empty hangar has no detour once it's straightened" {
  straighten_in_hangar(u64(each(0..60)))
}

test "a detour is cut even if a shortcut has gone out by one hole and in by another" {
  straighten_in_hangar(each(630, 910, 1098))
}

fn straighten_in_hangar(seed: u64) {
  var rng = random.new(seed)
  hangar = random_hangar(edit rng)
  for _ in 0..10 {
    winding = hangar.random_route(edit rng)
    (first, last) = (winding[0], winding[winding.size - 1])
    route = straightened(hangar.graph, winding)
    expect_linked(hangar.graph, route)
    expect route.first() == first and route.last() == last
    expect route.size == 1 + hangar.graph.grid.steps_between(chunk_of(first), chunk_of(last))
  }
}

// A leak path only takes such a route in a hangar that's far larger than this.
test "a route through an empty hangar's districts has no detour once it's straightened" {
  var rooms = Rooms(), graph = Graph(Grid(Cell(200, 180, 200)), edit rooms, _ => Mask {})
  hole = each(Cell(190, 179, 70), Cell(0, 90, 100))
  dig(edit graph, Region(Cell(1, 1, 1), Cell(198, 178, 198)))
  dig(edit graph, Region(hole, hole))
  var detours = 0
  for chunk in 0..u32(graph.grid.chunk_count()) by 7 {
    start = graph.pockets.in_chunk(chunk)[0]
    winding = fewest_districts(graph, start)
    route = straightened(graph, winding)
    expect_way_out(graph, start, route)
    expect route.size == 1 + graph.grid.steps_between(chunk, graph.grid.chunk_inside(hole))
    detours += Int(winding.size > route.size)
  }

  expect detours > 0
}

test "a straightened route through caves follows links, and is never longer" {
  // In narrow caves, walls may be in the way of every shortcut.
  flat = Cell(400, 4, 400)
  expect [50, 51, 52, 53, 54, 58, 65].sum(percent => straighten_in_caves(flat, percent)) > 0
  expect straighten_in_caves(flat, 49) > 0 and straighten_in_caves(flat, 55) > 0
}

test "a straightened route has no loop, even in caves where a shortcut crosses it" {
  expect straighten_in_caves(Cell(128, 128, 128), 38, seed: 4) > 0
}

// Returns how many of the routes got shorter.
fn straighten_in_caves(size: Cell, percent_open: Int, seed: u64 = 2) -> Int {
  grid = Grid(size)
  inside = Region(Cell(1, 1, 1), size.minus(Cell(2, 2, 2)))
  var rng = random.new(seed), rooms = Rooms(), shortened = 0
  var graph = Graph(grid, edit rooms, chunk => {
    grid.cells_where(chunk, cell => inside.has(cell) and rng.below(100) < percent_open)
  })

  dig(edit graph, Region(Cell(0, 1, 100), Cell(60, 1, 100)))
  for chunk in 0..u32(grid.chunk_count()) {
    start =
      graph.pockets.in_chunk(chunk).first_where(id => graph.owner_of(id) is :space) else continue
    winding = fewest_districts(graph, start)
    route = straightened(graph, winding)
    expect_way_out(graph, start, route)
    expect route.size <= winding.size
    shortened += Int(route.size < winding.size)
  }

  shortened
}
