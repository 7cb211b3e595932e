// Compares routes to a leak with a plain search, in ships of many shapes that have two holes.
import random
import ../src/geometry { Cell, Region }
import ../src/graph { Graph }
import ../src/grid { Grid }
import ../src/rooms { Rooms }
import ../src/route { route_to_edge }
import ../support/route_model { fewest_pockets_to_edge }
import ../support/turn { Turn }

type Shape = flat | sawtooth | ribbed | gabled | sloping | tube | pillars | cabins | caves

const hangars: [Shape; 6] = [:flat, :sawtooth, :ribbed, :gabled, :sloping, :tube]

fn main() {
  var rng = random.new(1)

  // README.md promises the fewest chunks in any box of up to 2,048, and these have just that many.
  for size in [Cell(1020, 14, 500), Cell(500, 30, 500), Cell(32, 32, 8190), Cell(256, 128, 256)] {
    for shape in Shape.all { check(shape, size, edit rng) }
  }

  // It doesn't promise these, but a detour would be plain to see in them.
  for size in [Cell(800, 14, 800), Cell(450, 36, 450), Cell(36, 36, 4000)] {
    for shape in hangars { check(shape, size, edit rng) }
  }
}

fn Shape.is_open(self, size: Cell, cell: Cell, edit rng: random.Rng) -> Bool {
  Cell { x, y, z } = cell
  rise = size.y - 6
  match self {
    :flat => true
    :sawtooth => y <= 5 + x % 16 * rise / 16
    :ribbed => x % 6 > 1 or y < size.y - 7
    :gabled => y <= 5 + (x % 40 - 20).abs() * rise / 20
    :sloping => y <= 1 + x * rise / size.x
    :tube => {
      (across, up) = ((2 * x - size.x) * size.y, (2 * y - size.y) * size.x)
      across.pow(2) + up.pow(2) < (size.x * size.y).pow(2)
    }
    :pillars => x % 4 > 1 or z % 4 > 1
    :cabins => [x, y, z].all(at => at % 7 != 0) or [x, y, z].count(at => at % 7 == 3) == 2
    :caves => rng.below(100) < 45
  }
}

fn check(shape: Shape, size: Cell, edit rng: random.Rng) {
  turn = Turn.all[rng.below(Turn.all.size)]
  (grid, inside) = (Grid(turn.to_ship(size)), Region(Cell(1, 1, 1), size.minus(Cell(2, 2, 2))))
  var rooms = Rooms()
  var graph = Graph(grid, edit rooms, chunk => grid.cells_where(chunk, turned => {
    cell = turn.to_layout(turned)
    inside.has(cell) and shape.is_open(size, cell, edit rng)
  }))

  // The first two get a shaft through the floor, and the routes start from the rest.
  largest = rooms.oldest_first().max_by(room => room.volume)?.id else panic("the ship has a room")
  var cells = List<Cell>()
  while cells.size < 200 {
    cell = Cell(rng.below(size.x), rng.below(size.y), rng.below(size.z))
    id = graph.pocket_at(turn.to_ship(cell)) else continue
    if graph.owner_of(id) == :room(largest) { cells.push(cell) }
  }

  for cell in cells[..2] {
    shaft = Region(turn.to_ship(cell), turn.to_ship(Cell { ..cell, y: 0 }))
    graph.open(shaft, graph.survey(shaft), :space)
  }

  fewest = fewest_pockets_to_edge(graph)
  for cell in cells[2..] {
    start = graph.pocket_at(turn.to_ship(cell)) else panic("the cell is open")
    found = route_to_edge(graph, start).size
    if found != fewest[start] {
      panic("{shape} in {size}: {found} chunks from {cell}, where {fewest[start]} would do")
    }
  }
}
