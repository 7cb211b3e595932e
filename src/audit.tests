// Checks a graph's pockets, links and districts against their definitions, for other tests to call.
import ./districts { DistrictId, is_unlisted }
import ./geometry { Cell, Side }
import ./graph { Graph }
import ./grid { Grid }
import ./mask { Mask, offset_of }
import ./pockets { PocketId, chunk_of }

// This goes a cell at a time.
pub fn expect_sound(graph: Graph) {
  var links = Set<(PocketId, PocketId)>(), volumes = Map<PocketId, Int>(), on_edge = Set<PocketId>()
  for cell in all_cells(graph.grid) {
    expect graph.is_open(cell) == (graph.pocket_at(cell) is not none)
    id = graph.pocket_at(cell) else continue
    volumes.increment(id)
    for side in Side.all {
      next = cell.plus(side.step)
      if not graph.grid.bounds.has(next) { on_edge.add(id) }
      other = graph.pocket_at(next) else continue
      if graph.grid.chunk_at(next) == graph.grid.chunk_at(cell) {
        expect other == id
      } else {
        links.add((id, other))
      }
    }
  }

  chunks = graph.grid.chunks_in(graph.grid.bounds)
  expect chunks.sum(chunk => graph.pockets.in_chunk(chunk).size) == volumes.size
  var link_count = 0
  for id, volume in volumes {
    (pocket, others) = (graph.pockets.outline(id), graph.pockets.linked(id))
    expect pocket.volume == volume and pocket.is_on_edge == on_edge.has(id)
    expect graph.pocket_at(graph.grid.origin(chunk_of(id)).plus(offset_of(pocket.anchor))) == id
    expect_true_bounds(graph, id)
    expect others.all(other => links.has((id, other)))
    expect Set.of(others).size == others.size
    link_count += others.size
  }

  expect link_count == links.size
  expect_sound_districts(graph, volumes.keys())
}

// Bounds may be too wide, but exclusive ones can't have a cell of another pocket.
fn expect_true_bounds(graph: Graph, id: PocketId) {
  (bounds, cells) = (graph.pockets.bounds(id), graph.cells_of(id))
  var inside = Mask.of_box(bounds.low(), bounds.high())
  inside.keep_only(if bounds.is_exclusive() { graph.blocks.mask(chunk_of(id)) } else { cells })
  expect inside == cells and cells.volume() == graph.pockets.outline(id).volume
}

pub fn expect_sound_districts(graph: Graph, all: [PocketId]) {
  for district, members in all.group_by(id => graph.pockets.district(id)) {
    outlines = members.map(id => graph.pockets.outline(id))
    var reached: List<PocketId> = [members[0]], done = 0, borders = Map<DistrictId, Int>()
    while done < reached.size {
      for next in graph.pockets.linked(reached[done]) {
        other = graph.pockets.district(next)
        if other == district { reached.push_unique(next) } else { borders.increment(other) }
      }

      done += 1
    }

    expect reached.size == members.size
    if is_unlisted(district) {
      expect borders.is_empty() and members.size <= graph.districts.sizes.full / 4
      expect not outlines.any(outline => outline.is_on_edge)
      continue
    }

    expect graph.districts.size(district) == members.size
    expect graph.districts.volume(district) == outlines.sum(outline => outline.volume)
    expect graph.districts.is_on_edge(district) == outlines.any(outline => outline.is_on_edge)
    expect borders
      == Map.of(graph.districts.borders(district), border => (border.other, Int(border.link_count)))
  }
}

fn all_cells(grid: Grid) -> List<Cell> {
  var cells = List<Cell>()
  for z in 0..=grid.bounds.high.z {
    for y in 0..=grid.bounds.high.y {
      for x in 0..=grid.bounds.high.x { cells.push(Cell(x, y, z)) }
    }
  }

  cells
}
