// Builds the graph of a whole ship at once.
part of graph

// Labels and links every chunk, and adds the sealed rooms to rooms, in the order of their first
// cells. open_cells has to keep to cells that are inside the box.
pub fn Graph.new(grid: Grid, edit rooms: Rooms, open_cells: fn(ChunkId) -> Mask) -> Graph {
  count = grid.chunk_count()
  var graph = Graph {
    grid,
    blocks: Blocks(count),
    pockets: Pockets(count),
    links: Links(grid),
    // This makes a search of one district about as costly as a search of all of them.
    districts: Districts(max(count.isqrt(), 4)),
  }

  for chunk in 0..u32(count) { graph.load_chunk(chunk, open_cells(chunk)) }
  graph.find_rooms(graph.found_districts(), edit rooms)
  graph
}

fn Graph.load_chunk(edit self, chunk: ChunkId, open: Mask) {
  @blocks.set_mask(chunk, open)
  origin = @grid.origin(chunk)
  var rest = copy open
  while rest.first() is some(anchor) {
    cells = rest.take_pocket(anchor)
    id = @pockets.add(chunk, Outline.of(cells, open, anchor, @grid, origin), no_district)
    for other in @pockets_beside(origin, cells) { _ = @links.add(id, other) }
  }
}

// Puts every pocket in a district, and returns in order those that a district was started from.
fn Graph.found_districts(edit self) -> List<PocketId> {
  var founders = List<PocketId>(), members = List<PocketId>()
  for chunk in 0..u32(@grid.chunk_count()) {
    for id in @pockets.in_chunk(chunk) {
      if @pockets.district(id) != no_district { continue }
      founders.push(id)
      @found_district(id, edit members)
    }
  }

  founders
}

fn Graph.find_rooms(edit self, founders: [PocketId], edit rooms: Rooms) {
  for id in 0..u32(@districts.id_count()) {
    if @districts.is_on_edge(id) { _ = @districts.assign(id, :space) }
  }

  for id in founders {
    if @owner_of(id) is not :nobody { continue }
    volume = @districts.assign(@pockets.district(id), :room(rooms.next_id()))
    _ = rooms.seal(Part { volume, cell: anchor_cell(@grid, @pockets, id) })
  }
}
