// Builds the graph of a whole ship at once.
part of graph

// Labels and links every chunk, and adds the sealed rooms to rooms, in the order of their first
// cells. open_cells has to keep to cells that are inside the box.
pub fn Graph.new(grid: Grid, edit rooms: Rooms, open_cells: fn(ChunkId) -> Mask) -> Graph {
  count = grid.chunk_count()
  var graph = Graph {
    grid,
    blocks: Blocks(count),
    pockets: Pockets(grid),
    // This makes a search of one district about as costly as a search of all of them.
    districts: Districts(max(count.isqrt(), 4)),
  }

  for chunk in 0..u32(count) { graph.load_chunk(chunk, open_cells(chunk)) }
  graph.find_rooms(graph.found_districts(), edit rooms)
  graph
}

fn Graph.load_chunk(edit self, chunk: ChunkId, open: Mask) {
  @blocks.set_mask(chunk, open)
  origin = @grid.origin(chunk)
  var rest = copy open
  while rest.first() is some(anchor) {
    cells = rest.take_pocket(anchor)
    id = @pockets.add(chunk, Outline.of(cells, open, anchor, @grid, origin), no_district)
    for other in @pockets_beside(origin, cells) { _ = @pockets.link(id, other) }
  }
}

// The pocket that a district was started from, and the district's volume if it's a small room.
type Founder { pocket: PocketId, room_volume: u32 = 0 }

// Puts every pocket in a district, and returns their founders in order. Small rooms have no ids
// yet, so they all get the same one.
fn Graph.found_districts(edit self) -> List<Founder> {
  var founders = List<Founder>(), members = List<PocketId>()
  for chunk in 0..u32(@grid.chunk_count()) {
    for pocket in @pockets.in_chunk(chunk) {
      if @pockets.district(pocket) != no_district { continue }
      district = @found_district(pocket, edit members)
      if @districts.can_unlist(district) {
        founders.push(Founder { pocket, room_volume: u32(@districts.volume(district)) })
        for member in members { @pockets.district(member) = first_unlisted }
        @districts.remove(district)
      } else {
        founders.push(Founder { pocket })
        @settle(pocket)
      }
    }
  }

  founders
}

simd fn Graph.find_rooms(edit self, founders: [Founder], edit rooms: Rooms) {
  for id in 0..u32(@districts.id_count()) {
    if @districts.is_on_edge(id) { _ = @districts.assign(id, :space) }
  }

  for Founder { pocket, room_volume } in founders {
    var volume: Int = room_volume
    if volume == 0 {
      if @owner_of(pocket) is not :nobody { continue }
      volume = @districts.assign(@pockets.district(pocket), :room(rooms.next_id()))
    } else if unlisted_id(rooms.next_id()) is some(district) {
      rezone(edit @pockets, pocket, district, _ => {})
    } else {
      @adopt(@districts.add(:room(rooms.next_id())), pocket)
    }

    _ = rooms.seal(Part { volume, cell: anchor_cell(@grid, @pockets, pocket) })
  }
}
