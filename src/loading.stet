// Builds the graph of a whole ship at once.
part of graph

// This many chunks are shared out among the cores at a time.
const batch_size = 256

// Labels and links every chunk, and adds the sealed rooms to rooms, in the order of their first
// cells. open_cells has to keep to cells that are inside the box.
pub fn Graph.new(grid: Grid, edit rooms: Rooms, open_cells: fn(ChunkId) -> Mask) -> Graph {
  claim result.grid == grid and rooms.total_air == old rooms.total_air

  count = grid.chunk_count()
  var graph = Graph {
    grid,
    blocks: Blocks(count),
    pockets: Pockets(grid),
    // This makes a search of one district about as costly as a search of all of them.
    districts: Districts(max(count.isqrt(), 4)),
  }

  for chunk in 0..u32(count) { graph.blocks.set_mask(chunk, open_cells(chunk)) }
  graph.label_chunks()
  graph.link_chunks()
  graph.find_rooms(graph.found_districts(), edit rooms)
  graph
}

fn Graph.label_chunks(edit self) {
  for first in 0..@grid.chunk_count() by batch_size {
    count = min(batch_size, @grid.chunk_count() - first)
    for at, (outlines, most_links) in parallel.filled_by(count, at => @label(u32(first + at))) {
      @pockets.stock(u32(first + at), outlines, most_links, no_district)
    }
  }
}

// Returns a chunk's pockets, and the most links that they can have.
simd fn Graph.label(self, chunk: ChunkId) -> (List<Outline>, Int) {
  (origin, open) = (@grid.origin(chunk), @blocks.mask(chunk))
  var rest = copy open, outlines = List<Outline>(), crossings = 0
  outlines.reserve(32)
  while rest.first() is some(anchor) {
    outlines.push(Outline.of(rest.take_pocket(anchor), open, anchor, @grid, origin))
  }

  @each_crossing(origin, open, (_, _, _, _) => { crossings += 1 })
  (outlines, crossings)
}

fn Graph.link_chunks(edit self) {
  for first in 0..@grid.chunk_count() by batch_size {
    count = min(batch_size, @grid.chunk_count() - first)
    for at, ends in parallel.filled_by(count, at => @find_ends(u32(first + at))) {
      @pockets.stock_ends(u32(first + at), ends)
    }
  }
}

// Returns a chunk's ends of its pockets' links.
simd fn Graph.find_ends(self, chunk: ChunkId) -> List<End> {
  var ends = List<End>(), side_start = 0, last_side = Side.low_x
  ends.reserve(64)
  @each_crossing(@grid.origin(chunk), @blocks.mask(chunk), (side, neighbor, near, far) => {
    if replace(edit last_side, side) != side { side_start = ends.size }
    end = end_between(
      @pockets.find(@blocks, chunk, near),
      side,
      @pockets.find(@blocks, neighbor, far),
    )

    if not ends[side_start..].has(end) { ends.push(end) }
  })

  ends
}

// The pocket that a district was started from, and the district's volume if it's a small room.
type Founder { pocket: PocketId, room_volume: u32 = 0 }

// Puts every pocket in a district, and returns their founders in order. Small rooms have no ids
// yet, so they all get the same one.
fn Graph.found_districts(edit self) -> List<Founder> {
  var founders = List<Founder>(), members = List<PocketId>()
  for chunk in 0..u32(@grid.chunk_count()) {
    for pocket in @pockets.in_chunk(chunk) {
      if @pockets.district(pocket) != no_district { continue }
      district = @found_district(pocket, edit members)
      if @districts.can_unlist(district) {
        founders.push(Founder { pocket, room_volume: u32(@districts.volume(district)) })
        for member in members { @pockets.district(member) = first_unlisted }
        @districts.remove(district)
      } else {
        founders.push(Founder { pocket })
        @settle(pocket)
      }
    }
  }

  founders
}

simd fn Graph.find_rooms(edit self, founders: [Founder], edit rooms: Rooms) {
  claim rooms.total_air == old rooms.total_air

  for id in 0..u32(@districts.id_count()) {
    if @districts.is_on_edge(id) { _ = @districts.assign(id, :space) }
  }

  for Founder { pocket, room_volume } in founders {
    var volume: Int = room_volume
    if volume == 0 {
      if @districts.has_owner(@pockets.district(pocket)) { continue }
      volume = @districts.assign(@pockets.district(pocket), :room(rooms.next_id()))
    } else if unlisted_id(rooms.next_id()) is some(district) {
      rezone(edit @pockets, pocket, district, _ => {})
    } else {
      @adopt(@districts.add(:room(rooms.next_id())), pocket)
    }

    _ = rooms.seal(Part { volume, cell: anchor_cell(@grid, @pockets, pocket) })
  }
}
