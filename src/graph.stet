// The pockets of every chunk, and the links between them.
//
// A pocket is a set of open cells that are connected inside one chunk. Two pockets in neighboring
// chunks are linked when their face masks overlap. So open cells are connected exactly when their
// pockets are, and a search of this graph stands in for a flood of the whole ship.
import ./blocks { Blocks }
import ./geometry { Cell, Region, Side, opposite }
import ./grid { ChunkId, Grid }
import ./mask { Mask, Spot, offset_of, spot_of, spot_on_face }
import ./outline { Bounds, Outline, Probe, no_bounds }
import ./rooms { RoomId }

pub type PocketId = u32

// What a pocket is part of. Between edits every pocket has an owner, which it shares with its
// links.
pub type Owner = nobody | space | room(RoomId)

pub data Pocket {
  links: List<PocketId>,
  volume: u16,
  is_on_edge: Bool,  // One of its cells shares a face with the space outside the box.
  chunk: ChunkId,
  bounds: Bounds,
  anchor: u16,
}

type Chunk { pockets: List<PocketId> = [] }

pub type Graph {
  pub readonly grid: Grid,
  blocks: Blocks,
  chunks: List<Chunk>,
  pub readonly pockets: List<Pocket> = [],
  // These are kept apart, so that a sweep reads less memory.
  pub readonly owners: List<Owner> = [],
  vacant: List<PocketId> = [],  // Pockets that were removed, whose ids can be used again.
}

// What opening a region did. A region is connected, so all of this is now one body of air.
pub data Opening {
  volume: Int = 0,               // How many cells were solid.
  pockets: List<PocketId> = [],  // The relabeled pockets, which have no owner yet.
  rooms: Set<RoomId> = Set(),
  reaches_space: Bool = false,
}

// What closing a region did to one room, or to space.
pub data Cut {
  volume: Int = 0,             // How many of its cells are now solid.
  seeds: List<PocketId> = [],  // Every part that's left has at least one of these.
  was_on_edge: Bool = false,   // A pocket that was relabeled used to touch the edge of the box.
}

fn Opening.meet(edit self, owner: Owner) {
  match owner {
    :nobody => {}
    :space => @reaches_space = true
    :room(id) => @rooms.add(id)
  }
}

// Labels and links every chunk. open_cells has to keep to cells that are inside the box.
pub fn Graph.new(grid: Grid, open_cells: fn(ChunkId) -> Mask) -> Graph {
  var graph = Graph {
    grid,
    blocks: Blocks(grid.chunk_count()),
    chunks: List.filled(grid.chunk_count(), Chunk {}),
  }

  for chunk in 0..u32(grid.chunk_count()) {
    open = open_cells(chunk)
    graph.blocks.set_mask(chunk, open)
    var rest = copy open
    while rest.first() is some(anchor) {
      _ = graph.add_pocket(chunk, rest.take_pocket(anchor), open, anchor)
    }
  }

  graph
}

// Everything outside the box is open.
pub fn Graph.is_open(self, cell: Cell) -> Bool {
  chunk = @grid.chunk_at(cell) else return true
  @blocks.is_open(chunk, spot_of(cell))
}

// Returns the pocket that has a cell, or none if the cell is solid or outside the box.
pub fn Graph.pocket_at(self, cell: Cell) -> PocketId? {
  chunk = try @grid.chunk_at(cell)
  spot = spot_of(cell)
  if @blocks.is_open(chunk, spot) { @pocket_with(chunk, spot) } else { none }
}

// Returns the pocket that has an open cell. Its bounds nearly always tell, and else a flood does.
fn Graph.pocket_with(self, chunk: ChunkId, spot: Spot) -> PocketId {
  probe = Probe.between(offset_of(spot), offset_of(spot))
  var count = 0, last: PocketId = 0
  for id in @chunks[chunk].pockets {
    if not @pockets[id].bounds.meets(probe) { continue }
    if @pockets[id].bounds.is_exclusive() { return id }
    (count, last) = (count + 1, id)
  }

  if count == 1 { return last }
  @pockets_in(chunk, @blocks.mask(chunk).flood(spot))[0]
}

pub fn Graph.cells_of(self, id: PocketId) -> Mask {
  @blocks.mask(@pockets[id].chunk).flood(@pockets[id].anchor)
}

pub fn Graph.first_cell(self, id: PocketId) -> Cell {
  @grid.origin(@pockets[id].chunk).plus(offset_of(@pockets[id].anchor))
}

// Removes the blocks in a region, and relabels the pockets that they touched.
pub fn Graph.open(edit self, region: Region) -> Opening {
  var opening = Opening {}
  for chunk in @grid.chunks_in(region) {
    var open = @blocks.mask(chunk), opened = @grid.cells_in(chunk, region)
    opened.remove_all(open)
    start = opened.first() else continue
    open.add_all(opened)
    @blocks.set_mask(chunk, open)

    cells = open.flood(start)
    var volume_before = 0
    for absorbed in @pockets_in(chunk, cells) {
      opening.meet(@owners[absorbed])
      volume_before += @remove_pocket(absorbed).volume
    }

    // The pockets that are left may have new cells in their bounds.
    for other in @chunks[chunk].pockets {
      edit bounds = @pockets[other].bounds
      var inside = Mask.of_box(bounds.low(), bounds.high())
      inside.keep_only(opened)
      if inside.first() is not none { bounds = bounds.with_exclusive(false) }
    }

    id = @add_pocket(chunk, cells, open, start)
    opening.pockets.push(id)
    opening.volume += @pockets[id].volume - volume_before
    if @pockets[id].is_on_edge { opening.meet(:space) }
    for next in @pockets[id].links { opening.meet(@owners[next]) }
  }

  opening
}

// Fills a region with blocks, and relabels the pockets that lost cells. What's left of a pocket
// keeps its owner, even if that room has come apart.
pub fn Graph.close(edit self, region: Region) -> Map<Owner, Cut> {
  var cuts = Map<Owner, Cut>()
  for chunk in @grid.chunks_in(region) {
    closed = @grid.cells_in(chunk, region)
    before = @blocks.mask(chunk)
    var open = copy before, lost = copy closed
    open.remove_all(closed)
    lost.keep_only(before)
    @blocks.set_mask(chunk, open)

    while lost.first() is some(spot) {
      var rest = before.flood(spot)
      lost.remove_all(rest)
      stale = @pockets_in(chunk, rest)[0]
      owner = @owners[stale]
      pocket = @remove_pocket(stale)
      edit cut = cuts.get_or_insert(owner, Cut {})
      cut.volume += pocket.volume
      cut.seeds.extend(pocket.links)
      if pocket.is_on_edge { cut.was_on_edge = true }

      rest.remove_all(closed)
      while rest.first() is some(anchor) {
        id = @add_pocket(chunk, rest.take_pocket(anchor), open, anchor)
        @owners[id] = owner
        cut.volume -= @pockets[id].volume
        cut.seeds.push(id)
      }
    }
  }

  // A seed may have been removed when its own chunk's turn came, and its id given to another room.
  for owner, edit cut in cuts { cut.seeds.retain(id => @owners[id] == owner) }
  cuts
}

// Gives an owner to a pocket and to all that it leads to, and returns how many cells changed hands.
// It stops at pockets that have that owner already.
pub fn Graph.assign(edit self, start: PocketId, owner: Owner) -> Int {
  if @owners[start] == owner { return 0 }
  @owners[start] = owner
  var pending = Deque.of([start]), volume = 0
  while pending.pop_front() is some(id) {
    prefetch_pending(@pockets, pending)
    pocket = @pockets[id]
    volume += pocket.volume
    for next in pocket.links {
      if @owners[next] != owner {
        @owners[next] = owner
        pending.push_back(next)
      }
    }
  }

  volume
}

// Gives an owner to just these pockets, which have to include all that they lead to.
pub fn Graph.assign_all(edit self, ids: [PocketId], owner: Owner) {
  for id in ids { @owners[id] = owner }
}

// A sweep of the graph mostly waits for memory. This asks for a pocket some turns before it's
// visited, and for its links once the pocket has had time to arrive.
pub inline fn prefetch_pending(pockets: [Pocket], pending: Deque<PocketId>) {
  if pending.size <= 16 { return }
  pockets.prefetch(pending[16])
  pockets[pending[8]].links.prefetch(0)
}

// Returns the pockets of a chunk whose anchors are among these cells.
fn Graph.pockets_in(self, chunk: ChunkId, cells: Mask) -> List<PocketId> {
  @chunks[chunk].pockets.filter(id => cells.has(@pockets[id].anchor))
}

// Takes a pocket out of its chunk and out of its neighbors' links, and returns it.
fn Graph.remove_pocket(edit self, id: PocketId) -> Pocket {
  pocket = replace(edit @pockets[id], vacant_pocket())
  for next in pocket.links { remove_id(edit @pockets[next].links, id) }
  remove_id(edit @chunks[pocket.chunk].pockets, id)
  @owners[id] = :nobody
  @vacant.push(id)
  pocket
}

fn remove_id(edit ids: List<PocketId>, id: PocketId) {
  _ = ids.swap_remove(ids.find(id) else panic("a pocket is listed by its chunk and its links"))
}

fn vacant_pocket() -> Pocket {
  Pocket { links: [], volume: 0, is_on_edge: false, chunk: 0, bounds: no_bounds, anchor: 0 }
}

// Adds a pocket to a chunk, and links it to each pocket next door whose face mask overlaps its own.
simd fn Graph.add_pocket(
  edit self,
  chunk: ChunkId,
  cells: Mask,
  open: Mask,
  anchor: Spot,
) -> PocketId {
  id = @vacant.pop() else @new_id()
  origin = @grid.origin(chunk)
  var links = List<PocketId>()
  for side in Side.all {
    face = cells.face(side)
    if face.is_empty() { continue }
    neighbor = @grid.chunk_beside(origin, side) else continue
    facing = opposite(side)
    face.within(@blocks.mask(neighbor).face(facing)).each_corner((column, row) => {
      links.push_unique(@pocket_with(neighbor, spot_on_face(facing, column, row)))
    })
  }

  for other in links { @pockets[other].links.push(id) }
  Outline { bounds, volume, .. } = Outline.of(cells, open, anchor)
  is_on_edge = @grid.reaches_edge(origin.plus(bounds.low()), origin.plus(bounds.high()))
  @pockets[id] = Pocket {
    links,
    volume: u16(volume),
    is_on_edge,
    chunk,
    bounds,
    anchor: u16(anchor),
  }

  @chunks[chunk].pockets.push(id)
  id
}

fn Graph.new_id(edit self) -> PocketId {
  @pockets.push(vacant_pocket())
  @owners.push(:nobody)
  u32(@pockets.size - 1)
}
