// The pockets of every chunk, and the links between them.
//
// A pocket is a set of open cells that are connected inside one chunk. Two pockets in neighboring
// chunks are linked when their face masks overlap. So open cells are connected exactly when their
// pockets are, and a search of this graph stands in for a flood of the whole ship.
import ./blocks { Blocks }
import ./geometry { Cell, Region, Side, opposite }
import ./grid { ChunkId, Grid }
import ./links { Links }
import ./mask { Mask, Spot, offset_of, spot_of, spot_on_face }
import ./outline { Outline, Probe }
import ./pockets { PocketId, Pockets, chunk_of }
import ./rooms { RoomId }

// What a pocket is part of. Between edits every pocket has an owner, which it shares with its
// links.
pub type Owner = nobody | space | room(RoomId)

pub type Graph {
  pub readonly grid: Grid,
  blocks: Blocks,
  pub readonly pockets: Pockets,
  pub readonly links: Links,
}

// What opening a region did. A region is connected, so all of this is now one body of air.
pub data Opening {
  volume: Int = 0,               // How many cells were solid.
  pockets: List<PocketId> = [],  // The relabeled pockets, which have no owner yet.
  rooms: Set<RoomId> = Set(),
  reaches_space: Bool = false,
}

// What closing a region did to one room, or to space.
pub data Cut {
  volume: Int = 0,             // How many of its cells are now solid.
  seeds: List<PocketId> = [],  // Every part that's left has at least one of these.
  was_on_edge: Bool = false,   // A pocket that was relabeled used to touch the edge of the box.
}

fn Opening.meet(edit self, owner: Owner) {
  match owner {
    :nobody => {}
    :space => @reaches_space = true
    :room(id) => @rooms.add(id)
  }
}

// Labels and links every chunk. open_cells has to keep to cells that are inside the box.
pub fn Graph.new(grid: Grid, open_cells: fn(ChunkId) -> Mask) -> Graph {
  count = grid.chunk_count()
  var graph = Graph { grid, blocks: Blocks(count), pockets: Pockets(count), links: Links(grid) }
  for chunk in 0..u32(grid.chunk_count()) {
    open = open_cells(chunk)
    graph.blocks.set_mask(chunk, open)
    var rest = copy open
    while rest.first() is some(anchor) {
      _ = graph.add_pocket(chunk, rest.take_pocket(anchor), open, anchor)
    }
  }

  graph
}

// Everything outside the box is open.
pub fn Graph.is_open(self, cell: Cell) -> Bool {
  chunk = @grid.chunk_at(cell) else return true
  @blocks.is_open(chunk, spot_of(cell))
}

// Returns the pocket that has a cell, or none if the cell is solid or outside the box.
pub fn Graph.pocket_at(self, cell: Cell) -> PocketId? {
  chunk = try @grid.chunk_at(cell)
  spot = spot_of(cell)
  if @blocks.is_open(chunk, spot) { @pockets.with_cell(@blocks, chunk, spot) } else { none }
}

pub fn Graph.cells_of(self, id: PocketId) -> Mask {
  @blocks.mask(chunk_of(id)).flood(@pockets.outline(id).anchor)
}

pub fn Graph.cell_of(self, id: PocketId) -> Cell {
  @grid.origin(chunk_of(id)).plus(offset_of(@pockets.outline(id).anchor))
}

// Removes the blocks in a region, and relabels the pockets that they touched.
pub fn Graph.open(edit self, region: Region) -> Opening {
  var opening = Opening {}
  for chunk in @grid.chunks_in(region) {
    var open = @blocks.mask(chunk), opened = @grid.cells_in(chunk, region)
    opened.remove_all(open)
    start = opened.first() else continue
    open.add_all(opened)
    @blocks.set_mask(chunk, open)

    cells = open.flood(start)
    var volume_before = 0
    for absorbed in @pockets.in_chunk(chunk) {
      if not cells.has(@pockets.outline(absorbed).anchor) { continue }
      opening.meet(@pockets.owner(absorbed))
      volume_before += @pockets.outline(absorbed).volume
      _ = @remove_pocket(absorbed)
    }

    added = Outline.of(opened, open, start, @grid, @grid.origin(chunk)).bounds
    @pockets.share_bounds(chunk, Probe.between(added.low(), added.high()))
    id = @add_pocket(chunk, cells, open, start)
    opening.pockets.push(id)
    opening.volume += @pockets.outline(id).volume - volume_before
    if @pockets.outline(id).is_on_edge { opening.meet(:space) }
    for next in @links.list(id) { opening.meet(@pockets.owner(next)) }
  }

  opening
}

// Fills a region with blocks, and relabels the pockets that lost cells. What's left of a pocket
// keeps its owner, even if that room has come apart.
pub fn Graph.close(edit self, region: Region) -> Map<Owner, Cut> {
  var cuts = Map<Owner, Cut>()
  for chunk in @grid.chunks_in(region) {
    closed = @grid.cells_in(chunk, region)
    before = @blocks.mask(chunk)
    var open = copy before, lost = copy closed
    open.remove_all(closed)
    lost.keep_only(before)
    @blocks.set_mask(chunk, open)

    while lost.first() is some(spot) {
      var rest = before.flood(spot)
      lost.remove_all(rest)
      stale = @pockets.with_cells(chunk, rest, spot)
      owner = @pockets.owner(stale)
      pocket = @pockets.outline(stale)
      edit cut = cuts.get_or_insert(owner, Cut {})
      cut.volume += pocket.volume
      cut.seeds.extend(@remove_pocket(stale))
      if pocket.is_on_edge { cut.was_on_edge = true }

      rest.remove_all(closed)
      while rest.first() is some(anchor) {
        id = @add_pocket(chunk, rest.take_pocket(anchor), open, anchor)
        @pockets.owner(id) = owner
        cut.volume -= @pockets.outline(id).volume
        cut.seeds.push(id)
      }
    }
  }

  // A seed may have been removed when its own chunk's turn came, and its id given to another room.
  for owner, edit cut in cuts { cut.seeds.retain(id => @pockets.owner(id) == owner) }
  cuts
}

// Gives an owner to a pocket and to all that it leads to, and returns how many cells changed hands.
// It stops at pockets that have that owner already.
pub simd fn Graph.assign(edit self, start: PocketId, owner: Owner) -> Int {
  if @pockets.owner(start) == owner { return 0 }
  @pockets.owner(start) = owner
  var pending = Deque.of([start]), volume = 0
  while pending.pop_front() is some(id) {
    volume += @pockets.outline(id).volume
    @links.each(id, next => {
      if replace(edit @pockets.owner(next), owner) != owner { pending.push_back(next) }
    })
  }

  volume
}

// Gives an owner to just these pockets, which have to include all that they lead to.
pub fn Graph.assign_all(edit self, ids: [PocketId], owner: Owner) {
  for id in ids { @pockets.owner(id) = owner }
}

// Takes a pocket out of its chunk, and returns those that it was linked to.
fn Graph.remove_pocket(edit self, id: PocketId) -> List<PocketId> {
  others = @links.list(id)
  for other in others { @links.remove(id, other) }
  @pockets.remove(id)
  others
}

// Adds a pocket to a chunk, and links it to each pocket next door whose face mask overlaps its own.
simd fn Graph.add_pocket(
  edit self,
  chunk: ChunkId,
  cells: Mask,
  open: Mask,
  anchor: Spot,
) -> PocketId {
  origin = @grid.origin(chunk)
  id = @pockets.add(chunk, Outline.of(cells, open, anchor, @grid, origin), :nobody)
  for side in Side.all {
    face = cells.face(side)
    if face.is_empty() { continue }
    neighbor = @grid.chunk_beside(origin, side) else continue
    facing = opposite(side)
    face.within(@blocks.mask(neighbor).face(facing)).each_corner((column, row) => {
      _ = @links.add(id, @pockets.with_cell(@blocks, neighbor, spot_on_face(facing, column, row)))
    })
  }

  id
}
