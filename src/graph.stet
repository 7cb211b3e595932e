// The pockets of every chunk, and the links between them.
//
// A pocket is a set of open cells that are connected inside one chunk. Two pockets in neighboring
// chunks are linked when their face masks overlap. So open cells are connected exactly when their
// pockets are, and a search of this graph stands in for a flood of the whole ship.
part opening, closing

import ./blocks { Blocks }
import ./geometry { Cell, Region, Side, opposite }
import ./grid { ChunkId, Grid }
import ./links { Links }
import ./mask { Mask, Spot, offset_of, spot_of, spot_on_face }
import ./outline { Outline, Probe }
import ./pockets { PocketId, Pockets, chunk_of }
import ./rooms { RoomId }

// What a pocket is part of. Between edits every pocket has an owner, which it shares with its
// links.
pub type Owner = nobody | space | room(RoomId)

pub type Graph {
  pub readonly grid: Grid,
  blocks: Blocks,
  pub readonly pockets: Pockets,
  pub readonly links: Links,
}

// Labels and links every chunk. open_cells has to keep to cells that are inside the box.
pub fn Graph.new(grid: Grid, open_cells: fn(ChunkId) -> Mask) -> Graph {
  count = grid.chunk_count()
  var graph = Graph { grid, blocks: Blocks(count), pockets: Pockets(count), links: Links(grid) }
  for chunk in 0..u32(grid.chunk_count()) {
    open = open_cells(chunk)
    graph.blocks.set_mask(chunk, open)
    var rest = copy open
    while rest.first() is some(anchor) {
      _ = graph.add_pocket(chunk, rest.take_pocket(anchor), open, anchor)
    }
  }

  graph
}

// Everything outside the box is open.
pub fn Graph.is_open(self, cell: Cell) -> Bool {
  chunk = @grid.chunk_at(cell) else return true
  @blocks.is_open(chunk, spot_of(cell))
}

// Returns the pocket that has a cell, or none if the cell is solid or outside the box.
pub fn Graph.pocket_at(self, cell: Cell) -> PocketId? {
  chunk = try @grid.chunk_at(cell)
  spot = spot_of(cell)
  if @blocks.is_open(chunk, spot) { @pockets.with_cell(@blocks, chunk, spot) } else { none }
}

pub fn Graph.cells_of(self, id: PocketId) -> Mask {
  @blocks.mask(chunk_of(id)).flood(@pockets.outline(id).anchor)
}

pub fn Graph.cell_of(self, id: PocketId) -> Cell {
  @grid.origin(chunk_of(id)).plus(offset_of(@pockets.outline(id).anchor))
}

pub inline fn Graph.owner_of(self, id: PocketId) -> Owner { @pockets.owner(id) }

// Gives an owner to a pocket and to all that it leads to, and returns how many cells changed hands.
// It stops at pockets that have that owner already.
pub simd fn Graph.assign(edit self, start: PocketId, owner: Owner) -> Int {
  if @pockets.owner(start) == owner { return 0 }
  @pockets.owner(start) = owner
  var pending = Deque.of([start]), volume = 0
  while pending.pop_front() is some(id) {
    volume += @pockets.outline(id).volume
    @links.each(id, next => {
      if replace(edit @pockets.owner(next), owner) != owner { pending.push_back(next) }
    })
  }

  volume
}

// Gives an owner to just these pockets, which have to include all that they lead to.
pub fn Graph.assign_all(edit self, ids: [PocketId], owner: Owner) {
  for id in ids { @pockets.owner(id) = owner }
}

// Takes a pocket out of its chunk, and returns those that it was linked to.
fn Graph.remove_pocket(edit self, id: PocketId) -> List<PocketId> {
  others = @links.list(id)
  for other in others { @links.remove(id, other) }
  @pockets.remove(id)
  others
}

fn Graph.add_pocket(edit self, chunk: ChunkId, cells: Mask, open: Mask, anchor: Spot) -> PocketId {
  origin = @grid.origin(chunk)
  id = @pockets.add(chunk, Outline.of(cells, open, anchor, @grid, origin), :nobody)
  @link_faces(id, origin, cells)
  id
}

// Links a pocket to each pocket next door whose face mask overlaps its own.
simd fn Graph.link_faces(edit self, id: PocketId, origin: Cell, cells: Mask) {
  for side in Side.all {
    face = cells.face(side)
    if face.is_empty() { continue }
    neighbor = @grid.chunk_beside(origin, side) else continue
    facing = opposite(side)
    face.within(@blocks.mask(neighbor).face(facing)).each_corner((column, row) => {
      _ = @links.add(id, @pockets.with_cell(@blocks, neighbor, spot_on_face(facing, column, row)))
    })
  }
}
