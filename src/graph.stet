// A ship's open cells, as pockets that are linked from chunk to chunk and grouped into districts.
//
// A pocket is a set of open cells that are connected inside one chunk. Two pockets in neighboring
// chunks are linked when their face masks overlap. So open cells are connected exactly when their
// pockets are, and a search of this graph stands in for a flood of the whole ship.
part loading, opening, closing, zoning, proofs/trimming

import parallel
import ./blocks { Blocks }
import ./districts {
  DistrictId, Districts, Owner, first_mark, first_unlisted, is_unlisted, no_district, unlisted_id,
}
import ./geometry { Cell, Region, Side, Sides, opposite }
import ./grid { ChunkId, Grid, cell_has_its_own_spot, step_inside_chunk }
import ./mask { Mask, Spot, is_in_same_chunk, offset_of, spot_of, spot_on_face }
import ./outline { Bounds, Outline }
import ./pockets { End, PocketId, Pockets, chunk_of, end_between }
import ./race { Race }
import ./rooms { Part, RoomId, Rooms }
import ./vicinity { Vicinity, joins_neighbors, open_side_is_real, way_round_is_real }

pub type Graph {
  pub readonly grid: Grid,
  pub readonly blocks: Blocks,
  pub readonly pockets: Pockets,
  pub readonly districts: Districts,
  race: Race = Race(),
}

// What `is_open` returns. Everything outside the box is open.
pub spec fn Graph.has_open(self, cell: Cell) -> Bool { is_open_in(@grid, @blocks, cell) }

spec fn is_open_in(grid: Grid, blocks: Blocks, cell: Cell) -> Bool {
  grid.chunk_with(cell) is not some(chunk) or blocks.has(chunk, spot_of(cell))
}

// Whether a region's cells are all open, or all solid, and every other cell is as it was before.
pub spec fn Graph.is_rebuilt(self, before: Graph, region: Region, is_open: Bool) -> Bool {
  @grid == before.grid and every cell: Cell {
    @has_open(cell) == if region.has(cell) { is_open } else { before.has_open(cell) }
  }
}

// The same, for just the part of a region that's in some chunks.
spec fn Graph.is_rebuilt_in(
  self,
  before: Graph,
  region: Region,
  chunks: [ChunkId],
  is_open: Bool,
) -> Bool {
  @grid == before.grid and every cell: Cell {
    is_edited = region.has(cell) and @grid.chunk_with(cell) is some(chunk) and chunks.has(chunk)
    @has_open(cell) == if is_edited { is_open } else { before.has_open(cell) }
  }
}

pub inline fn Graph.is_open(self, cell: Cell) -> Bool {
  claim result == @has_open(cell)

  chunk = @grid.chunk_at(cell) else return true
  @blocks.is_open(chunk, spot_of(cell))
}

// Opens a solid cell of the box, or makes an open one solid. The caller has to mend its pockets.
inline fn Graph.flip(edit self, cell: Cell) {
  proved require @grid.bounds.has(cell)
  claim @grid.chunk_with(cell) is some(chunk) and every spot: Spot {
    @blocks.has(chunk, spot) == ((old @blocks).has(chunk, spot) != (spot == spot_of(cell)))
  }

  claim @is_rebuilt(old self, Region(cell, cell), not (old self).has_open(cell))

  proof cell_has_its_own_spot(@grid, cell)
  @blocks.flip(@grid.chunk_inside(cell), spot_of(cell))
}

// Returns the pocket that has a cell, or none if the cell is solid or outside the box.
pub inline fn Graph.pocket_at(self, cell: Cell) -> PocketId? {
  chunk = try @grid.chunk_at(cell)
  spot = spot_of(cell)
  @pockets.prefetch(chunk)
  if @blocks.is_open(chunk, spot) { @pockets.find(@blocks, chunk, spot) } else { none }
}

// Starts to fetch what an edit of a cell, which has to be inside the box, is sure to read.
pub inline fn Graph.prefetch_cell(self, cell: Cell) {
  chunk = @grid.chunk_inside(cell)
  steps = @grid.chunk_steps()
  for axis, at in [cell.x & 15, cell.y & 15, cell.z & 15] {
    @blocks.prefetch(chunk + (Int(at == 15) - Int(at == 0)) * steps[2 * axis + 1])
  }

  @pockets.prefetch_all(chunk)
}

// Starts to fetch the chunks that a small room would have, if one of its pockets touched these
// sides. Otherwise a search would wait for each in turn.
fn Graph.prefetch_beyond(self, chunk: ChunkId, sides: Sides) {
  steps = @grid.chunk_steps()
  var chunks = [Int(chunk); 8], count = 1
  sides.each(side => {
    if sides.has(opposite(side)) { return }
    for at in 0..count { chunks[count + at] = chunks[at] + steps[Int(side)] }
    count *= 2
  })

  for other in chunks[1..count] {
    if not (0 <= other < @grid.chunk_count()) { continue }
    @blocks.prefetch(other)
    @pockets.prefetch_all(u32(other))
  }
}

pub fn Graph.cells_of(self, id: PocketId) -> Mask {
  @blocks.mask(chunk_of(id)).flood(@pockets.outline(id).anchor)
}

fn anchor_cell(grid: Grid, pockets: Pockets, id: PocketId) -> Cell {
  grid.origin(chunk_of(id)).plus(offset_of(pockets.outline(id).anchor))
}

pub inline fn Graph.owner_of(self, id: PocketId) -> Owner {
  @districts.owner(@pockets.district(id))
}

// Few districts are on the edge, so asking about those first saves reading the pocket.
pub inline fn Graph.is_on_edge(self, id: PocketId) -> Bool {
  @districts.is_on_edge(@pockets.district(id)) and @pockets.outline(id).is_on_edge
}

// Gives an owner to an open cell and to all that it leads to.
pub fn Graph.assign(edit self, cell: Cell, owner: Owner) {
  id = @pocket_at(cell) else panic("a room's cell is open")
  _ = @districts.assign(@pockets.district(id), owner)
}

// These keep the districts' counts right, but may leave a district in pieces.

fn Graph.add_pocket(edit self, chunk: ChunkId, outline: Outline, district: DistrictId) -> PocketId {
  @districts.count_in(district, outline)
  @pockets.add(chunk, outline, district)
}

inline fn Graph.reshape_pocket(edit self, id: PocketId, outline: Outline) {
  district = @pockets.district(id)
  if not is_unlisted(district) {
    @districts.count_out(district, @pockets.outline(id))
    @districts.count_in(district, outline)
  }

  @pockets.set_outline(id, outline)
}

// Returns the pockets that it was linked to.
fn Graph.remove_pocket(edit self, id: PocketId) -> List<PocketId> {
  others = @pockets.linked(id)
  for other in others { @unlink(id, other) }
  @districts.count_out(@pockets.district(id), @pockets.outline(id))
  @pockets.remove(id)
  others
}

fn Graph.link(edit self, a: PocketId, b: PocketId) {
  if @pockets.link(a, b) {
    @districts.count_links(@pockets.district(a), @pockets.district(b), 1)
  }
}

fn Graph.unlink(edit self, a: PocketId, b: PocketId) {
  @pockets.unlink(a, b)
  @districts.count_links(@pockets.district(a), @pockets.district(b), -1)
}

// Returns the pockets next door whose face masks overlap those of some cells. It may list one
// twice.
simd fn Graph.pockets_beside(self, origin: Cell, cells: Mask) -> List<PocketId> {
  var others = List<PocketId>()
  @each_crossing(origin, cells, (_, neighbor, _, far) => {
    others.push(@pockets.find(@blocks, neighbor, far))
  })

  others
}

// Visits at least one step through each patch where some of a chunk's cells touch open ones next
// door. It's given the side, the chunk there, and the spots that the step is from and to.
inline fn Graph.each_crossing(
  self,
  origin: Cell,
  cells: Mask,
  visit: fn(Side, ChunkId, Spot, Spot),
) {
  for side in Side.all {
    face = cells.face(side)
    if face.is_empty() { continue }
    neighbor = @grid.chunk_beside(origin, side) else continue
    facing = opposite(side)
    face.within(@blocks.mask(neighbor).face(facing)).each_corner((column, row) => {
      visit(side, neighbor, spot_on_face(side, column, row), spot_on_face(facing, column, row))
    })
  }
}
