// Remembers which pockets have the ends of ducts. In caves and winding tunnels it can take a flood
// to tell, and a flood for each end would make a step take most of a frame.
import ./geometry { Cell, Region }
import ./graph { Graph }
import ./grid { ChunkId, Grid }
import ./mask { Spot, spot_of }
import ./pockets { PocketId }

// A cell stays in the same pocket until its own chunk is edited, whatever becomes of its room.
pub type PocketCache { by_chunk: Map<ChunkId, Map<Spot, PocketId>> = Map() }

pub fn PocketCache.new() -> PocketCache { PocketCache {} }

// Returns what `graph.pocket_at` does, for a cell inside the box.
pub inline fn PocketCache.pocket_at(edit self, graph: Graph, cell: Cell) -> PocketId? {
  if not graph.is_open(cell) { return none }
  (chunk, spot) = (graph.grid.chunk_inside(cell), spot_of(cell))
  if graph.pockets.by_bounds(chunk, spot) is some(id) { return id }
  edit known = @by_chunk.get_or_insert(chunk, Map())
  known.get_or_insert_by(spot, () => graph.pockets.with_cell(graph.blocks, chunk, spot))
}

// Every edit has to call this.
pub inline fn PocketCache.forget(edit self, grid: Grid, region: Region) {
  if @by_chunk.is_empty() { return }
  for chunk in grid.chunks_in(region) { @by_chunk.swap_remove(chunk) }
}
