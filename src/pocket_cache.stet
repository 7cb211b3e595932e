// Remembers which pockets have the ends of ducts, wherever a glance can't tell (see lookup.stet).
// In caves and winding tunnels that can take a flood, and a flood for each end would make a step
// take more than a frame.
import ./geometry { Cell, Region }
import ./graph { Graph }
import ./grid { ChunkId, Grid }
import ./mask { Mask, Spot, spot_of }
import ./pockets { PocketId }

// A smaller pocket is quick to flood again, and a chunk can have too many of those to look through.
const least_kept_volume = 16

// A cell stays in the same pocket until its own chunk is edited, whatever becomes of its room.
pub type PocketCache { by_chunk: Map<ChunkId, Known> = Map() }

// What's known of one chunk. With the floods, one serves all of a pocket's ends.
type Known { by_spot: Map<Spot, PocketId> = Map(), floods: List<Flood> = [] }

type Flood { id: PocketId, cells: Mask }

pub fn PocketCache.new() -> PocketCache { PocketCache {} }

// Returns what `graph.pocket_at` does, and remembers it.
pub inline fn PocketCache.pocket_at(edit self, graph: Graph, cell: Cell) -> PocketId? {
  glance_or(graph, cell, (chunk, spot) => @search_once(graph, chunk, spot))
}

// The same, for a caller that can't change this cache. What's missing from it goes in spare.
pub inline fn PocketCache.pocket_at_readonly(
  self,
  graph: Graph,
  cell: Cell,
  edit spare: PocketCache,
) -> PocketId? {
  glance_or(graph, cell, (chunk, spot) => {
    if @by_chunk.get(chunk) is some(known) and known.by_spot.get(spot) is some(id) { return id }
    spare.search_once(graph, chunk, spot)
  })
}

// Most cells are solid or told at a glance, and so never reach the cache.
inline fn glance_or(graph: Graph, cell: Cell, search: fn(ChunkId, Spot) -> PocketId) -> PocketId? {
  (chunk, spot) = (try graph.grid.chunk_at(cell), spot_of(cell))
  if not graph.blocks.is_open(chunk, spot) { return none }
  graph.pockets.glance(chunk, spot) else search(chunk, spot)
}

inline fn PocketCache.search_once(edit self, graph: Graph, chunk: ChunkId, spot: Spot) -> PocketId {
  edit known = @by_chunk.get_or_insert_by(chunk, () => Known {})
  edit floods = known.floods
  known.by_spot.get_or_insert_by(spot, () => {
    graph.pockets.search(chunk, spot, () => flood_once(graph, chunk, spot, edit floods))
  })
}

simd fn flood_once(graph: Graph, chunk: ChunkId, spot: Spot, edit floods: List<Flood>) -> PocketId {
  if floods.first_where(flood => flood.cells.has(spot)) is some(flood) { return flood.id }

  cells = graph.blocks.mask(chunk).flood(spot)
  id = graph.pockets.identify(chunk, cells, spot)
  if graph.pockets.outline(id).volume >= least_kept_volume {
    floods.reserve_exact(1)
    floods.push(Flood { id, cells })
  }

  id
}

// Every edit has to call this.
pub inline fn PocketCache.forget(edit self, grid: Grid, region: Region) {
  if @by_chunk.is_empty() { return }
  for chunk in grid.chunks_in(region) { @by_chunk.swap_remove(chunk) }
}
