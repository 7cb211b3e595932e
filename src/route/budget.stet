// Says when a sweep for the best route should give up, in a box that's too large to sweep whole.
//
// A sweep starts with a few visits, and earns more by the clear cells that it finds. So it soon
// gives up among cabins, but it crosses a hangar, where a detour would be plain to see.
import ../graph { Graph }
import ../grid { ChunkId, Grid }
import ../pockets { PocketId, chunk_of }
import ../sweep { Flags }
import ./clutter { ClutterWatch }

const free_visits = 256
const cells_per_earned_visit = 768

// This many take a few milliseconds.
const most_visits = 1 << 16

// A low hangar has few cells in each chunk. So a chunk's first clear pocket counts as at least this
// many, which pays for its visit and leaves some over for a round wall.
const least_cells_per_chunk = 1024

pub type Budget {
  visits: Int = 0,
  clear_cells: Int = 0,
  credited_chunks: Flags,
  clutter: ClutterWatch = ClutterWatch(),
}

pub fn Budget.new(grid: Grid) -> Budget { Budget { credited_chunks: Flags(grid.chunk_count()) } }

// Returns false if the sweep should give up.
pub inline fn Budget.try_visiting(edit self, graph: Graph, id: PocketId) -> Bool {
  outline = graph.pockets.outline(id)
  if @clutter.is_clear(outline, () => graph.cells_of(id)) { @credit(chunk_of(id), outline.volume) }
  if @visits > @allowed_visits() { return false }
  @visits += 1
  true
}

inline fn Budget.credit(edit self, chunk: ChunkId, volume: Int) {
  is_first = @credited_chunks.add(chunk)
  @clear_cells += if is_first { max(volume, least_cells_per_chunk) } else { volume }
}

inline fn Budget.allowed_visits(self) -> Int {
  min(free_visits + @clear_cells / cells_per_earned_visit, most_visits)
}
