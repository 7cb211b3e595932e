// The pockets of every chunk. A pocket is a set of open cells that are connected inside one chunk.
part links, lookup

import masks
import ./blocks { Blocks }
import ./districts { DistrictId }
import ./geometry { Side, opposite }
import ./grid { ChunkId, Grid }
import ./layer { each_bit }
import ./mask { Mask, Spot, offset_of }
import ./outline { Bounds, Outline, Probe, no_bounds }
import ./shelves { Shelf, Shelves, column_count, group_bits, group_size }

// This is a chunk's id, and then a number within the chunk, which has at most 2^11 pockets.
pub type PocketId = u32

pub const number_bits = 11

pub inline fn pocket_id(chunk: ChunkId, number: Int) -> PocketId {
  (chunk << number_bits) | u32(number)
}

pub inline fn chunk_of(id: PocketId) -> ChunkId { id >> number_bits }

pub inline fn number_of(id: PocketId) -> u32 { id & ((1 << number_bits) - 1) }

// These are the columns of a shelf. A number that isn't in use has no bounds. In the details, an
// outline's volume takes 13 bits, its anchor 12, and whether it's on the edge one more.
const bounds_column = 0
const district_column = 1
const details_column = 2

pub type Pockets {
  shelves: Shelves,
  steps: [Int; 6],  // What a step toward each side adds to a chunk's id.
}

pub fn Pockets.new(grid: Grid) -> Pockets {
  Pockets { shelves: Shelves(grid.chunk_count()), steps: grid.chunk_steps() }
}

// Each pocket has a slot of its own below this, until a pocket or a link is added.
pub fn Pockets.slot_count(self) -> Int { @shelves.words.size / column_count }

pub inline fn Pockets.slot(self, id: PocketId) -> Int {
  @shelves.start(chunk_of(id)) / column_count + number_of(id)
}

inline fn Pockets.place(self, id: PocketId, column: Int) -> Int {
  @shelves.of(chunk_of(id)).column(column) + number_of(id)
}

inline fn Pockets.word(self, id: PocketId, column: Int) -> edit u32 {
  @shelves.words[@place(id, column)]
}

pub inline fn Pockets.district(self, id: PocketId) -> edit DistrictId { @word(id, district_column) }

pub inline fn Pockets.bounds(self, id: PocketId) -> Bounds { Bounds(@word(id, bounds_column)) }

pub inline fn Pockets.outline(self, id: PocketId) -> Outline {
  bits = @word(id, details_column)
  Outline {
    bounds: @bounds(id),
    volume: bits >> 13,
    anchor: bits & 4095,
    is_on_edge: (bits & 4096) != 0,
  }
}

pub inline fn Pockets.set_outline(edit self, id: PocketId, outline: Outline) {
  @word(id, bounds_column) = outline.bounds.bits
  @word(id, details_column) =
    u32((outline.volume << 13) | (Int(outline.is_on_edge) << 12) | outline.anchor)
}

// Starts to fetch what a lookup in a chunk will read.
pub inline fn Pockets.prefetch(self, chunk: ChunkId) { @shelves.prefetch(chunk, 3) }

// Starts to fetch what an edit or a search in a chunk will read.
pub inline fn Pockets.prefetch_all(self, chunk: ChunkId) { @shelves.prefetch(chunk, 7) }

pub fn Pockets.exists(self, id: PocketId) -> Bool { @bounds(id) != no_bounds }

pub simd fn Pockets.in_chunk(self, chunk: ChunkId) -> List<PocketId> {
  var ids = List<PocketId>()
  ids.reserve(@shelves.of(chunk).size)
  @each_where(chunk, bounds => bounds != no_bounds, id => ids.push(id))
  ids
}

inline fn Pockets.bounds_from(self, shelf: Shelf, offset: Int) -> [u32] {
  @shelves.words[shelf.column(bounds_column) + offset..][..group_size]
}

// Visits each pocket of a chunk whose bounds pass a test.
inline fn Pockets.each_where(self, chunk: ChunkId, test: fn(Bounds) -> Bool, visit: fn(PocketId)) {
  shelf = @shelves.of(chunk)
  for offset in 0..shelf.size by group_size {
    group = @bounds_from(shelf, offset)
    passed = masks.bitmask_x32(k => test(Bounds(group[k]))) & group_bits(shelf.size - offset)
    each_bit(passed, k => visit(pocket_id(chunk, offset + k)))
  }
}

// Notes that cells in a box have been opened, so that bounds which meet it are no longer exclusive.
pub simd fn Pockets.share_bounds(edit self, chunk: ChunkId, box: Probe) {
  shelf = @shelves.of(chunk)
  for offset in 0..shelf.size by group_size {
    edit group = @shelves.words[shelf.column(bounds_column) + offset..][..group_size]
    met = masks.bitmask_x32(k => Bounds(group[k]).meets(box)) & group_bits(shelf.size - offset)
    each_bit(met, k => { group[k] = Bounds(group[k]).with_exclusive(false).bits })
  }
}

// Makes a pocket's bounds exclusive, if they meet no other's.
pub simd fn Pockets.claim_bounds(edit self, id: PocketId) {
  own = @bounds(id)
  if own.is_exclusive() { return }
  probe = own.probe()
  var count = 0
  @each_where(chunk_of(id), bounds => bounds.meets(probe), _ => { count += 1 })
  @word(id, bounds_column) = own.with_exclusive(count == 1).bits
}

// This takes the lowest number that's free, since a shelf may have room for more than an id can
// hold.
pub simd fn Pockets.add(
  edit self,
  chunk: ChunkId,
  outline: Outline,
  district: DistrictId,
) -> PocketId {
  var unused: PocketId? = none
  @each_where(chunk, bounds => bounds == no_bounds, id => { unused = unused else id })
  id = unused else @push(chunk)
  @set_outline(id, outline)
  @district(id) = district
  id
}

// Gives a chunk its first pockets, which are all in one district, and room for their links.
pub fn Pockets.stock(
  edit self,
  chunk: ChunkId,
  outlines: [Outline],
  links: Int,
  district: DistrictId,
) {
  @shelves.grow(chunk, outlines.size, words_for_ends(links, outlines.size))
  for number, outline in outlines {
    @set_outline(pocket_id(chunk, number), outline)
    @district(pocket_id(chunk, number)) = district
  }
}

fn Pockets.push(edit self, chunk: ChunkId) -> PocketId {
  id = pocket_id(chunk, @shelves.of(chunk).size)
  @shelves.grow(chunk, 1, 0)
  id
}

// The pocket can't have any links.
pub fn Pockets.remove(edit self, id: PocketId) { @word(id, bounds_column) = no_bounds.bits }
