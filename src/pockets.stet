// The pockets of every chunk. A pocket is a set of open cells that are connected inside one chunk.
import hint
import masks
import ./blocks { Blocks }
import ./districts { DistrictId, no_district }
import ./grid { ChunkId }
import ./layer { each_bit }
import ./mask { Mask, Spot, offset_of }
import ./outline { Bounds, Outline, Probe, no_bounds }
import ./shelves { Shelves, group_size }

// This is a chunk's id, and then a number within the chunk, which has at most 2^11 pockets.
pub type PocketId = u32

pub const number_bits = 11

pub inline fn pocket_id(chunk: ChunkId, number: Int) -> PocketId {
  (chunk << number_bits) | u32(number)
}

pub inline fn chunk_of(id: PocketId) -> ChunkId { id >> number_bits }

pub inline fn number_of(id: PocketId) -> u32 { id & ((1 << number_bits) - 1) }

// An outline's volume takes 13 bits, its anchor 12, and whether it's on the edge one more.
type Details { bits: u32 }

inline fn Details.of(outline: Outline) -> Details {
  Details { bits: u32((outline.volume << 13) | (Int(outline.is_on_edge) << 12) | outline.anchor) }
}

// The lists share their slots. They're apart so that a lookup reads few cache lines. A number that
// isn't in use has no bounds and no volume.
pub type Pockets {
  shelves: Shelves,
  bounds: List<Bounds> = [],
  details: List<Details> = [],
  districts: List<DistrictId> = [],
}

pub fn Pockets.new(chunk_count: Int) -> Pockets { Pockets { shelves: Shelves(chunk_count) } }

// Each pocket has a slot of its own below this, until another is added.
pub fn Pockets.slot_count(self) -> Int { @bounds.size }

pub inline fn Pockets.slot(self, id: PocketId) -> Int {
  Int(@shelves.of(chunk_of(id)).start) + number_of(id)
}

pub inline fn Pockets.district(self, id: PocketId) -> edit DistrictId { @districts[@slot(id)] }

pub inline fn Pockets.outline(self, id: PocketId) -> Outline {
  slot = @slot(id)
  bits = @details[slot].bits
  Outline {
    bounds: @bounds[slot],
    volume: bits >> 13,
    anchor: bits & 4095,
    is_on_edge: (bits & 4096) != 0,
  }
}

pub inline fn Pockets.set_outline(edit self, id: PocketId, outline: Outline) {
  slot = @slot(id)
  @bounds[slot] = outline.bounds
  @details[slot] = Details.of(outline)
}

// Starts to fetch what a lookup in a chunk will read.
pub inline fn Pockets.prefetch(self, chunk: ChunkId) {
  @shelves.of(chunk).prefetch(@bounds)
  @shelves.of(chunk).prefetch(@districts)
}

pub inline fn Pockets.prefetch_district(self, id: PocketId) { @districts.prefetch(@slot(id)) }

// Starts to fetch what an edit in a chunk will read.
pub inline fn Pockets.prefetch_all(self, chunk: ChunkId) {
  @prefetch(chunk)
  @shelves.of(chunk).prefetch(@details)
}

pub fn Pockets.exists(self, id: PocketId) -> Bool { @bounds[@slot(id)] != no_bounds }

pub fn Pockets.in_chunk(self, chunk: ChunkId) -> List<PocketId> {
  List
    .filled_by(@shelves.of(chunk).size, number => pocket_id(chunk, number))
    .filter(id => @exists(id))
}

// Visits each pocket of a chunk whose bounds pass a test.
inline fn Pockets.each_where(self, chunk: ChunkId, test: fn(Bounds) -> Bool, visit: fn(PocketId)) {
  shelf = @shelves.of(chunk)
  for offset in 0..shelf.size by group_size {
    group = @bounds[shelf.start + offset..][..group_size]
    passed = masks.bitmask_x32(k => test(group[k])) & shelf.used_bits(offset)
    each_bit(passed, k => visit(pocket_id(chunk, offset + k)))
  }
}

// Returns the pocket that has an open cell. In a chunk that has few, their bounds nearly always
// tell.
pub inline fn Pockets.with_cell(self, blocks: Blocks, chunk: ChunkId, spot: Spot) -> PocketId {
  probe = Probe.between(offset_of(spot), offset_of(spot))
  shelf = @shelves.of(chunk)
  group = @bounds[shelf.start..][..group_size]
  around = masks.bitmask_x32(k => group[k].meets(probe)) & shelf.used_bits(0)
  exclusive = masks.bitmask_x32(k => group[k].is_exclusive()) & around
  best = if exclusive != 0 { exclusive } else { around }
  if (best.count_ones() == 1) & (shelf.size <= group_size) {
    return pocket_id(chunk, best.trailing_zeros())
  }

  @search_for_cell(blocks, chunk, spot)
}

// This reads any number of bounds, and floods the pocket if they don't tell.
simd fn Pockets.search_for_cell(self, blocks: Blocks, chunk: ChunkId, spot: Spot) -> PocketId {
  hint.no_inline()
  probe = Probe.between(offset_of(spot), offset_of(spot))
  shelf = @shelves.of(chunk)
  var count = 0, last = 0
  for offset in 0..shelf.size by group_size {
    group = @bounds[shelf.start + offset..][..group_size]
    around = masks.bitmask_x32(k => group[k].meets(probe)) & shelf.used_bits(offset)
    exclusive = masks.bitmask_x32(k => group[k].is_exclusive()) & around
    if exclusive != 0 { return pocket_id(chunk, offset + exclusive.trailing_zeros()) }
    if around != 0 {
      (count, last) = (count + around.count_ones(), offset + around.trailing_zeros())
    }
  }

  if count == 1 { return pocket_id(chunk, last) }
  @with_cells(chunk, blocks.mask(chunk).flood(spot), spot)
}

// Returns the pocket whose cells these are, given one of them.
pub simd fn Pockets.with_cells(self, chunk: ChunkId, cells: Mask, spot: Spot) -> PocketId {
  probe = Probe.between(offset_of(spot), offset_of(spot))
  var found: PocketId? = none
  @each_where(
    chunk,
    bounds => bounds.meets(probe),
    id => {
      if cells.has(@outline(id).anchor) { found = id }
    },
  )

  found else panic("every open cell is in a pocket")
}

// Notes that cells in a box have been opened, so that bounds which meet it are no longer exclusive.
pub simd fn Pockets.share_bounds(edit self, chunk: ChunkId, box: Probe) {
  shelf = @shelves.of(chunk)
  for edit bounds in @bounds[shelf.start..][..shelf.size] {
    bounds = bounds.with_exclusive(bounds.is_exclusive() & (not bounds.meets(box)))
  }
}

// Makes a pocket's bounds exclusive, if they meet no other's.
pub simd fn Pockets.claim_bounds(edit self, id: PocketId) {
  slot = @slot(id)
  if @bounds[slot].is_exclusive() { return }
  probe = @bounds[slot].probe()
  var count = 0
  @each_where(chunk_of(id), bounds => bounds.meets(probe), _ => { count += 1 })
  if count == 1 { @bounds[slot] = @bounds[slot].with_exclusive(true) }
}

pub simd fn Pockets.add(
  edit self,
  chunk: ChunkId,
  outline: Outline,
  district: DistrictId,
) -> PocketId {
  var unused: PocketId? = none
  @each_where(chunk, bounds => bounds == no_bounds, id => { unused = id })
  id = unused else @push(chunk)
  @set_outline(id, outline)
  @district(id) = district
  id
}

fn Pockets.push(edit self, chunk: ChunkId) -> PocketId {
  if @shelves.push(chunk) is some(move) {
    move.apply(edit @bounds, no_bounds)
    move.apply(edit @details, Details { bits: 0 })
    move.apply(edit @districts, no_district)
  }

  pocket_id(chunk, @shelves.of(chunk).size - 1)
}

pub fn Pockets.remove(edit self, id: PocketId) {
  @set_outline(id, Outline { bounds: no_bounds, volume: 0, anchor: 0, is_on_edge: false })
  @district(id) = no_district
}
