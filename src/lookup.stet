// Finds the pocket that has an open cell. No cell stores that, so there are three ways to tell, and
// each is tried only if the one before it can't: a glance at a few bounds, a search of them all,
// and a flood.
part of pockets

pub inline fn Pockets.find(self, blocks: Blocks, chunk: ChunkId, spot: Spot) -> PocketId {
  @glance(chunk, spot)
    else @search(chunk, spot, () => @identify(chunk, blocks.mask(chunk).flood(spot), spot))
}

// Answers only in a chunk whose bounds fit in one group, as most do. `search` would give the same
// answer, but this has no loop, which makes it a little quicker, and quicker than asking a cache.
pub inline fn Pockets.glance(self, chunk: ChunkId, spot: Spot) -> PocketId? {
  shelf = @shelves.of(chunk)
  (around, exclusive) = @candidates(shelf, 0, spot)
  best = if exclusive != 0 { exclusive } else { around }
  is_sure = (best.count_ones() == 1) & (shelf.size <= group_size)
  if is_sure { pocket_id(chunk, best.trailing_zeros()) } else { none }
}

// Reads all of a chunk's bounds, and calls by_flood if they don't tell.
pub simd fn Pockets.search(
  self,
  chunk: ChunkId,
  spot: Spot,
  by_flood: fn() -> PocketId,
) -> PocketId {
  shelf = @shelves.of(chunk)
  var count = 0, last = 0
  for offset in 0..shelf.size by group_size {
    (around, exclusive) = @candidates(shelf, offset, spot)
    if exclusive != 0 { return pocket_id(chunk, offset + exclusive.trailing_zeros()) }
    if around != 0 {
      (count, last) = (count + around.count_ones(), offset + around.trailing_zeros())
    }
  }

  if count == 1 { pocket_id(chunk, last) } else { by_flood() }
}

// Returns a bit for each pocket of a group whose bounds have a spot, and then for those of them
// whose bounds are exclusive.
inline fn Pockets.candidates(self, shelf: Shelf, offset: Int, spot: Spot) -> (u32, u32) {
  probe = Probe.between(offset_of(spot), offset_of(spot))
  group = @bounds_from(shelf, offset)
  around = masks.bitmask_x32(k => Bounds(group[k]).meets(probe)) & group_bits(shelf.size - offset)
  (around, masks.bitmask_x32(k => Bounds(group[k]).is_exclusive()) & around)
}

// Returns the pocket whose cells a flood from a spot has found.
pub simd fn Pockets.identify(self, chunk: ChunkId, cells: Mask, spot: Spot) -> PocketId {
  probe = Probe.between(offset_of(spot), offset_of(spot))
  var found: PocketId? = none
  @each_where(
    chunk,
    bounds => bounds.meets(probe),
    id => {
      if cells.has(@outline(id).anchor) { found = id }
    },
  )

  found else panic("every open cell is in a pocket")
}
