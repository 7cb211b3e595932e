// Removes blocks. That can only join pockets and rooms, so it's known beforehand what will come of
// it. The rooms get their one owner first, and then their pockets are merged.
part of graph

// What opening a region would do. A region is connected, so all of this becomes one body of air.
pub data Opening {
  volume: Int = 0,               // How many of its cells are solid.
  pockets: List<PocketId> = [],  // Those that have a cell in it, or that share a face with it.
  rooms: List<RoomId> = [],
  reaches_space: Bool,
}

// Whether an opening's volume is 0 only if its region is all open, and exactly then for one cell.
pub spec fn Graph.is_counted_by(self, region: Region, opening: Opening) -> Bool {
  if opening.volume == 0 {
    every cell: Cell {
      if region.has(cell) { @has_open(cell) }
    }
  } else {
    region.low != region.high or not @has_open(region.low)
  }
}

pub fn Graph.survey(self, region: Region) -> Opening {
  claim if @grid.bounds.has(region.low) { @is_counted_by(region, result) }

  if region.low == region.high { return @survey_cell(region.low) }
  var opening = Opening { reaches_space: @grid.reaches_edge(region.low, region.high) }
  var rooms = Set<RoomId>()
  chunks = @grid.chunks_in(@grid.widened(region, Cell(1, 1, 1)))
  for at, chunk in chunks {
    invariant opening.volume >= 0
    invariant opening.volume > 0 or @is_rebuilt_in(self, region, chunks[..at], true)

    open = @blocks.mask(chunk)
    var solid = @grid.cells_in(chunk, region), touched = Mask {}
    solid.remove_all(open)
    opening.volume += solid.volume()
    for margin in [Cell(1, 0, 0), Cell(0, 1, 0), Cell(0, 0, 1)] {
      touched.add_all(@grid.cells_in(chunk, @grid.widened(region, margin)))
    }

    touched.keep_only(open)
    while touched.first() is some(spot) {
      id = @take_pocket(chunk, open, spot, edit touched)
      opening.pockets.push(id)
      if @owner_of(id) is :room(room) { rooms.add(room) } else { opening.reaches_space = true }
    }
  }

  opening.rooms = rooms.keys()
  opening
}

// Returns the pocket that has a spot, and removes its cells from some open ones.
simd fn Graph.take_pocket(
  self,
  chunk: ChunkId,
  open: Mask,
  spot: Spot,
  edit left: Mask,
) -> PocketId {
  if @pockets.glance(chunk, spot) is some(id) and @pockets.bounds(id).is_exclusive() {
    left.remove_all(Mask.of_box(@pockets.bounds(id).low(), @pockets.bounds(id).high()))
    return id
  }

  cells = open.flood(spot)
  left.remove_all(cells)
  @pockets.identify(chunk, cells, spot)
}

simd fn Graph.survey_cell(self, cell: Cell) -> Opening {
  claim if @grid.bounds.has(cell) { (result.volume == 0) == @has_open(cell) }

  (chunk, spot) = (@grid.chunk_inside(cell), spot_of(cell))
  @pockets.prefetch_all(chunk)
  @prefetch_beyond(chunk, Bounds.of_spot(spot).sides())
  if @blocks.is_open(chunk, spot) { return Opening { reaches_space: false } }

  var opening = Opening { volume: 1, reaches_space: @grid.reaches_edge(cell, cell) }
  for side in Side.all {
    opening.pockets.push_unique(@pocket_at(cell.plus(side.step)) else continue)
  }

  for id in opening.pockets {
    if opening.pockets.size > 1 and is_unlisted(@pockets.district(id)) {
      @prefetch_beyond(chunk_of(id), @pockets.outline(id).bounds.sides())
    }
  }

  for id in opening.pockets {
    if @owner_of(id) is :room(room) {
      opening.rooms.push_unique(room)
    } else {
      opening.reaches_space = true
    }
  }

  opening
}

// Removes the blocks in a region, and gives an owner to all that it leads to.
pub fn Graph.open(edit self, region: Region, opening: Opening, owner: Owner) {
  proved require @grid.bounds.has(region.low) and @is_counted_by(region, opening)
  claim @is_rebuilt(old self, region, true)

  if opening.volume == 0 { return }
  if region.low == region.high { return @open_cell(region.low, opening.pockets, owner) }
  for id in opening.pockets { @hand_over(id, owner) }
  chunks = @grid.chunks_in(region)
  for at, chunk in chunks {
    invariant @is_rebuilt_in(old self, region, chunks[..at], true)

    @open_in_chunk(chunk, region, owner)
  }

  @try_unlisting(@pocket_at(region.low) else panic("the region is open"))
}

// Lists a pocket's district, and gives an owner to all that it leads to. This never enters the room
// whose id lives on, so the largest room of a merge costs nothing.
inline fn Graph.hand_over(edit self, id: PocketId, owner: Owner) {
  @list(id)
  _ = @districts.assign(@pockets.district(id), owner)
}

// One cell joins just the pockets beside it, so there's no need for a flood.
simd fn Graph.open_cell(edit self, cell: Cell, beside: [PocketId], owner: Owner) {
  proved require @grid.bounds.has(cell) and not @has_open(cell)
  claim @is_rebuilt(old self, Region(cell, cell), true)

  (chunk, spot) = (@grid.chunk_inside(cell), spot_of(cell))
  var joined = beside.filter(id => chunk_of(id) == chunk)
  outline = @outline_with_cell(joined, cell)
  @flip(cell)
  @pockets.share_bounds(chunk, Bounds.of_spot(spot).probe())
  if joined is [only] and beside.size == 1 and @owner_of(only) == owner {
    @reshape_pocket(only, outline)
    return @pockets.claim_bounds(only)
  }

  if joined.find_where(id => not is_unlisted(@pockets.district(id))) is some(at) {
    joined.swap(0, at)
  }

  if joined.first() is some(host) { @adopt_small_rooms(host, beside, owner) }
  for id in beside { @hand_over(id, owner) }
  id = @unite(chunk, joined, outline, owner)
  @pockets.claim_bounds(id)
  for other in beside {
    if chunk_of(other) != chunk { @link(id, other) }
  }

  @settle(id)
  @try_unlisting(id)
}

// Returns the outline of some pockets, together with a solid cell that's about to join them.
inline fn Graph.outline_with_cell(self, joined: [PocketId], cell: Cell) -> Outline {
  var outline = Outline {
    bounds: Bounds.of_spot(spot_of(cell)),
    volume: 1,
    anchor: spot_of(cell),
    is_on_edge: @grid.reaches_edge(cell, cell),
  }

  for id in joined { outline = outline.union(@pockets.outline(id)) }
  if joined is [only] and @pockets.outline(only).bounds == outline.bounds.with_exclusive(true) {
    outline.bounds = outline.bounds.with_exclusive(true)
  }

  outline
}

// Moves the unlisted rooms that are about to join a pocket straight into its district. That leaves
// it in pieces until they have, so it's only done if there's no other district that could annex it.
inline fn Graph.adopt_small_rooms(edit self, host: PocketId, guests: [PocketId], owner: Owner) {
  @hand_over(host, owner)
  home = @pockets.district(host)
  is_alone = guests.all(id => @pockets.district(id) == home or is_unlisted(@pockets.district(id)))
  if not is_alone or not @districts.has_spare_capacity(home) { return }
  for id in guests {
    if @pockets.district(id) != home { @adopt(home, id) }
  }
}

fn Graph.open_in_chunk(edit self, chunk: ChunkId, region: Region, owner: Owner) {
  claim @is_rebuilt_in(old self, region, [chunk], true)

  var open = @blocks.mask(chunk), opened = @grid.cells_in(chunk, region)
  opened.remove_all(open)
  start = opened.first() else return
  open.add_all(opened)
  @blocks.set_mask(chunk, open)

  origin = @grid.origin(chunk)
  added = Outline.of(opened, open, start, @grid, origin).bounds
  @pockets.share_bounds(chunk, added.probe())
  cells = open.flood(start)
  outline = Outline.of(cells, open, start, @grid, origin)
  joined = @pockets.in_chunk(chunk).filter(id => cells.has(@pockets.outline(id).anchor))
  id = @unite(chunk, joined, outline, owner)
  for other in @pockets_beside(origin, opened) { @link(id, other) }
  @settle(id)
}

// Makes one pocket of none or more in a chunk, with all of their links, and returns it.
fn Graph.unite(
  edit self,
  chunk: ChunkId,
  ids: [PocketId],
  outline: Outline,
  owner: Owner,
) -> PocketId {
  kept = ids.first() else return @add_pocket(chunk, outline, @districts.add(owner))
  for gone in ids[1..] {
    @try_joining(kept, gone)
    home = @pockets.district(gone)
    others = @remove_pocket(gone)
    for other in others { @link(kept, other) }
    if home != @pockets.district(kept) { @mend(home, others) }
  }

  @reshape_pocket(kept, outline)
  kept
}
