// Removes blocks. That can only join pockets and rooms, so it's known beforehand what will come of
// it. The rooms get their one owner first, and then their pockets are merged.
part of graph

// What opening a region would do. A region is connected, so all of this becomes one body of air.
pub data Opening {
  volume: Int = 0,               // How many of its cells are solid.
  pockets: List<PocketId> = [],  // Those that have a cell in it, or that share a face with it.
  rooms: List<RoomId> = [],
  reaches_space: Bool,
}

pub fn Graph.survey(self, region: Region) -> Opening {
  if region.low == region.high { return @survey_cell(region.low) }
  var opening = Opening { reaches_space: @grid.reaches_edge(region.low, region.high) }
  var rooms = Set<RoomId>()
  for chunk in @grid.chunks_in(@grid.widened(region, Cell(1, 1, 1))) {
    open = @blocks.mask(chunk)
    var solid = @grid.cells_in(chunk, region), touched = Mask {}
    solid.remove_all(open)
    opening.volume += solid.volume()
    for margin in [Cell(1, 0, 0), Cell(0, 1, 0), Cell(0, 0, 1)] {
      touched.add_all(@grid.cells_in(chunk, @grid.widened(region, margin)))
    }

    touched.keep_only(open)
    while touched.first() is some(spot) {
      cells = open.flood(spot)
      touched.remove_all(cells)
      id = @pockets.with_cells(chunk, cells, spot)
      opening.pockets.push(id)
      if @owner_of(id) is :room(room) { rooms.add(room) } else { opening.reaches_space = true }
    }
  }

  opening.rooms = rooms.keys()
  opening
}

fn Graph.survey_cell(self, cell: Cell) -> Opening {
  if @is_open(cell) { return Opening { reaches_space: false } }
  var opening = Opening { volume: 1, reaches_space: @grid.reaches_edge(cell, cell) }
  for side in Side.all {
    opening.pockets.push_unique(@pocket_at(cell.plus(side.step)) else continue)
  }

  for id in opening.pockets {
    if @owner_of(id) is :room(room) {
      opening.rooms.push_unique(room)
    } else {
      opening.reaches_space = true
    }
  }

  opening
}

// Removes the blocks in a region, and gives an owner to all that it leads to.
pub fn Graph.open(edit self, region: Region, opening: Opening, owner: Owner) {
  // This never enters the room whose id lives on, so the largest room costs nothing.
  for id in opening.pockets { _ = @districts.assign(@pockets.district(id), owner) }
  if region.low == region.high {
    if opening.volume > 0 { @open_cell(region.low, opening.pockets, owner) }
  } else {
    for chunk in @grid.chunks_in(region) { @open_in_chunk(chunk, region, owner) }
  }
}

// One cell joins just the pockets beside it, so there's no need for a flood.
fn Graph.open_cell(edit self, cell: Cell, beside: [PocketId], owner: Owner) {
  (chunk, spot) = (@grid.chunk_inside(cell), spot_of(cell))
  @blocks.flip(chunk, spot)
  added = Bounds.of_spot(spot)
  var outline = Outline {
    bounds: added,
    volume: 1,
    anchor: spot,
    is_on_edge: @grid.reaches_edge(cell, cell),
  }

  joined = beside.filter(id => chunk_of(id) == chunk)
  for id in joined { outline = outline.union(@pockets.outline(id)) }
  if joined is [only] and @pockets.outline(only).bounds == outline.bounds.with_exclusive(true) {
    outline.bounds = outline.bounds.with_exclusive(true)
  }

  @pockets.share_bounds(chunk, added.probe())
  id = @unite(chunk, joined, outline, owner)
  if not outline.bounds.is_exclusive() { @pockets.claim_bounds(id) }
  for other in beside {
    if chunk_of(other) != chunk { @link(id, other) }
  }

  @settle(id)
}

fn Graph.open_in_chunk(edit self, chunk: ChunkId, region: Region, owner: Owner) {
  var open = @blocks.mask(chunk), opened = @grid.cells_in(chunk, region)
  opened.remove_all(open)
  start = opened.first() else return
  open.add_all(opened)
  @blocks.set_mask(chunk, open)

  origin = @grid.origin(chunk)
  added = Outline.of(opened, open, start, @grid, origin).bounds
  @pockets.share_bounds(chunk, added.probe())
  cells = open.flood(start)
  outline = Outline.of(cells, open, start, @grid, origin)
  joined = @pockets.in_chunk(chunk).filter(id => cells.has(@pockets.outline(id).anchor))
  id = @unite(chunk, joined, outline, owner)
  for other in @pockets_beside(origin, cells) { @link(id, other) }
  @settle(id)
}

// Makes one pocket of none or more in a chunk, with all of their links, and returns it.
fn Graph.unite(
  edit self,
  chunk: ChunkId,
  ids: [PocketId],
  outline: Outline,
  owner: Owner,
) -> PocketId {
  kept = ids.first() else return @add_pocket(chunk, outline, @districts.add(owner))
  for gone in ids[1..] {
    @try_joining(kept, gone)
    home = @pockets.district(gone)
    others = @remove_pocket(gone)
    for other in others { @link(kept, other) }
    if home != @pockets.district(kept) { @mend(home, others) }
  }

  @reshape_pocket(kept, outline)
  kept
}
