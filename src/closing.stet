// Places blocks. That can only divide pockets and rooms.
part of graph

// What closing a region did to one room, or to space.
pub data Cut {
  volume: Int = 0,             // How many of its cells are now solid.
  seeds: List<PocketId> = [],  // Every part that's left has at least one of these.
  was_on_edge: Bool = false,   // A pocket that was relabeled used to touch the edge of the box.
}

pub data Pieces {
  enclosed: List<Part> = [],
  rest: Cell? = none,  // A cell of the piece whose search didn't finish, if there is one.
}

// One cell was taken from a room or from space, and nothing else changed.
pub data Trim { owner: Owner, neighbor: Cell }

// Makes an open cell solid, if the cells around it show that its pocket stays whole and keeps its
// links. Otherwise it does nothing.
pub fn Graph.trim(edit self, cell: Cell) -> Trim? {
  if @grid.reaches_edge(cell, cell) { return none }
  (chunk, spot) = (@grid.chunk_inside(cell), spot_of(cell))
  @pockets.prefetch(chunk)
  vicinity = Vicinity.of(@blocks.mask(chunk), spot)
  if not vicinity.has_a_way_round() or not @keeps_links(cell, vicinity) { return none }

  side = Side.all.first_where(each => vicinity.is_open(each)) else panic("a way round has a cell")
  neighbor = cell.plus(side.step)
  id = @pockets.with_cell(@blocks, chunk, spot)
  before = @pockets.outline(id)
  anchor = if before.anchor == spot { spot_of(neighbor) } else { before.anchor }
  @reshape_pocket(id, Outline { ..before, volume: before.volume - 1, anchor })
  @blocks.flip(chunk, spot)
  Trim { owner: @owner_of(id), neighbor }
}

// Whether each step from a cell into another chunk can be made as well from a cell next to it.
inline fn Graph.keeps_links(self, cell: Cell, vicinity: Vicinity) -> Bool {
  for out in Side.all {
    across = cell.plus(out.step)
    if is_in_same_chunk(cell, across) or not @is_open(across) { continue }
    has_twin = Side.all.any(side => {
      side != opposite(out) and vicinity.is_open(side) and @is_open(across.plus(side.step))
    })

    if not has_twin { return false }
  }

  true
}

// Fills a region with blocks, and relabels the pockets that lost cells. What's left of a pocket
// keeps its owner, even if that room has come apart.
pub fn Graph.close(edit self, region: Region) -> Map<Owner, Cut> {
  var cuts = Map<Owner, Cut>()
  for chunk in @grid.chunks_in(region) {
    (closed, before) = (@grid.cells_in(chunk, region), @blocks.mask(chunk))
    var open = copy before, lost = copy closed
    open.remove_all(closed)
    lost.keep_only(before)
    @blocks.set_mask(chunk, open)

    while lost.first() is some(spot) {
      var rest = before.flood(spot)
      lost.remove_all(rest)
      stale = @pockets.with_cells(chunk, rest, spot)
      rest.remove_all(closed)
      edit cut = cuts.get_or_insert(@owner_of(stale), Cut {})
      @relabel(stale, open, edit rest, edit cut)
    }
  }

  // A seed may have been removed when its own chunk's turn came, and its id given to another room.
  for owner, edit cut in cuts {
    cut.seeds.retain(id => @pockets.exists(id) and @owner_of(id) == owner)
  }

  cuts
}

// Replaces a pocket with the pieces of what's left of its cells.
fn Graph.relabel(edit self, stale: PocketId, open: Mask, edit rest: Mask, edit cut: Cut) {
  (chunk, home, before) = (chunk_of(stale), @pockets.district(stale), @pockets.outline(stale))
  cut.volume += before.volume
  if before.is_on_edge { cut.was_on_edge = true }

  origin = @grid.origin(chunk)
  var unlinked = @remove_pocket(stale), seeds = List<PocketId>()
  while rest.first() is some(anchor) {
    cells = rest.take_pocket(anchor)
    outline = Outline.of(cells, open, anchor, @grid, origin)
    cut.volume -= outline.volume
    id = @add_pocket(chunk, outline, home)
    seeds.push(id)
    for other in @pockets_beside(origin, cells) {
      @link(id, other)
      if unlinked.find(other) is some(at) { _ = unlinked.swap_remove(at) }
    }
  }

  seeds.sort_by(id => @pockets.outline(id).volume)
  seeds.extend(unlinked)
  @mend(home, seeds)
  cut.seeds.extend(seeds)
}

// Finds out whether new blocks have cut a room apart, or walled off some of space.
pub fn Graph.find_pieces(edit self, cut: Cut) -> Pieces {
  var pieces = Pieces {}
  if cut.seeds.is_empty() { return pieces }

  // The race visits its seeds first, and in order, so each piece's first district has a seed.
  seeds = cut.seeds.map(id => @pockets.district(id))
  var next_seed = 0
  @race.reset(cut.was_on_edge)
  @districts.find_pieces(seeds, edit @race, (id, volume, piece) => {
    if piece is some(number) and number < pieces.enclosed.size {
      pieces.enclosed[number].volume += volume
    } else if piece is not none or pieces.rest is none {
      while seeds[next_seed] != id { next_seed += 1 }
      cell = anchor_cell(@grid, @pockets, cut.seeds[next_seed])
      if piece is none { pieces.rest = cell } else { pieces.enclosed.push(Part { volume, cell }) }
    }
  })

  pieces
}
