// Places blocks. That can only divide pockets and rooms.
part of graph

// What closing a region did to one room, or to space.
pub data Cut {
  owner: Owner,
  volume: Int = 0,             // How many of its cells are now solid.
  seeds: List<PocketId> = [],  // Every part that's left has at least one of these.
  was_on_edge: Bool = false,   // A pocket that was relabeled used to touch the edge of the box.
}

pub data Pieces {
  enclosed: List<Part> = [],
  rest: Cell? = none,  // A cell of the piece whose search didn't finish, if there is one.
}

// One cell was taken from a room or from space, and nothing else changed.
pub data Trim { owner: Owner, neighbor: Cell }

// Makes an open cell solid, if the cells around it show that its pocket stays whole and keeps its
// links. Otherwise it does nothing.
pub simd fn Graph.trim(edit self, cell: Cell) -> Trim? {
  proved require @grid.bounds.has(cell) and @has_open(cell)
  claim if result is none {
    identical(self, old self)
  } else {
    @is_rebuilt(old self, Region(cell, cell), false)
  }

  claim if result is not none { @divides_nothing(cell) }

  if @grid.reaches_edge(cell, cell) { return none }
  (chunk, spot) = (@grid.chunk_inside(cell), spot_of(cell))
  open = @blocks.mask(chunk)
  vicinity = Vicinity.of(open, spot)
  if not vicinity.has_a_way_round() or not @keeps_links(cell, vicinity) { return none }

  side = Side.all.first_where(each => vicinity.is_open(each)) else panic("a way round has a cell")
  neighbor = cell.plus(side.step)
  id = @pockets.find(@blocks, chunk, spot)
  before = @pockets.outline(id)
  anchor = if before.anchor == spot { spot_of(neighbor) } else { before.anchor }
  @reshape_pocket(id, Outline { ..before, volume: before.volume - 1, anchor })
  @flip(cell)
  proof trimming(old self, self, cell, open, vicinity)
  Trim { owner: @owner_of(id), neighbor }
}

// Whether a block's open neighbors all lead to one another. Those in its own chunk do so inside it,
// and each of the others is two steps from one of those.
spec fn Graph.divides_nothing(self, block: Cell) -> Bool {
  opaque

  (every open: Mask {
    if @is_mask_at(block, open) { joins_neighbors(open, spot_of(block)) }
  })
    and every out: Side {
      across = block.toward(out)
      @grid.bounds.has(across)
        and (is_in_same_chunk(block, across) or not @has_open(across) or any side: Side {
          side != opposite(out)
            and @is_open_in_chunk(block, side)
            and @has_open(across.toward(side))
        })
    }
}

spec fn Graph.is_mask_at(self, cell: Cell, open: Mask) -> Bool {
  @grid.chunk_with(cell) is some(chunk)
    and every spot: Spot { open.has(spot) == @blocks.has(chunk, spot) }
}

spec fn Graph.is_open_in_chunk(self, cell: Cell, side: Side) -> Bool {
  is_in_same_chunk(cell, cell.toward(side)) and @has_open(cell.toward(side))
}

// Whether each step from a cell into another chunk can be made as well from a cell next to it.
inline fn Graph.keeps_links(self, cell: Cell, vicinity: Vicinity) -> Bool {
  claim if result {
    every out: Side { @has_twin(cell, vicinity, out) }
  }

  for out in Side.all {
    if not @keeps_link(cell, vicinity, out) { return false }
  }

  true
}

inline fn Graph.keeps_link(self, cell: Cell, vicinity: Vicinity, out: Side) -> Bool {
  claim if result { @has_twin(cell, vicinity, out) }

  across = cell.plus(out.step)
  if is_in_same_chunk(cell, across) or not @is_open(across) { return true }
  Side.all.any(side => {
    side != opposite(out) and vicinity.is_open(side) and @is_open(across.plus(side.step))
  })
}

// Makes an open cell solid, and relabels its pocket.
pub simd fn Graph.close_cell(edit self, cell: Cell) -> Cut {
  proved require @grid.bounds.has(cell) and @has_open(cell)
  claim @is_rebuilt(old self, Region(cell, cell), false)

  (chunk, spot) = (@grid.chunk_inside(cell), spot_of(cell))
  var open = @blocks.mask(chunk), beside = Mask {}
  open.flip(spot)
  for side in Side.all {
    next = cell.plus(side.step)
    beside.add(if is_in_same_chunk(cell, next) { spot_of(next) } else { spot })
  }

  beside.keep_only(open)
  shards = @find_shards(cell.minus(offset_of(spot)), open, edit beside)
  stale = @pockets.find(@blocks, chunk, spot)
  @flip(cell)
  var cut = Cut { owner: @owner_of(stale) }
  @relabel(stale, shards, Bounds.of_spot(spot).sides(), edit cut)
  cut
}

// Fills a region with blocks, and relabels the pockets that lost cells. What's left of a pocket
// keeps its owner, even if that room has come apart.
pub fn Graph.close(edit self, region: Region) -> List<Cut> {
  proved require @grid.bounds.has(region.low) and @grid.bounds.has(region.high)
  claim @is_rebuilt(old self, region, false)
  claim every j in 0..result.size {
    every i in 0..j { result[i].owner != result[j].owner }
  }

  var cuts = Map<Owner, Cut>()
  chunks = @grid.chunks_in(region)
  for at, chunk in chunks {
    invariant are_by_owner(cuts) and @is_rebuilt_in(old self, region, chunks[..at], false)

    @close_in_chunk(chunk, region, edit cuts)
  }

  // A seed may have been removed when its own chunk's turn came, and its id given to another room.
  for owner, edit cut in cuts {
    cut.seeds.retain(id => @pockets.exists(id) and @owner_of(id) == owner)
  }

  cuts.values()
}

spec fn are_by_owner(cuts: Map<Owner, Cut>) -> Bool {
  every owner, cut in cuts { cut.owner == owner }
}

fn Graph.close_in_chunk(edit self, chunk: ChunkId, region: Region, edit cuts: Map<Owner, Cut>) {
  proved require are_by_owner(cuts)
  claim are_by_owner(cuts) and @is_rebuilt_in(old self, region, [chunk], false)

  (closed, before) = (@grid.cells_in(chunk, region), @blocks.mask(chunk))
  var open = copy before, lost = copy closed
  open.remove_all(closed)
  lost.keep_only(before)
  first_lost = lost.first() else return
  @blocks.set_mask(chunk, open)

  origin = @grid.origin(chunk)
  closed_sides = Outline.of(lost, before, first_lost, @grid, origin).bounds.sides()
  while lost.first() is some(spot) {
    var rest = before.flood(spot)
    lost.remove_all(rest)
    stale = @pockets.identify(chunk, rest, spot)
    rest.remove_all(closed)
    owner = @owner_of(stale)
    edit cut = cuts.get_or_insert(owner, Cut { owner })
    @relabel(stale, @find_shards(origin, open, edit rest), closed_sides, edit cut)
  }
}

// A connected piece of what's left of a pocket, with the sides of the chunk that it touches.
type Shard { cells: Mask, outline: Outline, sides: Sides }

// Returns the shards that have any of some cells. The one that's likeliest to lead far comes last.
simd fn Graph.find_shards(self, origin: Cell, open: Mask, edit starts: Mask) -> List<Shard> {
  var shards = List<Shard>()
  while starts.first() is some(anchor) {
    cells = open.flood(anchor)
    starts.remove_all(cells)
    outline = Outline.of(cells, open, anchor, @grid, origin)
    shards.push(Shard { cells, outline, sides: outline.bounds.sides() })
  }

  main = shards.find_max_by(shard => shard.outline.volume + 4096 * shard.sides.opposite_pairs())
    else return shards
  if main != shards.size - 1 { shards.swap(main, shards.size - 1) }
  if shards.size > 1 {
    @prefetch_beyond(@grid.chunk_inside(origin), shards[0].sides)
  }

  shards
}

// Replaces a pocket with its shards. The last one keeps its id, so most links needn't change.
simd fn Graph.relabel(edit self, stale: PocketId, shards: [Shard], closed: Sides, edit cut: Cut) {
  @list(stale)
  (chunk, home, before) = (chunk_of(stale), @pockets.district(stale), @pockets.outline(stale))
  cut.volume += before.volume - shards.sum(shard => shard.outline.volume)
  if before.is_on_edge { cut.was_on_edge = true }

  first_seed = cut.seeds.size
  if shards.last() is some(main) {
    var changed = closed
    for shard in shards[..shards.size - 1] {
      cut.seeds.push(@add_pocket(chunk, shard.outline, home))
      changed = changed.union(shard.sides)
    }

    cut.seeds.push(stale)
    @reshape_pocket(stale, main.outline)
    changed.each(side => @relink(stale, side, shards, first_seed, edit cut.seeds))
  } else {
    cut.seeds.append(@remove_pocket(stale))
  }

  @mend(home, cut.seeds[first_seed..])
}

// Shares out a pocket's links on one side among its shards, whose ids are the seeds from first on.
// A neighbor that's left with no link to any of them becomes a seed too.
inline fn Graph.relink(
  edit self,
  stale: PocketId,
  side: Side,
  shards: [Shard],
  first: Int,
  edit seeds: List<PocketId>,
) {
  var lost = @pockets.linked_toward(stale, side)
  neighbor = chunk_of(lost.first() else return)
  facing = @blocks.mask(neighbor).face(opposite(side))
  var gained = List<(PocketId, PocketId)>()
  for at, shard in shards {
    if not shard.sides.has(side) { continue }
    id = seeds[first + at]
    shard.cells.face(side).within(facing).each_corner((column, row) => {
      other = @pockets.find(@blocks, neighbor, spot_on_face(opposite(side), column, row))
      if id == stale { lost.retain(each => each != other) } else { gained.push((id, other)) }
    })
  }

  for other in lost {
    @unlink(stale, other)
    if not gained.any(link => link.1 == other) { seeds.push(other) }
  }

  for (id, other) in gained { @link(id, other) }
}

// Finds out whether new blocks have cut a room apart, or walled off some of space.
pub fn Graph.find_pieces(edit self, edit cut: Cut) -> Pieces {
  var pieces = Pieces {}
  smallest = cut.seeds.find_min_by(id => @districts.size(@pockets.district(id))) else return pieces
  cut.seeds.swap(0, smallest)

  // The race visits its seeds first, and in order, so each piece's first district has a seed.
  seeds = cut.seeds.map(id => @pockets.district(id))
  var next_seed = 0
  @race.reset(cut.was_on_edge)
  @districts.find_pieces(seeds, edit @race, (id, volume, piece) => {
    if piece is some(number) and number < pieces.enclosed.size {
      pieces.enclosed[number].volume += volume
    } else if piece is not none or pieces.rest is none {
      while seeds[next_seed] != id { next_seed += 1 }
      cell = anchor_cell(@grid, @pockets, cut.seeds[next_seed])
      if piece is none { pieces.rest = cell } else { pieces.enclosed.push(Part { volume, cell }) }
    }
  })

  pieces
}
