// Why a block that's placed without a flood divides nothing.
part of graph

spec fn Graph.has_twin(self, cell: Cell, vicinity: Vicinity, out: Side) -> Bool {
  opaque

  across = cell.toward(out)
  is_in_same_chunk(cell, across) or not @has_open(across) or any side: Side {
    side != opposite(out) and vicinity.has_side(side) and @has_open(across.toward(side))
  }
}

// What's known once a cell that's clear of the box's edge has been made solid.
spec fn is_trimmed(
  before: Graph,
  after: Graph,
  cell: Cell,
  open: Mask,
  vicinity: Vicinity,
) -> Bool {
  before.is_mask_at(cell, open)
    and vicinity.is_around(open, spot_of(cell))
    and not before.grid.reaches_edge(cell, cell)
    and after.is_rebuilt(before, Region(cell, cell), false)
}

proof fn side_stays_open(
  before: Graph,
  after: Graph,
  cell: Cell,
  open: Mask,
  vicinity: Vicinity,
  side: Side,
) {
  require is_trimmed(before, after, cell, open, vicinity), vicinity.has_side(side)
  claim after.is_open_in_chunk(cell, side)

  open_side_is_real(vicinity, open, spot_of(cell), side)
  step_inside_chunk(before.grid, cell, side)
  prove before.has_open(cell.toward(side))
}

proof fn trimming(before: Graph, after: Graph, cell: Cell, open: Mask, vicinity: Vicinity) {
  require is_trimmed(before, after, cell, open, vicinity), vicinity.is_whole()
  require every out: Side { before.has_twin(cell, vicinity, out) }
  require before.grid.chunk_with(cell) is some(chunk) and every spot: Spot {
    after.blocks.has(chunk, spot) == (open.has(spot) and spot != spot_of(cell))
  }

  claim after.divides_nothing(cell)

  prove every rest: Mask {
    if after.is_mask_at(cell, rest) { joins_neighbors(rest, spot_of(cell)) }
  } by {
    way_round_is_real(vicinity, open, spot_of(cell), rest)
  }

  prove every side: Side {
    if vicinity.has_side(side) { after.is_open_in_chunk(cell, side) }
  } by {
    side_stays_open(before, after, cell, open, vicinity, side)
  }
}
