// Places blocks. That can only divide pockets and rooms.
part of graph

// What closing a region did to one room, or to space.
pub data Cut {
  volume: Int = 0,             // How many of its cells are now solid.
  seeds: List<PocketId> = [],  // Every part that's left has at least one of these.
  was_on_edge: Bool = false,   // A pocket that was relabeled used to touch the edge of the box.
}

// Fills a region with blocks, and relabels the pockets that lost cells. What's left of a pocket
// keeps its owner, even if that room has come apart.
pub fn Graph.close(edit self, region: Region) -> Map<Owner, Cut> {
  var cuts = Map<Owner, Cut>()
  for chunk in @grid.chunks_in(region) {
    closed = @grid.cells_in(chunk, region)
    before = @blocks.mask(chunk)
    var open = copy before, lost = copy closed
    open.remove_all(closed)
    lost.keep_only(before)
    @blocks.set_mask(chunk, open)

    while lost.first() is some(spot) {
      var rest = before.flood(spot)
      lost.remove_all(rest)
      stale = @pockets.with_cells(chunk, rest, spot)
      owner = @pockets.owner(stale)
      pocket = @pockets.outline(stale)
      edit cut = cuts.get_or_insert(owner, Cut {})
      cut.volume += pocket.volume
      cut.seeds.extend(@remove_pocket(stale))
      if pocket.is_on_edge { cut.was_on_edge = true }

      rest.remove_all(closed)
      while rest.first() is some(anchor) {
        id = @add_pocket(chunk, rest.take_pocket(anchor), open, anchor)
        @pockets.owner(id) = owner
        cut.volume -= @pockets.outline(id).volume
        cut.seeds.push(id)
      }
    }
  }

  // A seed may have been removed when its own chunk's turn came, and its id given to another room.
  for owner, edit cut in cuts { cut.seeds.retain(id => @pockets.owner(id) == owner) }
  cuts
}
