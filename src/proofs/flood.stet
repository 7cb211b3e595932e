// Why a mask's flood finds just the cells that its start leads to.
part of mask

// Whether all the open cells of a layer that lie against some cells of the next are among these.
spec fn takes_in(open: Layer, cells: Layer, these: Layer) -> Bool {
  opaque

  every y in 0..16 { is_subset(cells.rows[y] & open.rows[y], these.rows[y]) }
}

spec fn is_spill(open: Layer, cells: Layer, before: Layer, after: Layer) -> Bool {
  opaque

  every y in 0..16 {
    after.rows[y] == before.rows[y] | (cells.rows[y] & open.rows[y])
  }
}

// Whether no step from one layer of the cells that were found leads to any more.
spec fn is_settled(open: Mask, found: Mask, z: Offset) -> Bool {
  opaque

  cells = found.layers[z]
  cells.is_shut_in(open.layers[z])
    and (z == 0 or takes_in(open.layers[z - 1], cells, found.layers[z - 1]))
    and (z == 15 or takes_in(open.layers[z + 1], cells, found.layers[z + 1]))
}

spec fn is_all_settled(open: Mask, found: Mask) -> Bool {
  every z in 0..16 { is_settled(open, found, z) }
}

spec fn layers_are_in(part: Mask, whole: Mask) -> Bool {
  every z in 0..16 { part.layers[z].is_in(whole.layers[z]) }
}

spec fn is_flooding(open: Mask, start: Spot, found: Mask) -> Bool {
  opaque

  claim if result { found.has(start) and layers_are_in(found, open) }

  found.has(start) and layers_are_in(found, open) and every other: Mask {
    if other.has(start) and is_all_settled(open, other) { layers_are_in(found, other) }
  }
}

proof fn starting_a_flood(open: Mask, start: Spot, found: Mask) {
  require open.has(start)
  require every z in 0..16 {
    every y in 0..16 {
      found.layers[z].rows[y]
        == if z == start >> 8 and y == (start >> 4) & 15 { u16(1) << (start & 15) } else { 0 }
    }
  }

  claim is_flooding(open, start, found)
  claim every z in 0..16 { z == start >> 8 or is_settled(open, found, z) }

  prove every other: Mask {
    if other.has(start) { layers_are_in(found, other) }
  }
}

proof fn spilling(open: Layer, cells: Layer, before: Layer, after: Layer) {
  require is_spill(open, cells, before, after)
  claim before.is_in(after) and takes_in(open, cells, after)
  claim if before.is_in(open) { after.is_in(open) }
}

proof fn spilling_inside(
  open: Layer,
  cells: Layer,
  before: Layer,
  after: Layer,
  near: Layer,
  far: Layer,
) {
  require is_spill(open, cells, before, after)
  require cells.is_in(near), before.is_in(far), takes_in(open, near, far)
  claim after.is_in(far)
}

// Whether a layer was flooded, and spilled into those next to it.
spec fn is_one_pass(open: Mask, before: Mask, after: Mask, z: Offset) -> Bool {
  open.layers[z].grows(before.layers[z], after.layers[z])
    and after.layers[z].is_shut_in(open.layers[z])
    and every k in 0..16 {
      if k == z - 1 or k == z + 1 {
        is_spill(open.layers[k], after.layers[z], before.layers[k], after.layers[k])
      } else {
        k == z or after.layers[k] == before.layers[k]
      }
    }
}

proof fn pass_only_adds(open: Mask, before: Mask, after: Mask, z: Offset, k: Offset) {
  require is_one_pass(open, before, after, z), layers_are_in(before, open)
  claim before.layers[k].is_in(after.layers[k]) and after.layers[k].is_in(open.layers[k])
  claim if k == z - 1 or k == z + 1 { takes_in(open.layers[k], after.layers[z], after.layers[k]) }

  if k == z - 1 or k == z + 1 {
    spilling(open.layers[k], after.layers[z], before.layers[k], after.layers[k])
  }
}

proof fn pass_stays_inside(
  open: Mask,
  before: Mask,
  after: Mask,
  z: Offset,
  other: Mask,
  k: Offset,
) {
  require is_one_pass(open, before, after, z),
    layers_are_in(before, other),
    is_settled(open, other, z)
  claim after.layers[k].is_in(other.layers[k])

  if k == z - 1 or k == z + 1 {
    (near, far) = (other.layers[z], other.layers[k])
    spilling_inside(open.layers[k], after.layers[z], before.layers[k], after.layers[k], near, far)
  }
}

proof fn still_takes_in(open: Layer, cells: Layer, before: Layer, after: Layer) {
  claim if takes_in(open, cells, before) and before.is_in(after) { takes_in(open, cells, after) }
}

proof fn staying_settled(open: Mask, before: Mask, after: Mask, z: Offset) {
  require layers_are_in(before, after),
    after.layers[z] == before.layers[z],
    is_settled(open, before, z)
  claim is_settled(open, after, z)

  if z > 0 {
    still_takes_in(open.layers[z - 1], after.layers[z], before.layers[z - 1], after.layers[z - 1])
  }
}

proof fn flooding_a_layer(open: Mask, start: Spot, before: Mask, after: Mask, z: Offset) {
  require is_flooding(open, start, before), is_one_pass(open, before, after, z)
  claim is_flooding(open, start, after) and is_settled(open, after, z)
  claim every k in 0..16 {
    if after.layers[k] == before.layers[k] and is_settled(open, before, k) {
      is_settled(open, after, k)
    }
  } by {
    staying_settled(open, before, after, k)
  }

  if z > 0 { pass_only_adds(open, before, after, z, z - 1) }
  if z < 15 { pass_only_adds(open, before, after, z, z + 1) }
  spot_is_in(before, after, start)
  prove every other: Mask {
    if other.has(start) and is_all_settled(open, other) { layers_are_in(after, other) }
  } by {
    prove every k in 0..16 { after.layers[k].is_in(other.layers[k]) } by {
      pass_stays_inside(open, before, after, z, other, k)
    }
  }
}

proof fn ending_a_flood(open: Mask, start: Spot, found: Mask) {
  require is_flooding(open, start, found), is_all_settled(open, found)
  claim found.is_pocket_of(open, start)

  cells_are_in(found, open)
  settled_is_shut_in(open, found)
  prove every other: Mask {
    if other.has(start) and other.is_shut_in(open) { found.is_in(other) }
  } by {
    prove every z in 0..16 { is_settled(open, other, z) } by { shut_in_is_settled(open, other, z) }
  }
}
