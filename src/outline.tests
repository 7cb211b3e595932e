import ./geometry { Region }
import ./layer { Offset }
import ./mask { offset_of }
import ./random_mask { random_mask }

fn region_of(corners: [Offset; 6]) -> Region {
  Region(Cell(corners[0], corners[1], corners[2]), Cell(corners[3], corners[4], corners[5]))
}

test "bounds meet just the boxes that share a cell with them" (
  ours: [Offset; 6],
  theirs: [Offset; 6],
  is_exclusive: Bool,
) {
  (box, other) = (region_of(ours), region_of(theirs))
  bounds = Bounds.between(box.low, box.high).with_exclusive(is_exclusive)
  expect (bounds.low(), bounds.high(), bounds.is_exclusive()) == (box.low, box.high, is_exclusive)
  var is_shared = false
  for spot in 0..4096 {
    cell = offset_of(spot)
    expect bounds.meets(Probe.between(cell, cell)) == box.has(cell)
    is_shared = is_shared or (box.has(cell) and other.has(cell))
  }

  expect bounds.meets(Probe.between(other.low, other.high)) == is_shared
  expect not no_bounds.meets(Probe.between(other.low, other.high))
}

test "an outline is exclusive exactly if no other pocket has a cell in its bounds" {
  open = random_mask(2, each(5, 20, 35))
  var rest = copy open
  while rest.first() is some(anchor) {
    cells = rest.flood(anchor)
    rest.remove_all(cells)
    bounds = Outline.of(cells, open, anchor, Grid(Cell(16, 16, 16)), Cell(0, 0, 0)).bounds
    var inside = Mask.of_box(bounds.low(), bounds.high())
    inside.keep_only(open)
    expect bounds.is_exclusive() == (inside == cells)
    inside.keep_only(cells)
    expect inside == cells
  }
}
