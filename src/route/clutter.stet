// Tells the clear pockets of an empty hangar from the cluttered ones of cabins and caves.
import ../layer { Layer, Offset }
import ../mask { Mask }
import ../outline { Outline }

// Judges the pockets of one sweep, in the order that it visits them.
pub type ClutterWatch { has_seen_clutter: Bool = false }

pub fn ClutterWatch.new() -> ClutterWatch { ClutterWatch {} }

// A pocket is clear if it's nearly a box, or if its only fault is an uneven roof. It takes a flood
// to tell such a roof from clutter, so once there has been any clutter, only boxes count.
pub inline fn ClutterWatch.is_clear(edit self, pocket: Outline, flood: fn() -> Mask) -> Bool {
  if nearly_fills_bounds(pocket) { return true }
  if not @has_seen_clutter { @has_seen_clutter = not is_clear_to_roof(flood()) }
  not @has_seen_clutter
}

fn nearly_fills_bounds(pocket: Outline) -> Bool {
  span = pocket.bounds.high().minus(pocket.bounds.low())
  8 * pocket.volume >= 7 * (span.x + 1) * (span.y + 1) * (span.z + 1)
}

// Whether nothing lies between a pocket's floor and its roof, whichever way is up.
simd fn is_clear_to_roof(cells: Mask) -> Bool {
  has_no_gaps(z => cells.layers[z])
    or has_no_gaps(y => Layer.by_row(z => cells.layers[z].rows[y]))
    or has_no_gaps(x => Layer.by_row(z => cells.layers[z].column(x)))
}

// Whether each line through a stack of slices has its cells in one unbroken run.
inline fn has_no_gaps(slice: fn(Offset) -> Layer) -> Bool {
  var last = Layer {}, ended = Layer {}
  for at in 0..16 {
    cells = slice(at)
    if not cells.within(ended).is_empty() { return false }
    (last, ended) = (cells, ended.union(last.without(cells)))
  }

  true
}
