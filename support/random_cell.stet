// Tests and benchmarks have seeds that were chosen for the ships that they draw, so this has to
// keep making the same draws in the same order.
import random
import ../src/geometry { Cell, Region }

pub fn random_cell(edit rng: random.Rng, region: Region) -> Cell {
  span = region.high.minus(region.low)
  region.low.plus(Cell(rng.below(span.x + 1), rng.below(span.y + 1), rng.below(span.z + 1)))
}
