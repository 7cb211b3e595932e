// Makes masks for other tests.
import random
import ./mask { Mask }

// Returns a mask in which about this many cells of each hundred are set.
pub fn random_mask(seed: u64, percent: Int) -> Mask {
  var rng = random.new(seed), mask = Mask {}
  for spot in 0..4096 {
    if rng.below(100) < percent { mask.add(spot) }
  }

  mask
}
