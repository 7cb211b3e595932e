// Checks that a wall in front of many crawlways is as quick to rebuild each time.
import airtight { Cell }
import random
import ../support/crawlways { Crawlways }
import ../support/turn { Turn }

fn main() {
  var rng = random.new(1)
  for turn in Turn.all {
    size = Cell(60 + rng.below(100), 400 + rng.below(200), 400 + rng.below(200))
    Crawlways(size, 2 + rng.below(40), turn).check()
  }
}
