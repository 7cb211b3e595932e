// Checks that walls in front of 64,897 and 522,753 crawlways are as quick to rebuild each time.
import airtight { Cell }
import ../support/crawlways { Crawlways }

fn main() {
  for size in [Cell(1024, 256, 1024), Cell(1100, 1024, 2048)] { Crawlways(size).check() }
}
