// Checks that a wall in front of 522,753 crawlways is as quick to rebuild each time.
import airtight { Cell }
import ../bench/crawlways { Crawlways }

fn main() { Crawlways(Cell(1100, 1024, 2048)).check() }
