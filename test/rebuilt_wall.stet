// Checks that a wall in front of 64,897 crawlways is as quick to rebuild each time.
import airtight { Cell }
import ../bench/crawlways { Crawlways }

fn main() { Crawlways(Cell(1024, 256, 1024)).check() }
