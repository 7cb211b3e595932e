// Runs the benchmark's edits, whose answers it checks, on a station of 268 million cells.
import airtight { Cell }
import ../bench/jobs { run_jobs }

fn main() { run_jobs(Cell(1024, 256, 1024)) }
