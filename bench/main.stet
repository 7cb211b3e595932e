// Times edits of a huge station. Its size is three arguments, or else 1024 x 256 x 1024.
import airtight { Cell }
import ./jobs { run_jobs }

fn size_from_args() -> Cell? {
  match Env.args() {
    [] => Cell(1024, 256, 1024)
    [x, y, z] => Cell(try x.to_int(), try y.to_int(), try z.to_int())
    else => none
  }
}

fn main() -> u8 {
  if size_from_args() is not some(size) or min(size.x, min(size.y, size.z)) < 48 {
    Log.line("give no arguments, or a size as three numbers of at least 48")
    return 2
  }

  run_jobs(size)
  0
}
