// A station's blocks as a game might save them, with a bit for each cell. Equal rows are kept once,
// so that the blueprint adds little to the memory that the benchmark measures.
import airtight { Cell }
import parallel
import ./layout { Layout }

pub type Blueprint { height: Int, row_starts: List<u32> = [], words: List<u64> = [] }

pub fn Blueprint.new(layout: Layout) -> Blueprint {
  var blueprint = Blueprint { height: layout.box.y }, start_of = Map<List<u64>, u32>()
  for z in 0..layout.box.z {
    for row in parallel.filled_by(layout.box.y, y => draw_row(layout, y, z)) {
      start = start_of.get_or_insert(row, u32(blueprint.words.size))
      if start == blueprint.words.size { blueprint.words.extend(row) }
      blueprint.row_starts.push(start)
    }
  }

  blueprint
}

fn draw_row(layout: Layout, y: Int, z: Int) -> List<u64> {
  var row = List.filled(layout.box.x.ceil_div(64), u64(0))
  for x in 0..layout.box.x {
    row[x / 64] |= u64(layout.is_solid(Cell(x, y, z))) << (x % 64)
  }

  row
}

pub fn Blueprint.is_solid(self, cell: Cell) -> Bool {
  start = @row_starts[cell.y + @height * cell.z]
  ((@words[start + cell.x / 64] >> (cell.x % 64)) & 1) != 0
}
