import random
import ./src/audit { expect_sound_districts }

test "the check on leak paths refuses each kind of wrong path" {
  ship = Ship.from_blocks(Cell(3, 1, 1), cell => cell.x == 0)
  (wall, start, next, outside) = (Cell(0, 0, 0), Cell(1, 0, 0), Cell(2, 0, 0), Cell(3, 0, 0))
  expect is_way_out(ship.graph, start, [start, next, outside])
  expect not is_way_out(ship.graph, start, [])
  expect not is_way_out(ship.graph, start, [next, outside])
  expect not is_way_out(ship.graph, start, [start, next])
  expect not is_way_out(ship.graph, start, [start, outside])
  expect not is_way_out(ship.graph, start, [start, Cell(2, 1, 0)])
  expect not is_way_out(ship.graph, start, [start, wall, Cell(-1, 0, 0)])
}

// A district that's left in pieces may not give a wrong answer for thousands of edits. The caves
// are in one corner of a solid box, whose size allows districts of 16 or 32 pockets.
test "the districts and their owners are right after every edit" {
  set_time_limit(120s)
  (width, percent_solid) = (each(256, 512), each(52, 58))
  caves = Region(Cell(8, 1, 8), Cell(55, 2, 55))
  var rng = random.new(u64(width + percent_solid))
  var ship = Ship.from_blocks(Cell(width, 4, width), cell => {
    not caves.has(cell) or rng.below(100) < percent_solid
  })

  for round in 1..=20_000 {
    cell = Cell(8 + rng.below(48), 1 + rng.below(2), 8 + rng.below(48))
    region = Region(cell, if round % 50 == 0 { cell.plus(Cell(2, 0, 3)) } else { cell })
    events = if rng.below(100) < percent_solid { ship.fill(region) } else { ship.clear(region) }
    if not events.is_empty() { ship.expect_sound_owners(caves) }
  }
}

// All of the ship's open cells have to be in the chunks of this region.
fn Ship.expect_sound_owners(self, region: Region) {
  all = @graph.grid.chunks_in(region).flat_map(chunk => @graph.pockets.in_chunk(chunk))
  expect_sound_districts(@graph, all)
  expect @graph.districts.id_count() <= all.size  // Or else their records aren't being reused.
  var volumes = Map<Owner, Int>()
  for id in all {
    owner = @graph.owner_of(id)
    expect @graph.pockets.linked(id).all(other => @graph.owner_of(other) == owner)
    volumes.get_or_insert(owner, 0) += @graph.pockets.outline(id).volume
  }

  expect volumes == Map.of(@all_rooms(), room => (Owner.room(room.id), Int(room.volume)))
}

// These caves have so many pockets to a chunk that most cells need the cache.
test "no edit leaves a stale pocket in the cache of ducts' ends" {
  var rng = random.new(1), cells = List<Cell>()
  var ship = Ship.from_blocks(Cell(32, 2, 32), cell => {
    cells.push(cell)
    rng.below(100) < 65
  })

  for round in 1..=400 {
    corner = Cell(rng.below(29), rng.below(2), rng.below(29))
    region = Region(corner, if round % 3 == 0 { corner.plus(Cell(3, 0, 3)) } else { corner })
    _ = if rng.below(100) < 65 { ship.fill(region) } else { ship.clear(region) }
    var spare = PocketCache()
    for cell in cells {
      pocket = ship.graph.pocket_at(cell)
      expect ship.duct_ends.pocket_at_readonly(ship.graph, cell, edit spare) == pocket
      expect ship.duct_ends.pocket_at(ship.graph, cell) == pocket
    }
  }
}
