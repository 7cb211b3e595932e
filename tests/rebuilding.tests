// Rebuilds ships at random, and checks the rules against the model after every edit.
import airtight { Cell, Event, Region, Room, RoomId, Ship }
import random
import ./ledger { Ledger }
import ./model { Model, Survey }

type SurveyedTrial { ship: Ship, plain: Model, survey: Survey, ledger: Ledger }

// The ship's box may be larger than the model's. The rest of it is open, and so part of space.
fn SurveyedTrial.new(take plain: Model, box: Cell? = none) -> SurveyedTrial {
  var ship = Ship.from_blocks(box else plain.size, cell => plain.is_solid(cell))
  ledger = Ledger(edit ship)
  SurveyedTrial { ship, survey: plain.survey(), plain, ledger }
}

fn SurveyedTrial.rebuild(edit self, region: Region, is_solid: Bool) {
  (survey_before, air_before) = (copy @survey, @air_by_number())
  events = if is_solid { @ship.fill(region) } else { @ship.clear(region) }
  @plain.set(region.low, region.high, is_solid)
  @survey = @plain.survey()
  @plain.expect_same_rooms(@ship, @survey)
  for index in 0..@survey.labels.size by 97 { @plain.expect_true_leak(@ship, @survey, index) }

  lost = @expect_air_followed_cells(survey_before, air_before)
  expect events.sum(event => event.air_lost()) == lost
  expect @ship.total_air() == air_before.sum() - lost
  @ledger.follow(edit @ship, events)
  @ledger.expect_all_rooms(@ship)
}

fn SurveyedTrial.air_by_number(self) -> List<Int> {
  var air = List.filled(@survey.volumes.size, 0)
  for room in @ship.all_rooms() {
    if @plain.index(room.cell) is some(index) and @survey.labels[index] is :sealed(number) {
      air[number] = room.air
    }
  }

  air
}

// Works out from the cells alone where each room's air should have gone, and returns how much of it
// had no room to go to.
fn SurveyedTrial.expect_air_followed_cells(self, before: Survey, air_before: [Int]) -> Int {
  var heirs = List.filled(before.volumes.size, List<Int>())
  for index, label in before.labels {
    if label is :sealed(from) and @survey.labels[index] is :sealed(to) {
      heirs[from].push_unique(to)
    }
  }

  air = @air_by_number()
  var unexplained = copy air, lost = 0
  for from, rooms in heirs {
    match rooms {
      [] => lost += air_before[from]
      [only] => unexplained[only] -= air_before[from]
      else => {
        expect rooms.sum(to => air[to]) == air_before[from]
        whole = rooms.sum(to => @survey.volumes[to])
        for to in rooms {
          expect (air[to] * whole - air_before[from] * @survey.volumes[to]).abs() < whole
          unexplained[to] = 0
        }
      }
    }
  }

  expect unexplained.all(amount => amount == 0)
  lost
}

// Returns a single cell, a bar, a wall or a box. Most keep clear of the hull, so that rooms last.
fn random_region(edit rng: random.Rng, size: Cell) -> Region {
  margin = if rng.below(6) == 0 { 0 } else { 1 }
  x = random_span(edit rng, margin, size.x - margin)
  y = random_span(edit rng, margin, size.y - margin)
  z = random_span(edit rng, margin, size.z - margin)
  low = Cell(x.0, y.0, z.0)
  Region(low, if rng.below(3) == 0 { low } else { Cell(x.1, y.1, z.1) })
}

fn random_span(edit rng: random.Rng, from: Int, end: Int) -> (Int, Int) {
  start = from + rng.below(end - from)
  match rng.below(6) {
    0 => (from, end - 1)
    1 => (start, from + rng.below(end - from))
    2 => (start, min(start + 2, end - 1))
    else => (start, start)
  }
}

// Mends the hull now and then, since a breached ship has few rooms to check.
fn SurveyedTrial.rebuild_at_random(edit self, edit rng: random.Rng, rounds: Int) {
  for round in 1..=rounds {
    @rebuild(random_region(edit rng, @plain.size), rng.below(2) == 0)
    if round % 20 == 0 {
      for wall in hull_of(@plain.size) { @rebuild(wall, true) }
    }
  }
}

// The thin boxes have many chunks for their cells, and between them have borders on every axis.
const sizes = [Cell(18, 18, 18), Cell(50, 35, 3), Cell(3, 50, 35), Cell(35, 3, 50), Cell(200, 4, 4)]

test "random edits of caves keep every rule" {
  (size, percent_solid) = (each(sizes), each(35, 65))
  var rng = random.new(u64(size.x + percent_solid))
  var trial =
    SurveyedTrial(Model(size, cell => is_on_hull(cell, size) or rng.below(100) < percent_solid))
  for _ in 0..300 {
    trial.rebuild(random_region(edit rng, size), rng.below(2) == 0)
  }
}

test "a long run of edits has every kind of event" {
  size = Cell(36, 20, 3)
  var rng = random.new(5), trial = SurveyedTrial(Model(size, cell => is_on_hull(cell, size)))
  trial.rebuild_at_random(edit rng, 2000)
  expect trial.ledger.kinds_seen
    == Set.of(["sealed", "resized", "merged", "split", "filled", "breached"])
}

fn is_on_hull(cell: Cell, size: Cell) -> Bool { hull_of(size).any(wall => wall.has(cell)) }

fn hull_of(size: Cell) -> [Region; 6] {
  (low, high) = (Cell(0, 0, 0), Cell(size.x - 1, size.y - 1, size.z - 1))
  [
    Region(low, Cell { ..high, x: 0 }),
    Region(low, Cell { ..high, y: 0 }),
    Region(low, Cell { ..high, z: 0 }),
    Region(Cell { ..low, x: high.x }, high),
    Region(Cell { ..low, y: high.y }, high),
    Region(Cell { ..low, z: high.z }, high),
  ]
}

// These few coordinates lie on both sides of two chunk borders, so that edits often overlap there.
type Along = Int where 0 <= it <= 7
type Across = Int where 0 <= it <= 3
type Corner { x: Along, y: Across, z: Across }

fn Corner.cell(self) -> Cell { Cell([0, 1, 15, 16, 17, 31, 32, 33][@x], @y, @z) }

test "any edits of a tube keep every rule" (edits: List<(Corner, Corner, Bool)>) {
  size = Cell(34, 4, 4)
  var trial = SurveyedTrial(Model(size, cell => is_on_hull(cell, size)))
  for (a, b, is_solid) in edits { trial.rebuild(Region(a.cell(), b.cell()), is_solid) }
}

// Edits of one cell have their own code. These keep to the corner where eight chunks meet.
test "random edits of single cells keep every rule" {
  (size, percent_solid) = (Cell(19, 19, 19), each(20, 45, 70))
  var rng = random.new(u64(percent_solid))
  var trial = SurveyedTrial(
    Model(size, cell => min(cell.x, min(cell.y, cell.z)) < 13 or is_on_hull(cell, size))
  )
  for _ in 0..700 {
    cell = Cell(13 + rng.below(5), 13 + rng.below(5), 13 + rng.below(41) / 8)
    trial.rebuild(Region(cell, cell), rng.below(100) < percent_solid)
  }
}

// The middle chunk has a neighbor on every side. Half of the edits are on or beside its faces.
test "random edits around an inner chunk keep every rule" {
  set_time_limit(120s)
  (size, percent_solid) = (Cell(35, 35, 35), each(0, 62, 70, 100))
  var rng = random.new(u64(percent_solid))
  var trial =
    SurveyedTrial(Model(size, cell => is_on_hull(cell, size) or rng.below(100) < percent_solid))
  for _ in 0..6 {
    trial.rebuild_at_random(edit rng, 20)
    for _ in 0..20 {
      corner = near_inner_faces(edit rng)
      other = if rng.below(2) == 0 { corner } else { near_inner_faces(edit rng) }
      trial.rebuild(Region(corner, other), trial.ship.is_open(corner))
    }
  }
}

fn near_inner_faces(edit rng: random.Rng) -> Cell {
  near = [15, 16, 17, 30, 31, 32]
  Cell(near[rng.below(6)], near[rng.below(6)], near[rng.below(6)])
}

// These boxes allow districts of 8, 16 and 32 pockets.
test "random edits keep every rule whatever size the districts are" {
  set_time_limit(120s)
  (size, box) = (Cell(66, 4, 66), each(Cell(128, 4, 128), Cell(256, 4, 256), Cell(512, 4, 512)))
  var rng = random.new(u64(box.x))
  var trial = SurveyedTrial(Model(size, cell => is_on_hull(cell, size) or rng.below(100) < 52), box)
  for _ in 0..4 {
    for _ in 0..100 {
      cell = Cell(1 + rng.below(64), 1 + rng.below(2), 1 + rng.below(64))
      trial.rebuild(Region(cell, cell), trial.ship.is_open(cell))
    }

    trial.rebuild_at_random(edit rng, 40)
  }
}

test "a chunk that has the most pockets that it can keeps them all through edits" {
  (size, reach) = (Cell(34, 17, 17), each(Cell(0, 0, 0), Cell(1, 2, 0)))
  var trial = SurveyedTrial(Model(size, cell => (cell.x + cell.y + cell.z) % 2 == 0))
  for cell in [Cell(8, 8, 8), Cell(15, 9, 8), Cell(16, 1, 1)] {
    for is_solid in [false, true] { trial.rebuild(Region(cell, cell.plus(reach)), is_solid) }
  }
}
