// Rebuilds ships and their vents at random, and checks them against the model after every change.
import airtight { Axis, Cell, Flow, Outlet, Region, Ship, Vent }
import random
import ../support/random_cell { random_cell }
import ./ledger { Ledger }
import ./vent_model { VentModel }

type VentTrial { ship: Ship, plain: VentModel = VentModel {}, ledger: Ledger, rng: random.Rng }

// Everything happens in a cube of this many cells a side, at the box's highest corner. So there's
// space inside the box on three sides, and outside it on the others, and eight chunks meet there.
const width = 7
const corner = Cell(13, 13, 13)
const cube = Region(corner, corner.plus(Cell(width - 1, width - 1, width - 1)))

// Caves have rooms of many shapes. Cabins of one cell each have more ducts, and longer chains.
type Start = caves | cabins

fn VentTrial.new(seed: u64, start: Start) -> VentTrial {
  var rng = random.new(seed)
  size = corner.plus(Cell(width, width, width))
  var ship = Ship.from_blocks(size, cell => {
    cube.has(cell) and match start {
      :caves => rng.below(100) < 74
      :cabins => [cell.x, cell.y, cell.z].any(along => along % 2 == 1)
    }
  })

  ledger = Ledger(edit ship)
  VentTrial { ship, ledger, rng }
}

// Makes vents of the solid cells in a row, from either end.
fn VentTrial.drill(edit self) {
  (axis, is_upward) = (Axis.all[@rng.below(3)], @rng.below(2) == 0)
  var cell = random_cell(edit @rng, cube)
  for _ in 0..=@rng.below(width) {
    if not @ship.is_open(cell) {
      rate = 1 + @rng.below(60)
      @ship.set_vent(cell, axis, rate)
      @plain.vents[cell] = Vent { cell, axis, rate }
    }

    cell = if is_upward { cell.plus(axis.step) } else { cell.minus(axis.step) }
  }
}

fn VentTrial.rebuild(edit self) {
  cell = random_cell(edit @rng, cube)
  is_large = @rng.below(12) == 0
  region = Region(cell, if is_large { random_cell(edit @rng, cube) } else { cell })
  is_solid = @rng.below(100) < if is_large { 90 } else { 60 }
  events = if is_solid { @ship.fill(region) } else { @ship.clear(region) }
  @plain.edit_region(region)
  @ledger.follow(edit @ship, events)
}

fn VentTrial.change(edit self) {
  if @rng.below(3) == 0 { @rebuild() } else { @drill() }
}

// Rooms start at pressures of up to 1,009. So the lowest normal pressures have most ducts stop at
// level, and the highest have most round up to one unit.
fn VentTrial.draw_normal_pressure(edit self) {
  highest = 1 << @rng.below(14)
  @ship.set_normal_pressure(1 + @rng.below(highest))
}

fn VentTrial.expect_same_ducts(self) {
  expect @ship.all_vents() == @plain.in_order()
  for room in @ship.all_rooms() {
    expect @ship.ducts_of(room.id) == @plain.ducts_of(@ship, room.id)
  }
}

fn VentTrial.step(edit self) -> List<Flow> {
  expected = @plain.next_step(@ship)
  flows = @ship.step_air()
  expect flows == expected
  @ledger.follow_flows(@ship, flows)
  @ledger.expect_all_rooms(@ship)
  flows
}

test "random vents and edits give the model's ducts and flows" (seed: u64, start: Start) {
  var trial = VentTrial(seed, start)
  for _ in 0..150 {
    trial.change()
    trial.expect_same_ducts()
    _ = trial.step()
  }
}

test "the flows are the model's as the normal pressure comes, changes and goes" (
  seed: u64,
  start: Start,
) {
  var trial = VentTrial(seed, start)
  for round in 0..150 {
    if round % 7 == 0 { trial.draw_normal_pressure() }
    if round % 30 == 29 { trial.ship.set_normal_pressure(none) }
    trial.change()
    _ = trial.step()
  }

  trial.expect_same_ducts()
}

// Returns how many ducts lie between each room and space, for the rooms that have a way there.
fn VentTrial.distances_to_space(self) -> Map<Outlet, Int> {
  ducts = Map.of(@ship.all_rooms(), room => (room.id, @plain.ducts_of(@ship, room.id)))
  var distances = Map<Outlet, Int>.of_pairs([(Outlet.space, 0)])
  for distance in 1..=ducts.size {
    for id, own in ducts {
      if own.any(duct => distances.get(duct.leads_to) == distance - 1) {
        _ = distances.get_or_insert(:room(id), distance)
      }
    }
  }

  distances
}

// Returns the most ducts in any room's way.
fn VentTrial.expect_shortest_ways(self) -> Int {
  distances = @distances_to_space()
  for room in @ship.all_rooms() {
    way = @ship.way_to_space(room.id)
    expect way?.size == distances.get(:room(room.id))
    var reached = Outlet.room(room.id)
    for duct in way else continue {
      expect reached is :room(id) and @plain.ducts_of(@ship, id).has(duct)
      reached = duct.leads_to
    }

    expect reached == :space
  }

  distances.values().max() else panic("space is listed")
}

test "each room's way to space is a chain of its ducts, and none is shorter" {
  var longest = 0
  for seed in 1..=30 {
    var trial = VentTrial(u64(seed), Start.all[seed % 2])
    for _ in 0..10 {
      for _ in 0..15 { trial.change() }
      longest = max(longest, trial.expect_shortest_ways())
    }
  }

  expect longest >= 4
}

test "a ship that's left alone comes to rest" (seed: u64, start: Start) {
  var trial = VentTrial(seed, start), steps = 0
  for _ in 0..100 { trial.drill() }
  while not trial.step().is_empty() {
    steps += 1
    expect steps < 10_000
  }
}

test "under a normal pressure, a ship comes to rest with no air behind a duct to space" (
  seed: u64,
  start: Start,
) {
  var trial = VentTrial(seed, start), steps = 0
  for _ in 0..100 { trial.drill() }
  trial.draw_normal_pressure()

  // This is enough for all of the air to go through every room, a unit at a time.
  most_steps = trial.ship.total_air() * trial.ship.all_rooms().size
  while not trial.ship.step_air().is_empty() {
    steps += 1
    expect steps <= most_steps
  }

  for room in trial.ship.all_rooms() {
    ducts = trial.plain.ducts_of(trial.ship, room.id)
    expect room.air == 0 or ducts.all(duct => duct.leads_to != :space)
  }
}

// Saves and loads a ship as README.md says to.
fn reloaded(saved: Ship) -> Ship {
  size = saved.bounds().high.plus(Cell(1, 1, 1))
  var ship = Ship.from_blocks(size, cell => not saved.is_open(cell))
  for room in saved.all_rooms() {
    ship.add_air(ship.room_at(room.cell)?.id else panic("a saved room is sealed"), room.air)
  }

  for vent in saved.all_vents() { ship.set_vent(vent.cell, vent.axis, vent.rate) }
  ship.set_normal_pressure(saved.normal_pressure())
  ship
}

test "a ship that's saved and loaded passes the same amounts through the same ducts" (
  seed: u64,
  start: Start,
) {
  var trial = VentTrial(seed, start)
  for _ in 0..100 { trial.change() }
  if each(false, true) { trial.draw_normal_pressure() }
  var loaded = reloaded(trial.ship)
  for _ in 0..20 {
    expect loaded.step_air().map(flow => (flow.duct, flow.amount))
      == trial.step().map(flow => (flow.duct, flow.amount))
    expect trial.ship.all_rooms().all(room => loaded.room_at(room.cell)?.air == room.air)
  }
}
