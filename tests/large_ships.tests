// A district's size grows with the ship, so only a ship of many chunks has small rooms that span
// several, and small districts beside them. The model is too slow to survey such a ship after every
// edit. So each edit is checked by the cells around it, and the whole ship only now and then.
import airtight { Cell, Room, Ship }
import random
import ./ledger { Ledger }
import ./model { Model, neighbors }

// The model floods a room after each edit if it has at most this many cells.
const small_volume = 24

type SpotCheckedTrial { ship: Ship, plain: Model, ledger: Ledger }

fn SpotCheckedTrial.new(take plain: Model) -> SpotCheckedTrial {
  var ship = Ship.from_blocks(plain.size, cell => plain.is_solid(cell))
  ledger = Ledger(edit ship)
  SpotCheckedTrial { ship, plain, ledger }
}

fn SpotCheckedTrial.rebuild(edit self, cell: Cell, is_solid: Bool) {
  (before, was_solid) = (@rooms_around(cell), @plain.is_solid(cell))
  events = if is_solid { @ship.place_block(cell) } else { @ship.remove_block(cell) }
  @plain.set(cell, cell, is_solid)
  after = @rooms_around(cell)
  expect events.is_empty() == (after == before)
  if is_solid == was_solid {
    expect events.is_empty()
    return
  }

  lost = events.sum(event => event.air_lost())
  expect before.sum(room => room.air) == after.sum(room => room.air) + lost
  if not before.is_empty() and not after.is_empty() {
    gained = after.sum(room => room.volume) - before.sum(room => room.volume)
    expect lost == 0 and gained == if is_solid { -1 } else { 1 }
  }

  @ledger.follow(edit @ship, events)
  if is_solid {
    for next in neighbors(cell) { @expect_true_place(next) }
  }

  @expect_true_place(cell)
}

fn SpotCheckedTrial.rooms_around(self, cell: Cell) -> List<Room> {
  var rooms = neighbors(cell).filter_map(next => @ship.room_at(next))
  if @ship.room_at(cell) is some(room) { rooms.push(room) }
  rooms.sort_by(room => Int(room.id))
  rooms.dedup()
  rooms
}

fn SpotCheckedTrial.expect_true_place(self, cell: Cell) {
  place = @ship.place_at(cell)
  if @plain.is_solid(cell) {
    expect place == :solid
  } else if @plain.small_room_at(cell, small_volume) is some(members) {
    expect place is :room(room) and room.volume == members.size and members.has(room.cell)
  } else {
    expect place == :space or (place is :room(room) and room.volume > small_volume)
  }
}

fn SpotCheckedTrial.expect_true_ship(self) {
  survey = @plain.survey()
  @plain.expect_same_rooms(@ship, survey)
  @ledger.expect_all_rooms(@ship)
  for index in 0..survey.labels.size by 97 { @plain.expect_true_leak(@ship, survey, index) }
}

test "a long run of edits in wide, flat caves keeps every rule" {
  set_time_limit(120s)
  (size, percent_solid) = (Cell(256, 4, 256), each(48, 54))
  var rng = random.new(u64(percent_solid))
  var trial =
    SpotCheckedTrial(Model(size, cell => cell.y % 3 == 0 or rng.below(100) < percent_solid))
  for round in 1..=100_000 {
    cell = Cell(rng.below(size.x), 1 + rng.below(2), rng.below(size.z))
    trial.rebuild(cell, rng.below(100) < percent_solid)
    if round % 25_000 == 0 { trial.expect_true_ship() }
  }

  expect trial.ledger.kinds_seen.size == 6
}

// Tunnels run along each axis, 8 cells apart. Midway between two crossings is a door.
fn is_in_tunnel(cell: Cell) -> Bool { [cell.x, cell.y, cell.z].count(at => at % 8 == 4) >= 2 }

fn is_door(cell: Cell) -> Bool { [cell.x, cell.y, cell.z].any(at => at % 8 == 0) }

// With about a quarter of the doors open, there are rooms of all sizes, up to hundreds of pockets.
test "a long run of edits in a warren of 343 chunks keeps every rule" {
  set_time_limit(120s)
  percent_shut = each(70, 76)
  var rng = random.new(u64(percent_shut))
  var trial =
    SpotCheckedTrial(Model(Cell(97, 97, 97), cell => not is_in_tunnel(cell) or is_door(cell)))
  for round in 1..=30_000 {
    (along, a, b) = (8 * rng.below(13), 4 + 8 * rng.below(12), 4 + 8 * rng.below(12))
    door = [Cell(along, a, b), Cell(a, along, b), Cell(a, b, along)][rng.below(3)]
    trial.rebuild(door, rng.below(100) < percent_shut)
    if along == 0 or along == 96 { trial.rebuild(door, true) }
    if round % 15_000 == 0 { trial.expect_true_ship() }
  }

  expect trial.ledger.kinds_seen == Set.of(["sealed", "resized", "merged", "split", "breached"])
}
