// Slow, plain vents that follow README.md's section on vents, for other tests to compare with. They
// work out every duct from the cells whenever they're asked.
import airtight { Axis, Cell, Duct, Flow, Outlet, Region, Room, RoomId, Ship, Vent }

pub data VentModel { vents: Map<Cell, Vent> = Map() }

// A duct, with its lower end and then its higher one.
data PlainDuct { cell: Cell, rate: Int, ends: [Cell; 2] }

fn moved(cell: Cell, axis: Axis, distance: Int) -> Cell {
  match axis {
    :x => Cell { ..cell, x: cell.x + distance }
    :y => Cell { ..cell, y: cell.y + distance }
    :z => Cell { ..cell, z: cell.z + distance }
  }
}

pub fn VentModel.edit_region(edit self, region: Region) {
  @vents.retain((cell, _) => not region.has(cell))
}

pub fn VentModel.in_order(self) -> List<Vent> {
  @vents.values().sorted_by(vent => (vent.cell.z, vent.cell.y, vent.cell.x))
}

fn VentModel.ducts(self) -> List<PlainDuct> {
  var ducts = List<PlainDuct>()
  for first in @in_order() {
    before = moved(first.cell, first.axis, -1)
    if @vents.get(before)?.axis == first.axis { continue }
    var after = first.cell, rate: Int = first.rate
    while @vents.get(after) is some(vent) and vent.axis == first.axis {
      rate = min(rate, vent.rate)
      after = moved(after, first.axis, 1)
    }

    ducts.push(PlainDuct { cell: first.cell, rate, ends: [before, after] })
  }

  ducts
}

// The ship is only asked what's at a cell, which tests/rebuilding.tests checks.
pub fn VentModel.ducts_of(self, ship: Ship, id: RoomId) -> List<Duct> {
  var found = List<Duct>()
  for duct in @ducts() {
    for near in 0..2 {
      if ship.room_at(duct.ends[near])?.id != id { continue }
      leads_to: Outlet = match ship.place_at(duct.ends[1 - near]) {
        :room(other) if other.id != id => :room(other.id)
        :space => :space
        :room(_) | :solid => continue
      }

      found.push(Duct { cell: duct.cell, rate: duct.rate, end: duct.ends[near], leads_to })
    }
  }

  found
}

// Returns what a ship's next step should report. It moves the air a unit at a time.
pub fn VentModel.next_step(self, ship: Ship) -> List<Flow> {
  var rooms = Map.of(ship.all_rooms(), room => (room.id, room)), flows = List<Flow>()
  for duct in @ducts() {
    if duct.ends.any(end => not ship.is_open(end)) { continue }
    for near in 0..2 {
      giver = ship.room_at(duct.ends[near])?.id else continue
      receiver = ship.room_at(duct.ends[1 - near])?.id
      (from, toward) = (pressure_in(rooms, giver), pressure_in(rooms, receiver))
      var amount = 0
      while tries_for_more(amount, duct.rate, from, toward, ship.normal_pressure())
          and receiver != giver
          and try_passing_one(edit rooms, giver, receiver) {
        amount += 1
      }

      if amount == 0 { continue }
      to: Outlet = if receiver is some(id) { :room(id) } else { :space }
      flows.push(Flow { duct: duct.cell, giver, receiver: to, amount })
      break
    }
  }

  flows
}

// The fraction air / volume.
data Pressure { air: Int, volume: Int }

// A place of none is space.
fn pressure_in(rooms: Map<RoomId, Room>, place: RoomId?) -> Pressure {
  id = place else return Pressure { air: 0, volume: 1 }
  Pressure { air: rooms[id].air, volume: rooms[id].volume }
}

// Whether an amount is under rate * (from - to) / normal. Counting until it isn't rounds that up.
fn tries_for_more(amount: Int, rate: Int, from: Pressure, to: Pressure, normal: Int?) -> Bool {
  pressure = normal else return amount < rate
  amount * pressure * from.volume * to.volume < rate * (from.air * to.volume - to.air * from.volume)
}

// A receiver of none is space.
fn try_passing_one(edit rooms: Map<RoomId, Room>, giver: RoomId, receiver: RoomId?) -> Bool {
  if rooms[giver].air == 0 { return false }
  if receiver is some(id) {
    (from, to) = (rooms[giver], rooms[id])
    if (from.air - 1) * to.volume < (to.air + 1) * from.volume { return false }
    rooms[id].air += 1
  }

  rooms[giver].air -= 1
  true
}
