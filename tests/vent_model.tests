// Slow, plain vents that are written from the ticket's words, for other tests to compare with. They
// work out every duct from the cells whenever they're asked.
import airtight { Axis, Cell, Duct, Outlet, Region, RoomId, Ship, Vent }

pub data VentModel { vents: Map<Cell, Vent> = Map() }

// A duct, with its lower end and then its higher one.
data PlainDuct { cell: Cell, rate: Int, ends: [Cell; 2] }

fn moved(cell: Cell, axis: Axis, distance: Int) -> Cell {
  match axis {
    :x => Cell { ..cell, x: cell.x + distance }
    :y => Cell { ..cell, y: cell.y + distance }
    :z => Cell { ..cell, z: cell.z + distance }
  }
}

pub fn VentModel.edit_region(edit self, region: Region) {
  @vents.retain((cell, _) => not region.has(cell))
}

pub fn VentModel.in_order(self) -> List<Vent> {
  @vents.values().sorted_by(vent => (vent.cell.z, vent.cell.y, vent.cell.x))
}

fn VentModel.ducts(self) -> List<PlainDuct> {
  var ducts = List<PlainDuct>()
  for first in @in_order() {
    before = moved(first.cell, first.axis, -1)
    if @vents.get(before)?.axis == first.axis { continue }
    var after = first.cell, rate: Int = first.rate
    while @vents.get(after) is some(vent) and vent.axis == first.axis {
      rate = min(rate, vent.rate)
      after = moved(after, first.axis, 1)
    }

    ducts.push(PlainDuct { cell: first.cell, rate, ends: [before, after] })
  }

  ducts
}

// The ship is only asked what's at a cell, which tests/rebuilding.tests checks.
pub fn VentModel.ducts_of(self, ship: Ship, id: RoomId) -> List<Duct> {
  var found = List<Duct>()
  for duct in @ducts() {
    for near in 0..2 {
      if ship.room_at(duct.ends[near])?.id != id { continue }
      leads_to: Outlet = match ship.place_at(duct.ends[1 - near]) {
        :room(other) if other.id != id => :room(other.id)
        :space => :space
        :room(_) | :solid => continue
      }

      found.push(Duct { cell: duct.cell, rate: duct.rate, end: duct.ends[near], leads_to })
    }
  }

  found
}
