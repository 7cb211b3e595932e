// The record of a ship's vents. It knows nothing of rooms or air.
import sorted { SortedMap }
import ./geometry { Axis, Cell, Region }

// The most air that passes in one step.
pub type Rate = Int where it >= 1

// A solid cell that lets air through along one axis.
pub data Vent { cell: Cell, axis: Axis, rate: Rate }

// Puts cells in order by z, then y, then x.
type CellKey = (Int, Int, Int)

fn key_of(cell: Cell) -> CellKey { (cell.z, cell.y, cell.x) }

pub type Vents { by_cell: SortedMap<CellKey, Vent> = SortedMap.new() }

pub fn Vents.new() -> Vents { Vents {} }

pub fn Vents.all(self) -> List<Vent> { @by_cell.values() }

// Adds a vent, in place of any that has its cell.
pub fn Vents.set(edit self, vent: Vent) { _ = @by_cell.put(key_of(vent.cell), vent) }

// Every edit calls this, so a ship without vents pays for just one test.
pub inline fn Vents.end_in(edit self, region: Region) {
  if not @by_cell.is_empty() { @remove_all(@in_region(region)) }
}

fn Vents.in_region(self, region: Region) -> List<Vent> {
  var found = List<Vent>()
  for z in region.low.z..=region.high.z {
    (first, last) = (key_of(Cell { ..region.low, z }), key_of(Cell { ..region.high, z }))
    for entry in @by_cell.iter().at_least(first).at_most(last) {
      if region.has(entry.value.cell) { found.push(entry.value) }
    }
  }

  found
}

fn Vents.remove_all(edit self, ended: [Vent]) {
  for vent in ended { _ = @by_cell.remove(key_of(vent.cell)) }
}
