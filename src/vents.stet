// The record of a ship's vents, and of the rows that they stand in. It knows nothing of rooms or
// air.
import sorted { SortedMap }
import ./geometry { Axis, Cell, Region }

// The most air that passes in one step. If the ship has a normal pressure, that's between ends that
// differ by it.
pub type Rate = Int where it >= 1

// A solid cell that lets air through along one axis.
pub data Vent { cell: Cell, axis: Axis, rate: Rate }

// An unbroken straight row of vents that all have its axis, with the lowest of their rates.
pub data Row { cells: Region, axis: Axis, rate: Rate }

fn Row.of(vent: Vent) -> Row {
  Row { cells: Region(vent.cell, vent.cell), axis: vent.axis, rate: vent.rate }
}

// A row's ends are the two cells just beyond it.
pub fn Row.lower_end(self) -> Cell { @cells.low.minus(@axis.step) }

pub fn Row.higher_end(self) -> Cell { @cells.high.plus(@axis.step) }

// Returns one row made of two that meet end to end, in either order.
fn Row.joined(self, other: Row) -> Row {
  (lower, higher) = if key_of(@cells.low) < key_of(other.cells.low) {
    (self, other)
  } else {
    (other, self)
  }

  Row { ..self, cells: Region(lower.cells.low, higher.cells.high), rate: min(@rate, other.rate) }
}

// Puts cells in order by z, then y, then x.
type CellKey = (Int, Int, Int)

fn key_of(cell: Cell) -> CellKey { (cell.z, cell.y, cell.x) }

// The rows are kept up to date, so that a step takes no longer through a thick wall than a thin
// one.
pub type Vents {
  by_cell: SortedMap<CellKey, Vent> = SortedMap.new(),
  pub readonly rows: SortedMap<CellKey, Row> = SortedMap.new(),  // By their lowest cells.
  lowest_by_highest: Map<Cell, Cell> = Map(),                    // Each row's first and last cells.
}
  claim @by_cell.is_valid()
  claim every entry in @by_cell.entries() { entry.key == key_of(entry.value.cell) }

pub spec fn Vents.at(self, cell: Cell) -> Vent? { @by_cell.value_of(key_of(cell)) }

// Whether a region has no vents, and every other cell is as it was before.
pub spec fn Vents.are_ended_in(self, before: Vents, region: Region) -> Bool {
  every cell: Cell {
    @at(cell) == if region.has(cell) { none } else { before.at(cell) }
  }
}

pub fn Vents.new() -> Vents { Vents {} }

pub fn Vents.all(self) -> List<Vent> {
  claim every vent: Vent { result.has(vent) == (@at(vent.cell) == vent) }

  @by_cell.values()
}

// Adds a vent, in place of any that has its cell.
pub fn Vents.set(edit self, vent: Vent) {
  claim every cell: Cell {
    @at(cell) == if cell == vent.cell { vent } else { (old self).at(cell) }
  }

  @end_in(Region(vent.cell, vent.cell))
  _ = @by_cell.put(key_of(vent.cell), vent)

  // Joining whole rows, and not tracing their vents, keeps a long row quick to build.
  var row = Row.of(vent)
  (below, above) = (vent.cell.minus(vent.axis.step), vent.cell.plus(vent.axis.step))
  if @lowest_by_highest.get(below) is some(lowest) and @take_row(lowest, vent.axis) is some(lower) {
    row = row.joined(lower)
  }

  if @take_row(above, vent.axis) is some(higher) { row = row.joined(higher) }
  @put_row(row)
}

// Removes the row that has this lowest cell and this axis, if there is one.
fn Vents.take_row(edit self, lowest: Cell, axis: Axis) -> Row? {
  if @rows.get(key_of(lowest))?.axis != axis { return none }
  row = try @rows.remove(key_of(lowest))
  @lowest_by_highest.swap_remove(row.cells.high)
  row
}

fn Vents.put_row(edit self, row: Row) {
  _ = @rows.put(key_of(row.cells.low), row)
  @lowest_by_highest[row.cells.high] = row.cells.low
}

// Every edit calls this, so a ship without vents pays for just one test.
pub inline fn Vents.end_in(edit self, region: Region) {
  claim @are_ended_in(old self, region)

  if not @by_cell.is_empty() { @remove_all(@in_region(region)) }
}

fn Vents.in_region(self, region: Region) -> List<Vent> {
  claim every vent in result { region.has(vent.cell) }
  claim every cell: Cell {
    if region.has(cell) and @at(cell) is some(vent) { result.has(vent) }
  }

  var found = List<Vent>()
  for z in region.low.z..region.high.z + 1 { found.append(@in_layer(region, z)) }

  found
}

fn Vents.in_layer(self, region: Region, z: Int) -> List<Vent> {
  claim every vent in result { region.has(vent.cell) }
  claim every cell: Cell {
    if region.has(cell) and cell.z == z and @at(cell) is some(vent) { result.has(vent) }
  }

  (first, last) = (key_of(Cell { ..region.low, z }), key_of(Cell { ..region.high, z }))
  var found = List<Vent>()
  for entry in @by_cell.iter().at_least(first).at_most(last) {
    invariant every cell: Cell {
      if region.has(cell) and cell.z == z and @at(cell) is some(vent) {
        found.has(vent) or _rest.remaining().any(later => later.value == vent)
      }
    }

    if region.has(entry.value.cell) { found.push(entry.value) }
  }

  found
}

// A row that's cut is recorded under its first and last cells. Each of those is either ended, or in
// a part that's left, whose record then takes its place.
fn Vents.remove_all(edit self, ended: [Vent]) {
  claim every cell: Cell {
    @at(cell) == if ended.any(vent => vent.cell == cell) { none } else { (old self).at(cell) }
  }

  for at, vent in ended {
    invariant every cell: Cell {
      @at(cell)
        == if ended[..at].any(each => each.cell == cell) { none } else { (old self).at(cell) }
    }

    _ = @by_cell.remove(key_of(vent.cell))
    _ = @rows.remove(key_of(vent.cell))
    @lowest_by_highest.swap_remove(vent.cell)
  }

  for vent in ended {
    for step in [Cell(0, 0, 0).minus(vent.axis.step), vent.axis.step] {
      if @row_beyond(vent, step) is some(rest) { @put_row(rest) }
    }
  }
}

// Returns the row that leads on from where a vent was, in one direction along its axis.
fn Vents.row_beyond(self, gap: Vent, step: Cell) -> Row? {
  var row: Row? = none, cell = gap.cell.plus(step)
  while @by_cell.get(key_of(cell)) is some(vent) and vent.axis == gap.axis {
    row = row?.joined(Row.of(vent)) else Row.of(vent)
    cell = cell.plus(step)
  }

  row
}
