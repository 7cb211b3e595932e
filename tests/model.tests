// A slow, plain ship that's written from the spec's words, for other tests to compare with. It
// keeps a Bool for each cell, and floods the whole box whenever it's asked about rooms.
import airtight { Cell, Ship }

pub data Model { size: Cell, solid: List<Bool> }

// A cell is solid, or reaches space, or is in the sealed room with this number.
pub type Label = solid | space | sealed(Int)

// This has a label for each cell, and a volume for each sealed room.
pub data Survey { labels: List<Label>, volumes: List<Int> }

pub fn Model.new(size: Cell, is_solid: fn(Cell) -> Bool) -> Model {
  var model = Model { size, solid: [] }
  for index in 0..size.x * size.y * size.z { model.solid.push(is_solid(model.cell(index))) }
  model
}

pub fn Model.cell(self, index: Int) -> Cell {
  Cell { x: index % @size.x, y: index / @size.x % @size.y, z: index / @size.x / @size.y }
}

// Returns none for a cell that's in space, outside the box.
pub fn Model.index(self, cell: Cell) -> Int? {
  if not (0 <= cell.x < @size.x and 0 <= cell.y < @size.y and 0 <= cell.z < @size.z) { return none }
  cell.x + @size.x * (cell.y + @size.y * cell.z)
}

pub fn Model.is_solid(self, cell: Cell) -> Bool { @index(cell) is some(index) and @solid[index] }

// Sets every cell from low to high, inclusive.
pub fn Model.set(edit self, low: Cell, high: Cell, is_solid: Bool) {
  for z in low.z..=high.z {
    for y in low.y..=high.y {
      for x in low.x..=high.x {
        @solid[@index(Cell(x, y, z)) else panic("the cell is in the box")] = is_solid
      }
    }
  }
}

pub fn neighbors(cell: Cell) -> [Cell; 6] {
  [
    Cell { ..cell, x: cell.x - 1 },
    Cell { ..cell, x: cell.x + 1 },
    Cell { ..cell, y: cell.y - 1 },
    Cell { ..cell, y: cell.y + 1 },
    Cell { ..cell, z: cell.z - 1 },
    Cell { ..cell, z: cell.z + 1 },
  ]
}

pub fn Model.survey(self) -> Survey {
  var labels = List.filled(@solid.size, Label.solid), volumes = List<Int>(), seen = copy @solid
  for start in 0..@solid.size {
    if seen[start] { continue }
    seen[start] = true
    var members: List<Int> = [start], done = 0, reaches_space = false
    while done < members.size {
      for next in neighbors(@cell(members[done])) {
        index = @index(next) else {
          reaches_space = true
          continue
        }

        if not seen[index] { members.push(index) }
        seen[index] = true
      }

      done += 1
    }

    for index in members {
      labels[index] = if reaches_space { :space } else { :sealed(volumes.size) }
    }

    if not reaches_space { volumes.push(members.size) }
  }

  Survey { labels, volumes }
}

// Returns the cells of the sealed room that has an open cell, unless there's none or it has more
// than this many.
pub fn Model.small_room_at(self, start: Cell, most: Int) -> List<Cell>? {
  var members: List<Cell> = [start], done = 0
  while members.get(done) is some(cell) {
    if @index(cell) is none or members.size > most { return none }
    for next in neighbors(cell) {
      if not @is_solid(next) { members.push_unique(next) }
    }

    done += 1
  }

  members
}

// Expects a ship to have just the model's rooms, with the same cells in each.
pub fn Model.expect_same_rooms(self, ship: Ship, survey: Survey) {
  rooms = ship.all_rooms()
  expect rooms.size == survey.volumes.size
  var number_of = Map<airtight.RoomId, Int>()
  for room in rooms {
    :sealed(number) = survey.labels[
      @index(room.cell) else panic("a room's cell is outside the box")
    ] else panic("a room's cell isn't sealed")

    expect room.volume == survey.volumes[number] and ship.room_at(room.cell) == room
    number_of[room.id] = number
  }

  for index, label in survey.labels {
    cell = @cell(index)
    expect ship.is_open(cell) == not @solid[index]
    expect label == match ship.place_at(cell) {
      :solid => Label.solid
      :space => Label.space
      :room(room) => Label.sealed(number_of[room.id])
    }
  }
}

// Expects a ship to show a way out from a cell exactly when the model says that it reaches space.
pub fn Model.expect_true_leak(self, ship: Ship, survey: Survey, index: Int) {
  found = ship.leak_path(@cell(index))
  expect (found is not none) == (survey.labels[index] is :space)
  path = found else return
  expect path[0] == @cell(index) and Set.of(path).size == path.size
  for at, cell in path {
    expect not @is_solid(cell) and ship.bounds().has(cell) == (at < path.size - 1)
    expect at == 0 or neighbors(path[at - 1]).has(cell)
  }
}
