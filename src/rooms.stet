// The record of a ship's sealed rooms and their air. It knows nothing of chunks or pockets.
import ./geometry { Cell }
import ./room_table { RoomTable }

// A ship never uses an id again once its room is gone.
pub type RoomId = distinct Int

// A number of cells.
pub type Volume = Int where it >= 1

// An amount of air, in whatever unit the game chooses.
pub type Air = Int where it >= 0

// A sealed room. The cell is any one of its own, and may change at each edit.
pub data Room { id: RoomId, volume: Volume, air: Air, cell: Cell }

// A connected set of open cells, which is about to become a room.
pub data Part { volume: Volume, cell: Cell }

// Rooms that became one. They're listed largest first, and the new room has the first one's id.
pub type Merge { pub readonly before: List<Room>, pub readonly after: Room }
  claim @after.air == @before.sum(room => room.air)

// A room that was divided. Its parts are listed largest first, and the first keeps its id.
pub type Split { pub readonly before: Room, pub readonly after: List<Room> }
  claim @after.sum(room => room.air) == @before.air
  claim every room in @after {
    is_fair(room.air, @before.air, room.volume, @after.sum(part => part.volume))
  }

// Whether a share of some air is less than one unit from air * volume / whole.
spec fn is_fair(share: Int, air: Int, volume: Int, whole: Int) -> Bool {
  (share - 1) * whole < air * volume < (share + 1) * whole
}

pub type AirError = no_such_room | not_enough_air | too_much_air

AirError is Shown {
  fn text(self) -> Text {
    match self {
      :no_such_room => "the ship has no sealed room with that id"
      :not_enough_air => "the room has less air than that"
      :too_much_air => "the ship's total air wouldn't fit in an Int"
    }
  }
}

// The total has to fit in an Int, so that no merge can overflow.
pub type Rooms { by_id: RoomTable = RoomTable(), last_id: Int = 0, pub readonly total_air: Air = 0 }

// Each edit claims to keep this true. As a `tested claim` on the type, it would block the proofs
// about Ship.fill.
spec fn Rooms.is_sound(self) -> Bool {
  @total_air == @by_id.oldest_first().sum(room => room.air)
    and @by_id.oldest_first().all(room => Int(room.id) <= @last_id)
}

pub fn Rooms.new() -> Rooms {
  claim result.is_sound()

  Rooms {}
}

pub inline fn Rooms.get(self, id: RoomId) -> Room? { @by_id.get(id) }

pub fn Rooms.oldest_first(self) -> List<Room> { @by_id.oldest_first() }

// Returns the id that the next new room will get.
pub fn Rooms.next_id(self) -> RoomId { RoomId(@last_id + 1) }

// Adds a room that has no air.
pub fn Rooms.seal(edit self, part: Part) -> Room {
  claim @total_air == old @total_air
  tested claim if (old self).is_sound() { @is_sound() }

  room = Room { id: @next_id(), volume: part.volume, air: 0, cell: part.cell }
  @last_id += 1
  @by_id.add(room)
  room
}

// Removes a room, along with its air, and returns it.
pub fn Rooms.remove(edit self, id: RoomId) -> Room {
  claim (old self).get(id) == result
  tested claim if (old self).is_sound() { @get(id) is none }
  claim @total_air == old @total_air - result.air
  tested claim if (old self).is_sound() { @is_sound() }

  room = @existing(id)
  @by_id.remove(id)
  @total_air -= room.air
  room
}

pub inline fn Rooms.enlarge(edit self, id: RoomId, opened: Volume) -> Room {
  claim @total_air == old @total_air
  tested claim if (old self).is_sound() { @is_sound() }

  var room = @existing(id)
  room.volume += opened
  @by_id.update(room)
  room
}

// Takes one cell from a room, which still has the cell's neighbor.
pub inline fn Rooms.trim(edit self, id: RoomId, cell: Cell, neighbor: Cell) -> Room {
  claim @total_air == old @total_air
  tested claim if (old self).is_sound() { @is_sound() }

  var room = @existing(id)
  room.volume -= 1
  if room.cell == cell { room.cell = neighbor }
  @by_id.update(room)
  room
}

// Makes one room of one or more, and of the newly opened cells that connect them.
pub fn Rooms.merge(edit self, ids: [RoomId], opened: Volume) -> Merge {
  require not ids.is_empty()
  claim @total_air == old @total_air
  tested claim if (old self).is_sound() { @is_sound() }
  claim @get(result.after.id) == result.after

  var before = ids.map(id => @existing(id))
  before.sort_by(room => (-room.volume, Int(room.id)))
  after = Room {
    ..before[0],
    volume: opened + before.sum(room => room.volume),
    air: before.sum(room => room.air),
  }

  for room in before[1..] { @by_id.remove(room.id) }
  @by_id.update(after)
  Merge { before, after }
}

// Replaces a room with one or more parts, which share its air by volume.
pub fn Rooms.split(edit self, id: RoomId, take parts: List<Part>) -> Split {
  require not parts.is_empty()
  claim @total_air == old @total_air
  tested claim if (old self).is_sound() { @is_sound() }

  before = @existing(id)
  parts.sort_by(part => -part.volume)
  shares = share_out(before.air, parts)
  var after = List<Room>()
  for at, part in parts {
    invariant after.size == at and after.sum(room => room.air) == shares[..at].sum()
    invariant after.sum(room => room.volume) == parts[..at].sum(each => each.volume)
    invariant every done, room in after {
      room.air == shares[done] and room.volume == parts[done].volume
    }

    room = Room {
      id: if at == 0 { id } else { RoomId(@last_id + at) },
      volume: part.volume,
      air: shares[at],
      cell: part.cell,
    }

    if at == 0 { @by_id.update(room) } else { @by_id.add(room) }
    after.push(room)
  }

  @last_id += parts.size - 1
  Split { before, after }
}

// Divides air in proportion to volume. What one part loses by rounding down is carried to the next.
fn share_out(air: Air, parts: [Part]) -> List<Air> {
  require not parts.is_empty()
  claim result.size == parts.size and result.sum() == air
  claim every at, part in parts {
    is_fair(result[at], air, part.volume, parts.sum(each => each.volume))
  }

  whole = parts.sum(part => part.volume)
  var shares = List<Air>(), carry: i128 = 0
  for at, part in parts {
    invariant 0 <= carry < whole and shares.size == at
    invariant shares.sum() * whole + carry == air * parts[..at].sum(each => each.volume)

    due = i128(air) * i128(part.volume) + carry
    shares.push(Int(due / i128(whole)))
    carry = due % i128(whole)
  }

  shares
}

pub inline fn Rooms.existing(self, id: RoomId) -> Room {
  @get(id) else panic("a pocket's room exists")
}

pub simd fn Rooms.add_air(edit self, id: RoomId, amount: Air) fails AirError {
  tested claim if (old self).is_sound() {
    fails == ((old self).get(id) is none or old @total_air + amount > Int.max_value())
  }

  claim if succeeds { @total_air == old @total_air + amount } else { identical(self, old self) }
  tested claim if (old self).is_sound() { @is_sound() }
  tested claim if (old self).is_sound() {
    every other: RoomId { other == id or @get(other) == (old self).get(other) }
  }

  room = @get(id) else fail :no_such_room
  @total_air = @total_air.checked_add(amount) else fail :too_much_air
  @by_id.update(Room { ..room, air: room.air + amount })
}

pub simd fn Rooms.take_air(edit self, id: RoomId, amount: Air) fails AirError {
  tested claim if (old self).is_sound() {
    succeeds == ((old self).get(id) is some(before) and before.air >= amount)
  }

  claim if succeeds { @total_air == old @total_air - amount } else { identical(self, old self) }
  tested claim if (old self).is_sound() { @is_sound() }
  tested claim if (old self).is_sound() {
    every other: RoomId { other == id or @get(other) == (old self).get(other) }
  }

  room = @get(id) else fail :no_such_room
  if room.air < amount { fail :not_enough_air }
  @by_id.update(Room { ..room, air: room.air - amount })
  @total_air -= amount
}
