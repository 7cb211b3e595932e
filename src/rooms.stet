// The record of a ship's sealed rooms and their air. It knows nothing of chunks or pockets.
part proofs/rooms

import ./geometry { Cell }
import ./room_table { RoomTable }

// A ship never uses an id again once its room is gone.
pub type RoomId = distinct Int

// A number of cells.
pub type Volume = Int where it >= 1

// An amount of air, in whatever unit the game chooses.
pub type Air = Int where it >= 0

// A sealed room. The cell is any one of its own, and may change at each edit.
pub data Room { id: RoomId, volume: Volume, air: Air, cell: Cell }

// A connected set of open cells, which is about to become a room.
pub data Part { volume: Volume, cell: Cell }

// Rooms that became one. They're listed largest first, and the new room has the first one's id.
pub type Merge { pub readonly before: List<Room>, pub readonly after: Room }
  claim @after.air == @before.sum(room => room.air)
  claim @before.size > 0 and @before[0].id == @after.id and are_largest_first(@before)

// A room that was divided. Its parts are listed largest first, and the first keeps its id.
pub type Split { pub readonly before: Room, pub readonly after: List<Room> }
  claim @after.sum(room => room.air) == @before.air
  claim @after.size > 0 and @after[0].id == @before.id and are_largest_first(@after)
  claim every room in @after {
    is_fair(room.air, @before.air, room.volume, @after.sum(part => part.volume))
  }

spec fn are_largest_first(rooms: [Room]) -> Bool {
  every at in 1..rooms.size { rooms[at - 1].volume >= rooms[at].volume }
}

pub spec fn has_id(rooms: [Room], id: RoomId) -> Bool { rooms.any(room => room.id == id) }

// Whether a share of some air is less than one unit from air * volume / whole.
spec fn is_fair(share: Int, air: Int, volume: Int, whole: Int) -> Bool {
  (share - 1) * whole < air * volume < (share + 1) * whole
}

pub type AirError = no_such_room | not_enough_air | too_much_air | negative_amount

AirError is Shown {
  fn text(self) -> Text {
    match self {
      :no_such_room => "the ship has no sealed room with that id"
      :not_enough_air => "the room has less air than that"
      :too_much_air => "the ship's total air wouldn't fit in an Int"
      :negative_amount => "the amount of air is negative"
    }
  }
}

// The total has to fit in an Int, so that no merge can overflow.
pub type Rooms {
  by_id: RoomTable = RoomTable(),
  pub readonly last_id: Int = 0,
  pub readonly total_air: Air = 0,
}
  claim @last_id >= 0 and every id: RoomId { @by_id.held(id) is none or 1 <= Int(id) <= @last_id }
  claim @total_air == air_up_to(@by_id, @last_id)

// What `get` returns.
pub spec fn Rooms.held(self, id: RoomId) -> Room? { @by_id.held(id) }

// Whether these are the same rooms as before, but for the one that has an id.
pub spec fn Rooms.differ_only_at(self, before: Rooms, changed: RoomId) -> Bool {
  every id: RoomId { id == changed or @held(id) == before.held(id) }
}

pub fn Rooms.new() -> Rooms { Rooms {} }

pub inline fn Rooms.get(self, id: RoomId) -> Room? {
  claim result == @held(id)

  @by_id.get(id)
}

pub fn Rooms.oldest_first(self) -> List<Room> {
  claim every at in 1..result.size { Int(result[at - 1].id) < Int(result[at].id) }
  claim every room in result { @held(room.id) == room }
  claim every id: RoomId {
    if @held(id) is some(room) { result.has(room) }
  }

  claim result.sum(room => room.air) == @total_air

  rooms = @by_id.oldest_first()
  proof listed_air(@by_id, rooms, @last_id)
  rooms
}

// Returns the id that the next new room will get.
pub fn Rooms.next_id(self) -> RoomId { RoomId(@last_id + 1) }

// Adds a room that has no air.
pub fn Rooms.seal(edit self, part: Part) -> Room {
  claim @total_air == old @total_air and @last_id == old @last_id + 1
  claim result == Room { id: RoomId(@last_id), volume: part.volume, air: 0, cell: part.cell }
  claim @held(result.id) == result and @differ_only_at(old self, result.id)

  room = Room { id: @next_id(), volume: part.volume, air: 0, cell: part.cell }
  @add(room)
  room
}

fn Rooms.add(edit self, room: Room) {
  proved require Int(room.id) == @last_id + 1
  claim @total_air == old @total_air + room.air and @last_id == old @last_id + 1
  claim @held(room.id) == room and @differ_only_at(old self, room.id)

  @by_id.add(room)
  @last_id += 1
  @total_air += room.air
}

// Removes a room, along with its air, and returns it.
pub fn Rooms.remove(edit self, id: RoomId) -> Room {
  claim @total_air == old @total_air - result.air and @last_id == old @last_id
  claim (old self).held(id) == result
  claim @held(id) is none and @differ_only_at(old self, id)

  room = @existing(id)
  @by_id.remove(id)
  proof changing_a_room(old @by_id, @by_id, id, @last_id)
  @total_air -= room.air
  room
}

// Replaces the room that has the same id.
inline fn Rooms.replace(edit self, before: Room, after: Room) {
  proved require @held(after.id) == before
  claim @total_air == old @total_air - before.air + after.air and @last_id == old @last_id
  claim @held(after.id) == after and @differ_only_at(old self, after.id)

  @by_id.update(after)
  @total_air += after.air - before.air
}

pub inline fn Rooms.enlarge(edit self, id: RoomId, opened: Volume) -> Room {
  claim @total_air == old @total_air and @last_id == old @last_id
  claim (old self).held(id) is some(before)
    and result.air == before.air
    and result.volume == before.volume + opened
  claim @held(id) == result and @differ_only_at(old self, id)

  before = @existing(id)
  after = Room { ..before, volume: before.volume + opened }
  @replace(before, after)
  after
}

// Takes one cell from a room, which still has the cell's neighbor.
pub inline fn Rooms.trim(edit self, id: RoomId, cell: Cell, neighbor: Cell) -> Room {
  claim @total_air == old @total_air and @last_id == old @last_id
  claim (old self).held(id) is some(before)
    and result.air == before.air
    and result.volume == before.volume - 1
  claim @held(id) == result and @differ_only_at(old self, id)

  before = @existing(id)
  kept_cell = if before.cell == cell { neighbor } else { before.cell }
  after = Room { ..before, volume: before.volume - 1, cell: kept_cell }
  @replace(before, after)
  after
}

// Makes one room of one or more, and of the newly opened cells that connect them.
pub fn Rooms.merge(edit self, ids: [RoomId], opened: Volume) -> Merge {
  require not ids.is_empty()
  claim @total_air == old @total_air and @last_id == old @last_id
  claim every room in result.before { (old self).held(room.id) == room }
  claim @held(result.after.id) == result.after
  claim every id: RoomId {
    id == result.after.id
      or @held(id) == if has_id(result.before, id) { none } else { (old self).held(id) }
  }

  var before = ids.map(id => @existing(id))
  before.sort_by(room => (-room.volume, Int(room.id)))
  prove every room in before { @held(room.id) == room }
  after = Room {
    ..before[0],
    volume: opened + before.sum(room => room.volume),
    air: before.sum(room => room.air),
  }

  for at in 1..before.size {
    invariant @last_id == old @last_id
      and @total_air == old @total_air + before[0].air - before[..at].sum(room => room.air)
    invariant every id: RoomId {
      @held(id) == if has_id(before[1..at], id) { none } else { (old self).held(id) }
    }

    _ = @remove(before[at].id)
  }

  @replace(@existing(after.id), after)
  Merge { before, after }
}

// Replaces a room with one or more parts, which share its air by volume.
pub fn Rooms.split(edit self, id: RoomId, take parts: List<Part>) -> Split {
  require not parts.is_empty()
  claim @total_air == old @total_air and @last_id == old @last_id + result.after.size - 1
  claim (old self).held(id) == result.before
  claim every at in 1..result.after.size { Int(result.after[at].id) == old @last_id + at }
  claim every room in result.after { @held(room.id) == room }
  claim every other: RoomId {
    has_id(result.after, other) or @held(other) == (old self).held(other)
  }

  split = divide(@existing(id), parts, @last_id)
  @replace(split.before, split.after[0])
  for at in 1..split.after.size {
    invariant @total_air
      == old @total_air - split.before.air + split.after[..at].sum(room => room.air)
    invariant every done in 0..at { @held(split.after[done].id) == split.after[done] }

    @add(split.after[at])
  }

  split
}

// Makes rooms of a room's parts. All but the largest get the ids that follow last_id.
fn divide(before: Room, take parts: List<Part>, last_id: Int) -> Split {
  require not parts.is_empty()
  claim result.before == before
  claim every at in 1..result.after.size { Int(result.after[at].id) == last_id + at }

  parts.sort_by(part => -part.volume)
  shares = share_out(before.air, parts)
  var after = List<Room>()
  for at, part in parts {
    invariant after.size == at and after.sum(room => room.air) == shares[..at].sum()
    invariant after.sum(room => room.volume) == parts[..at].sum(each => each.volume)
    invariant every done, room in after {
      room.air == shares[done]
        and room.volume == parts[done].volume
        and Int(room.id) == if done == 0 { Int(before.id) } else { last_id + done }
    }

    id = if at == 0 { before.id } else { RoomId(last_id + at) }
    after.push(Room { id, volume: part.volume, air: shares[at], cell: part.cell })
  }

  Split { before, after }
}

// Divides air in proportion to volume. What one part loses by rounding down is carried to the next.
fn share_out(air: Air, parts: [Part]) -> List<Air> {
  require not parts.is_empty()
  claim result.size == parts.size and result.sum() == air
  claim every at, part in parts {
    is_fair(result[at], air, part.volume, parts.sum(each => each.volume))
  }

  whole = parts.sum(part => part.volume)
  var shares = List<Air>(), carry: i128 = 0
  for at, part in parts {
    invariant 0 <= carry < whole and shares.size == at
    invariant shares.sum() * whole + carry == air * parts[..at].sum(each => each.volume)

    due = i128(air) * i128(part.volume) + carry
    shares.push(Int(due / i128(whole)))
    carry = due % i128(whole)
  }

  shares
}

pub inline fn Rooms.existing(self, id: RoomId) -> Room {
  @get(id) else panic("a pocket's room exists")
}

pub simd fn Rooms.add_air(edit self, id: RoomId, amount: Int) fails AirError {
  claim (fails :no_such_room) == ((old self).held(id) is none)
  claim (fails :negative_amount) == ((old self).held(id) is not none and amount < 0)
  claim fails
    == ((old self).held(id) is none or amount < 0 or old @total_air + amount > Int.max_value())
  claim never fails :not_enough_air
  claim never panics
  claim if succeeds { @gained_air(old self, id, amount) } else { identical(self, old self) }

  room = @get(id) else fail :no_such_room
  if amount < 0 { fail :negative_amount }
  if amount > Int.max_value() - @total_air { fail :too_much_air }
  proof total_has_a_rooms_air(@by_id, id, @last_id)
  @replace(room, Room { ..room, air: room.air + amount })
}

pub simd fn Rooms.take_air(edit self, id: RoomId, amount: Int) fails AirError {
  claim (fails :no_such_room) == ((old self).held(id) is none)
  claim (fails :negative_amount) == ((old self).held(id) is not none and amount < 0)
  claim succeeds == ((old self).held(id) is some(before) and 0 <= amount <= before.air)
  claim never fails :too_much_air
  claim never panics
  claim if succeeds { @gained_air(old self, id, -amount) } else { identical(self, old self) }

  room = @get(id) else fail :no_such_room
  if amount < 0 { fail :negative_amount }
  if room.air < amount { fail :not_enough_air }
  proof total_has_a_rooms_air(@by_id, id, @last_id)
  @replace(room, Room { ..room, air: room.air - amount })
}

// Whether one room has this much more air than before, and nothing else has changed.
pub spec fn Rooms.gained_air(self, before: Rooms, id: RoomId, amount: Int) -> Bool {
  before.held(id) is some(was)
    and @held(id) is some(now)
    and now.air == was.air + amount
    and now == Room { ..was, air: now.air }
    and @total_air == before.total_air + amount
    and @last_id == before.last_id
    and @differ_only_at(before, id)
}
