// The record of a ship's sealed rooms. It knows nothing of chunks or pockets.
import ./geometry { Cell }

// A ship never uses an id again once its room is gone.
pub type RoomId = distinct Int

// A number of cells.
pub type Volume = Int where it >= 1

// A sealed room. The cell is any one of its own, and may change at each edit.
pub data Room { id: RoomId, volume: Volume, cell: Cell }

// A connected set of open cells, which is about to become a room.
pub data Part { volume: Volume, cell: Cell }

pub type Rooms { by_id: Map<RoomId, Room> = Map(), last_id: Int = 0 }

pub fn Rooms.new() -> Rooms { Rooms {} }

pub fn Rooms.get(self, id: RoomId) -> Room? { @by_id.get(id) }

pub fn Rooms.oldest_first(self) -> List<Room> { @by_id.values().sorted_by(room => Int(room.id)) }

// Returns the id that the next new room will get.
pub fn Rooms.next_id(self) -> RoomId { RoomId(@last_id + 1) }

pub fn Rooms.seal(edit self, part: Part) -> Room {
  @last_id += 1
  room = Room { id: RoomId(@last_id), volume: part.volume, cell: part.cell }
  @by_id[room.id] = room
  room
}
