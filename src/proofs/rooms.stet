// Why a ship's total air is the sum of its rooms' air.
part of rooms

spec fn air_of(by_id: RoomTable, id: RoomId) -> Int { by_id.held(id)?.air else 0 }

// The air in the rooms whose ids run from 1 to last.
spec fn air_up_to(by_id: RoomTable, last: Int) -> Int {
  require last <= Int.max_value()

  if last <= 0 { 0 } else { air_up_to(by_id, last - 1) + air_of(by_id, RoomId(last)) }
}

proof fn changing_a_room(before: RoomTable, after: RoomTable, changed: RoomId, last: Int) {
  require last <= Int.max_value()
  require every id: RoomId { id == changed or after.held(id) == before.held(id) }

  spec gain = air_of(after, changed) - air_of(before, changed)
  claim air_up_to(after, last)
    == air_up_to(before, last) + if 1 <= Int(changed) <= last { gain } else { 0 }

  if last > 0 { changing_a_room(before, after, changed, last - 1) }
}

proof fn total_has_a_rooms_air(by_id: RoomTable, id: RoomId, last: Int) {
  require last <= Int.max_value()
  claim air_up_to(by_id, last) >= if 1 <= Int(id) <= last { air_of(by_id, id) } else { 0 }

  if last > 0 { total_has_a_rooms_air(by_id, id, last - 1) }
}

proof fn listed_air(by_id: RoomTable, rooms: [Room], last: Int) {
  require 0 <= last <= Int.max_value()
  require every j in 0..rooms.size {
    every i in 0..j { Int(rooms[i].id) < Int(rooms[j].id) }
  }

  require every room in rooms { 1 <= Int(room.id) <= last and by_id.held(room.id) == room }
  require every id: RoomId {
    if Int(id) <= last and by_id.held(id) is some(room) { rooms.has(room) }
  }

  decreases last
  claim rooms.sum(room => room.air) == air_up_to(by_id, last)

  if last == 0 {} else if rooms.last() is some(newest) and Int(newest.id) == last {
    listed_air(by_id, rooms[..rooms.size - 1], last - 1)
  } else {
    listed_air(by_id, rooms, last - 1)
  }
}
