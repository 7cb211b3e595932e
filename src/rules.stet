// The words that a ship's claims use.
part of airtight

// Whether a box has at least one cell, and at most 2^20 chunks.
spec fn is_allowed_size(size: Cell) -> Bool {
  min(size.x, min(size.y, size.z)) >= 1
    and ((size.x + 15) / 16) * ((size.y + 15) / 16) * ((size.z + 15) / 16) <= 1 << 20
}

// Whether a ship's box runs from (0, 0, 0) to just short of size.
spec fn Ship.has_size(self, size: Cell) -> Bool {
  every cell: Cell {
    @bounds().has(cell) == (0 <= cell.x < size.x and 0 <= cell.y < size.y and 0 <= cell.z < size.z)
  }
}

// Whether a ship is what an edit that returned these events should have made of it. The region's
// cells are all open, or all solid, its vents are ended, and the events account for the rooms and
// for all the air that was lost.
spec fn Ship.is_edit_of(
  self,
  before: Ship,
  region: Region,
  events: [Event],
  is_open: Bool,
) -> Bool {
  @graph.is_rebuilt(before.graph, region, is_open)
    and @vents.are_ended_in(before.vents, region)
    and tell_all(events, before.rooms, @rooms)
    and @total_air() + events.sum(event => event.air_lost()) == before.total_air()
}

// Whether an edit's events say just what became of the rooms. A room that no event names is as it
// was, and none is named by two.
spec fn tell_all(events: [Event], before: Rooms, after: Rooms) -> Bool {
  opaque

  claim if result { before.last_id <= after.last_id }
  claim if events.is_empty() and identical(before, after) { result }

  reuses_no_id(before, after) and every id: RoomId {
    events.count(event => event.names(id)) <= 1
      and (any_names(events, id) or after.held(id) == before.held(id))
      and every event in events {
        if event.names(id) { event.is_true_of(id, before.held(id), after.held(id)) }
      }
  }
}

// The same, for an edit that has one event.
spec fn Event.tells_all(self, before: Rooms, after: Rooms) -> Bool {
  reuses_no_id(before, after) and every id: RoomId {
    if @names(id) {
      @is_true_of(id, before.held(id), after.held(id))
    } else {
      after.held(id) == before.held(id)
    }
  }
}

// Every id that a ship has used is at most its last_id.
spec fn reuses_no_id(before: Rooms, after: Rooms) -> Bool {
  before.last_id <= after.last_id and every id: RoomId {
    if before.held(id) is none and after.held(id) is not none { Int(id) > before.last_id }
  }
}

spec fn any_names(events: [Event], id: RoomId) -> Bool { events.any(event => event.names(id)) }

spec fn Event.names(self, id: RoomId) -> Bool {
  match self {
    :sealed(room) | :resized(room) | :filled(room) | :breached(room) => room.id == id
    :merged(merge) => has_id(merge.before, id)
    :split(split) => has_id(split.after, id)
  }
}

// Whether an event agrees with what a ship held under an id that it names, before the edit and
// after.
spec fn Event.is_true_of(self, id: RoomId, before: Room?, after: Room?) -> Bool {
  match self {
    :sealed(room) => before is none and after == room and room.air == 0
    :resized(room) => before?.air == room.air and after == room
    :filled(room) | :breached(room) => before == room and after is none
    :merged(merge) => agree_with(merge.before, id, before)
      and after == if id == merge.after.id { merge.after } else { none }
    :split(split) => agree_with(split.after, id, after)
      and before == if id == split.before.id { split.before } else { none }
  }
}

spec fn agree_with(listed: [Room], id: RoomId, held: Room?) -> Bool {
  every room in listed { room.id != id or held == room }
}
