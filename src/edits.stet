// Carries out a ship's edits. The graph says what became of the pockets, and this turns that into
// changes of rooms, and into the events that tell of them.
part of airtight

fn Ship.can_edit(self, region: Region) -> Bool {
  claim result == every cell: Cell { not region.has(cell) or @bounds().has(cell) }

  @bounds().has(region.low) and @bounds().has(region.high)
}

inline fn Ship.open_region(edit self, region: Region) -> List<Event> {
  proved require @bounds().has(region.low) and @bounds().has(region.high)
  claim @is_edit_of(old self, region, result, is_open: true)

  @vents.end_in(region)
  @duct_ends.forget(@graph.grid, region)
  opening = @graph.survey(region)
  if opening.volume == 0 { return [] }

  (events, owner) = join_rooms(edit @rooms, opening, region.low)
  @graph.open(region, opening, owner)
  events
}

// Makes one body of air of all that an opening connects, and returns its owner too.
inline fn join_rooms(edit all: Rooms, opening: Opening, cell: Cell) -> (List<Event>, Owner) {
  claim all.total_air + result.0.sum(event => event.air_lost()) == old all.total_air
  claim tell_all(result.0, old all, all)

  if opening.reaches_space { return (breach_rooms(edit all, opening.rooms), :space) }
  (event, id) = match opening.rooms {
    [] => {
      room = all.seal(Part { volume: opening.volume, cell })
      (Event.sealed(room), room.id)
    }
    [only] => (Event.resized(all.enlarge(only, opening.volume)), only)
    else => {
      merge = all.merge(opening.rooms, opening.volume)
      (Event.merged(merge), merge.after.id)
    }
  }

  ([event], :room(id))
}

fn breach_rooms(edit all: Rooms, ids: [RoomId]) -> List<Event> {
  claim all.total_air + result.sum(event => event.air_lost()) == old all.total_air
  claim tell_all(result, old all, all)

  var events = List<Event>()
  for id in ids {
    invariant tell_all(events, old all, all)
    invariant every gone: RoomId {
      if any_names(events, gone) { all.held(gone) is none }
    }

    event = Event.breached(all.remove(id))
    events.push(event)
  }

  events
}

inline fn Ship.close_region(edit self, region: Region) -> List<Event> {
  proved require @bounds().has(region.low) and @bounds().has(region.high)
  claim @is_edit_of(old self, region, result, is_open: false)

  @vents.end_in(region)
  @duct_ends.forget(@graph.grid, region)
  if region.low == region.high { return @fill_cell(region.low) }
  @settle_cuts(@graph.close(region))
}

fn Ship.fill_cell(edit self, cell: Cell) -> List<Event> {
  proved require @bounds().has(cell)
  claim @graph.is_rebuilt(old @graph, Region(cell, cell), is_open: false)
  claim @total_air() + result.sum(event => event.air_lost()) == old @total_air()
  claim tell_all(result, old @rooms, @rooms)

  @graph.prefetch_cell(cell)
  if not @is_open(cell) { return [] }
  trim = @graph.trim(cell) else return @settle_cut(@graph.close_cell(cell))
  :room(id) = trim.owner else return []
  event = Event.resized(@rooms.trim(id, cell, trim.neighbor))
  [event]
}

// The graph isn't proved, so this checks that no cut's owner is an id that an earlier cut could
// take.
fn Ship.settle_cuts(edit self, take cuts: List<Cut>) -> List<Event> {
  require cuts.all(cut => cut.owner is not :room(id) or Int(id) <= @rooms.last_id)
  proved require every j in 0..cuts.size {
    every i in 0..j { cuts[i].owner != cuts[j].owner }
  }

  claim @total_air() + result.sum(event => event.air_lost()) == old @total_air()
  claim tell_all(result, old @rooms, @rooms)

  var events = List<Event>()
  for at, cut in take cuts {
    invariant tell_all(events, old @rooms, @rooms)
    invariant every id: RoomId {
      if any_names(events, id) {
        Int(id) <= @rooms.last_id
          and every later in at..(old cuts).size { (old cuts)[later].owner != :room(id) }
      }
    }

    more = @settle_cut(cut)
    events.append(more)
  }

  events
}

// Makes rooms of the pieces that a cut left of a room, or walled off from space.
fn Ship.settle_cut(edit self, take cut: Cut) -> List<Event> {
  claim @total_air() + result.sum(event => event.air_lost()) == old @total_air()
  claim tell_all(result, old @rooms, @rooms)
  claim every id: RoomId {
    if any_names(result, id) {
      (cut.owner == :room(id) or Int(id) > old @rooms.last_id) and Int(id) <= @rooms.last_id
    }
  }

  pieces = @graph.find_pieces(edit cut)
  events: List<Event> = match cut.owner {
    :room(id) => {
      event = @divide_room(id, cut.volume, pieces)
      [event]
    }
    :space => @seal_rooms(pieces.enclosed)
  }

  for seed in cut.seeds { @graph.try_unlisting(seed) }
  events
}

// Replaces a room with the pieces that are left of it, once some of its cells were closed.
fn Ship.divide_room(edit self, id: RoomId, closed: Int, take pieces: Pieces) -> Event {
  claim @total_air() + result.air_lost() == old @total_air()
  claim result.tells_all(old @rooms, @rooms)
  claim every other: RoomId {
    if result.names(other) {
      (other == id or Int(other) > old @rooms.last_id) and Int(other) <= @rooms.last_id
    }
  }

  var parts = take pieces.enclosed
  if pieces.rest is some(cell) {
    volume = @rooms.existing(id).volume - closed - parts.sum(part => part.volume)
    parts.push(Part { volume, cell })
  }

  if parts.is_empty() { return :filled(@rooms.remove(id)) }
  split = @rooms.split(id, parts)
  if split.after is [room] { return :resized(room) }
  for room in split.after[1..] { @graph.assign(room.cell, :room(room.id)) }
  :split(split)
}

fn Ship.seal_rooms(edit self, parts: [Part]) -> List<Event> {
  claim @total_air() + result.sum(event => event.air_lost()) == old @total_air()
  claim tell_all(result, old @rooms, @rooms)
  claim every id: RoomId {
    if any_names(result, id) { old @rooms.last_id < Int(id) <= @rooms.last_id }
  }

  var events = List<Event>()
  for part in parts {
    invariant tell_all(events, old @rooms, @rooms)

    room = @rooms.seal(part)
    @graph.assign(room.cell, :room(room.id))
    events.push(:sealed(room))
  }

  events
}
