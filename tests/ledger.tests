// The rooms that a game would know of from events and flows alone, for other tests to compare with
// a ship. It pumps air into each room that has none, so that every event has some to account for.
import airtight { Event, Flow, Room, RoomId, Ship }

pub type Ledger {
  rooms: Map<RoomId, Room> = Map(),
  used_ids: Set<RoomId> = Set(),
  total_air: Int = 0,
  pub readonly kinds_seen: Set<Text> = Set(),
}

pub fn Ledger.new(edit ship: Ship) -> Ledger {
  var ledger = Ledger {}
  for room in ship.all_rooms() { ledger.add(edit ship, room) }
  ledger
}

// The rooms that an event took away, and those that it left.
type Change { kind: Text, before: List<Room> = [], after: List<Room> = [] }

fn Ledger.change_of(self, event: Event) -> Change {
  match event {
    :sealed(room) => Change { kind: "sealed", after: [room] }
    :resized(room) => Change { kind: "resized", before: [@rooms[room.id]], after: [room] }
    :merged(merge) => Change { kind: "merged", before: merge.before, after: [merge.after] }
    :split(split) => Change { kind: "split", before: [split.before], after: split.after }
    :filled(room) => Change { kind: "filled", before: [room] }
    :breached(room) => Change { kind: "breached", before: [room] }
  }
}

// Follows the events of one edit, and checks them against the ship's rooms and total air.
pub fn Ledger.follow(edit self, edit ship: Ship, events: [Event]) {
  var named = Set<RoomId>()
  for event in events {
    change = @change_of(event)
    ids = Set.of((change.before + change.after).map(room => room.id))
    expect not named.has_any(ids)
    named.add_all(ids)
    @expect_lawful(change, event.air_lost())

    @kinds_seen.add(change.kind)
    for room in change.before {
      expect @rooms.swap_remove(room.id) == room
      @total_air -= room.air
    }

    for room in change.after { @add(edit ship, room) }
    for id in ids { expect ship.room(id) == @rooms.get(id) }
  }

  expect ship.total_air() == @total_air
}

// Follows the flows of one step, and checks that none runs toward higher pressure or past level.
pub fn Ledger.follow_flows(edit self, ship: Ship, flows: [Flow]) {
  for flow in flows {
    expect 1 <= flow.amount <= @rooms[flow.giver].air
    @rooms[flow.giver].air -= flow.amount
    @total_air -= flow.air_lost()
    :room(id) = flow.receiver else continue
    @rooms[id].air += flow.amount
    (giver, receiver) = (@rooms[flow.giver], @rooms[id])
    expect giver.air * receiver.volume >= receiver.air * giver.volume
  }

  expect ship.total_air() == @total_air
}

fn Ledger.expect_lawful(self, change: Change, air_lost: Int) {
  Change { before, after, .. } = change
  expect before.sum(room => room.air) == after.sum(room => room.air) + air_lost
  expect before.sum(room => room.volume) != after.sum(room => room.volume)
  expect before.map(room => (-room.volume, Int(room.id))).is_sorted()
  expect after.map(room => -room.volume).is_sorted()
  for at, room in after {
    keeps_id = at == 0 and not before.is_empty()
    expect if keeps_id { room.id == before[0].id } else { not @used_ids.has(room.id) }
  }
}

fn Ledger.add(edit self, edit ship: Ship, room: Room) {
  air = if room.air > 0 { room.air } else { 1 + Int(room.id) * 7919 % 1009 }
  ship.add_air(room.id, air - room.air)
  @rooms[room.id] = Room { ..room, air }
  @used_ids.add(room.id)
  @total_air += air
}

pub fn Ledger.expect_all_rooms(self, ship: Ship) {
  expect ship.all_rooms() == @rooms.values().sorted_by(room => Int(room.id))
}
