// The words that claims about a step use, and why each flow keeps those true.
part of seepage

// How much air a flow adds to a room. That's negative for its giver.
spec fn Flow.gain_of(self, id: RoomId) -> Int {
  (if @receiver == :room(id) { @amount } else { 0 }) - if @giver == id { @amount } else { 0 }
}

// A room's air, as a game would work it out from what it had before some flows.
spec fn air_after(room: Room, flows: [Flow]) -> Int {
  room.air + flows.sum(flow => flow.gain_of(room.id))
}

// Whether some flows say just what became of the rooms, of which only the air has changed.
pub spec fn account_for(flows: [Flow], before: Rooms, after: Rooms) -> Bool {
  opaque

  claim if flows.is_empty() and identical(before, after) { result }

  after.last_id == before.last_id and every id: RoomId {
    if before.held(id) is some(was) {
      after.held(id) is some(now)
        and now.air == air_after(was, flows)
        and now == Room { ..was, air: now.air }
    } else {
      after.held(id) is none
    }
  }
}

// Whether a flow passes some air out of a room, and leaves that room's pressure no lower than its
// receiver's. The earlier flows are those of the same step.
spec fn runs_downhill(flow: Flow, before: Rooms, earlier: [Flow]) -> Bool {
  flow.amount > 0 and before.held(flow.giver) is some(giver) and match flow.receiver {
    :space => true
    :room(id) => id != flow.giver
      and before.held(id) is some(receiver)
      and (air_after(giver, earlier) - flow.amount) * receiver.volume
        >= (air_after(receiver, earlier) + flow.amount) * giver.volume
  }
}

pub spec fn all_run_downhill(flows: [Flow], before: Rooms) -> Bool {
  opaque

  claim if flows.is_empty() { result }

  every at, flow in flows { runs_downhill(flow, before, flows[..at]) }
}

// Whether passing some air leaves the giver's pressure no lower than the receiver's.
spec fn is_not_past_level(giver: Room, receiver: Room, amount: Int) -> Bool {
  (giver.air - amount) * receiver.volume >= (receiver.air + amount) * giver.volume
}

// What a duct tries to pass from a room, toward an end whose pressure is air / volume.
spec fn tries_to_pass(
  rate: Rate,
  giver: Room,
  air: Air,
  volume: Volume,
  normal: NormalPressure?,
) -> Int {
  scaled_rate(rate, max(giver.air * volume - air * giver.volume, 0), giver.volume * volume, normal)
}

// The same, between ends whose pressures differ by gap / scale.
spec fn scaled_rate(rate: Rate, gap: Int, scale: Int, normal: NormalPressure?) -> Int {
  require scale >= 1

  pressure = normal else return rate
  (rate * gap).ceil_div(scale * pressure)
}

proof fn accounting_for_one_more(
  start: Rooms,
  flows: [Flow],
  before: Rooms,
  flow: Flow,
  after: Rooms,
) {
  require account_for(flows, start, before) and account_for([flow], before, after)
  claim account_for(flows + [flow], start, after)
}

// Rounding up after each of two divisions gives the same answer as rounding up once.
proof fn rounding_up_twice(exact: Int, first: Int, between: Int, second: Int, answer: Int) {
  require first >= 1 and (between - 1) * first < exact <= between * first
  require second >= 1 and (answer - 1) * second < between <= answer * second
  claim answer == exact.ceil_div(first * second)
}
