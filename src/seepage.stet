// Passes air through ducts. It knows nothing of chunks or pockets.
part proofs/seepage

import ./ducts { Outlet, Passage }
import ./geometry { Cell }
import ./rooms { Air, Room, RoomId, Rooms, Volume }
import ./vents { Rate, Row }

// The air in each cell of a room that's comfortably full.
pub type NormalPressure = Int where it >= 1

// The air that one duct passed in a step. The duct is known by its lowest cell.
pub data Flow { duct: Cell, giver: RoomId, receiver: Outlet, amount: Air }

// Returns how much air left the ship.
pub fn Flow.air_lost(self) -> Air {
  if @receiver is :space { @amount } else { 0 }
}

// Lets each duct act in turn, and returns the flows of those that passed air.
pub fn seep(edit all: Rooms, passages: [Passage], normal: NormalPressure?) -> List<Flow> {
  claim all.total_air + result.sum(flow => flow.air_lost()) == old all.total_air
  claim account_for(result, old all, all)
  claim all_run_downhill(result, old all)

  var flows = List<Flow>()
  for passage in passages {
    // The prover doesn't need the first two, but they say what's true between one duct and the
    // next.
    invariant all.total_air + flows.sum(flow => flow.air_lost()) == old all.total_air
    invariant account_for(flows, old all, all)
    invariant all_run_downhill(flows, old all)

    flow = next_flow(all, passage, normal) else continue
    spec before = all
    carry_out(edit all, flow)
    proof accounting_for_one_more(old all, flows, before, flow, all)
    flows.push(flow)
  }

  flows
}

// Returns what a duct would pass now, or none if that's nothing.
fn next_flow(all: Rooms, passage: Passage, normal: NormalPressure?) -> Flow? {
  claim if result is some(flow) { runs_downhill(flow, all, []) }

  // However faint a leak to space is, it goes on while its room has any air.
  claim if (passage.below, passage.above) is (:room(id), :space) | (:space, :room(id)) {
    (all.held(id) is some(room) and room.air > 0)
      == (result is some(flow) and flow.giver == id and flow.air_lost() > 0)
  }

  Passage { row, below, above } = passage
  flow_between(all, row, below, above, normal) else flow_between(all, row, above, below, normal)
}

// The same, in just one direction.
fn flow_between(all: Rooms, row: Row, from: Outlet, to: Outlet, normal: NormalPressure?) -> Flow? {
  :room(giver) = from else return none
  amount = match to {
    :space => amount_to_space(all.existing(giver), row.rate, normal)
    :room(receiver) =>
      amount_to_level(all.existing(giver), all.existing(receiver), row.rate, normal)
  }

  if amount == 0 { none } else { Flow { duct: row.cells.low, giver, receiver: to, amount } }
}

// Returns what a duct tries to pass to space, or all of the room's air if that's less.
fn amount_to_space(giver: Room, rate: Rate, normal: NormalPressure?) -> Air {
  claim result == min(tries_to_pass(rate, giver, 0, 1, normal), giver.air)
  claim never panics

  Int(min(amount_tried(rate, giver.air, giver.volume, normal), i128(giver.air)))
}

// Returns the most air, up to what a duct tries to pass, that leaves the giver's pressure no lower
// than the receiver's. That's 0 if it's lower already.
fn amount_to_level(giver: Room, receiver: Room, rate: Rate, normal: NormalPressure?) -> Air {
  spec tried = tries_to_pass(rate, giver, receiver.air, receiver.volume, normal)

  claim result <= tried and result <= giver.air
  claim result == 0 or is_not_past_level(giver, receiver, result)
  claim every more in result + 1..=tried { not is_not_past_level(giver, receiver, more) }
  claim never panics

  // Each unit that passes closes this gap by the sum of the volumes.
  gap = i128(giver.air) * i128(receiver.volume) - i128(receiver.air) * i128(giver.volume)
  if gap <= 0 { return 0 }
  most = amount_tried(rate, gap, i128(giver.volume) * i128(receiver.volume), normal)
  Int(min(gap / (i128(giver.volume) + i128(receiver.volume)), most))
}

// Returns what a duct tries to pass when its ends' pressures differ by gap / scale. That may be
// more than fits in an Int.
fn amount_tried(rate: Rate, gap: i128, scale: i128, normal: NormalPressure?) -> i128 {
  proved require scale >= 1 and 0 <= gap <= scale * Int.max_value()
  claim result == scaled_rate(rate, gap, scale, normal)
  claim never panics

  pressure = normal else return rate

  // The difference's whole part is multiplied separately, since mul_div is slow beyond 128 bits.
  whole = i128(rate) * (gap / scale)
  rest = i128(rate).mul_div(gap % scale, scale, :ceiling) else never
  amount = (whole + rest).div_round(pressure, :ceiling) else never
  proof rounding_up_twice(rate * gap, scale, whole + rest, pressure, amount)
  amount
}

// The air is taken before it's added, so that the ship's total always fits in an Int.
fn carry_out(edit all: Rooms, flow: Flow) {
  claim all.total_air + flow.air_lost() == old all.total_air
  claim account_for([flow], old all, all)

  all.take_air(flow.giver, flow.amount) catch _ { panic("a room gives no more air than it has") }
  :room(receiver) = flow.receiver else return
  all.add_air(receiver, flow.amount) catch _ { panic("air that was just taken can be added") }
}
