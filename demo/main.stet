// Builds a small ship, rebuilds it, and draws its deck after each change. Then it springs a slow
// leak, which is found and patched.
import airtight { Cell, Event, Outlet, Region, Room, RoomId, Ship }

fn on_deck(x: Int, z: Int) -> Cell { Cell(x, 1, z) }

fn letter(id: RoomId) -> Char { Char(u8('a' + (Int(id) - 1) % 26)) }

fn name(outlet: Outlet) -> Text {
  match outlet {
    :space => "space"
    :room(id) => "{letter(id)}"
  }
}

fn describe(room: Room) -> Text { "{letter(room.id)} ({room.volume} cells, {room.air} air)" }

fn describe_all(rooms: [Room]) -> Text { rooms.map(room => describe(room)).join(" and ") }

fn news(event: Event) -> Text {
  match event {
    :sealed(room) => "sealed {describe(room)}"
    :resized(room) => "resized {describe(room)}"
    :merged(merge) => "merged {describe_all(merge.before)} into {describe(merge.after)}"
    :split(split) => "split {describe(split.before)} into {describe_all(split.after)}"
    :filled(room) => "filled in {describe(room)}"
    :breached(room) => "lost {describe(room)} to space"
  }
}

fn report(story: Str, events: [Event]) {
  Console.print(story)
  for event in events { Console.print("  {news(event)}") }
}

// A block is #, a vent is =, a sealed room's cell is its letter, space is a dot and a leak is a
// trail of stars.
fn draw(ship: Ship, leak: [Cell] = []) {
  high = ship.bounds().high
  vents = ship.all_vents().map(vent => vent.cell)
  for z in 0..=high.z {
    var row = "  "
    for x in 0..=high.x {
      row.push_char(match ship.place_at(on_deck(x, z)) {
        :solid => if vents.has(on_deck(x, z)) { '=' } else { '#' }
        :room(room) => letter(room.id)
        :space => if leak.has(on_deck(x, z)) { '*' } else { '.' }
      })
    }

    Console.print(row)
  }

  Console.print("")
}

fn wait(edit ship: Ship, steps: Int) {
  for _ in 0..steps {
    flows = ship.step_air()
      .map(flow => "{flow.amount} from {letter(flow.giver)} to {name(flow.receiver)}")
    passed = if flows.is_empty() { "nothing" } else { flows.join(", then ") }
    Console.print("  a step passes {passed}, and the ship has {ship.total_air()} air")
  }
}

fn find_and_patch_a_slow_leak(edit ship: Ship, bunk: Cell) {
  door = on_deck(25, 4)
  report("Shut that door, but for a grille.", ship.place_block(door))
  ship.set_vent(door, :x, 30)
  Console.print("A plate cracks in the cabin behind it.")
  ship.set_vent(on_deck(33, 3), :x, 50)
  draw(ship)

  Console.print("The air seeps away.")
  wait(edit ship, 3)

  Console.print("The crew follows the draft from the bunk.")
  home = ship.room_at(bunk) else panic("a vent leaves a room sealed")
  way = ship.way_to_space(home.id) else panic("the grille leads to the crack")
  for duct in way {
    Console.print("  the duct at {duct.cell} leads to {name(duct.leads_to)}")
  }

  report("Patch the last of those.", ship.place_block(way[way.size - 1].cell))
  wait(edit ship, 3)
  draw(ship)
}

fn main() {
  var ship = Ship(Cell(36, 3, 9))
  _ = ship.fill(Region(Cell(2, 0, 1), Cell(33, 2, 7)))
  report("Hollow out a hull.", ship.clear(Region(on_deck(3, 2), on_deck(32, 6))))
  draw(ship)

  bunk = on_deck(4, 2)
  hold = ship.room_at(bunk) else panic("the hull is sealed")
  ship.add_air(hold.id, 15_000)
  report("Pump in air, and build a wall.", ship.fill(Region(on_deck(12, 2), on_deck(12, 6))))
  report("Build another.", ship.fill(Region(on_deck(25, 2), on_deck(25, 6))))
  draw(ship)

  report("Open a door.", ship.remove_block(on_deck(12, 5)))
  draw(ship)

  hole = on_deck(21, 1)
  report("A meteor strikes!", ship.remove_block(hole))
  draw(ship, ship.leak_path(bunk) else panic("the bunk is exposed to space"))

  report("Patch the hole.", ship.place_block(hole))
  report("Open the other cabin.", ship.remove_block(on_deck(25, 4)))
  draw(ship)

  find_and_patch_a_slow_leak(edit ship, bunk)
}
