import random

fn room_with(id: RoomId, air: Air) -> Room {
  Room { id, volume: 0xffff_ffff - air, air, cell: Cell(air, 0, 0xff_ffff) }
}

// The proofs don't need this, but the table's memory does.
fn expect_no_gaps(rooms: RoomTable) {
  var end = 0
  for page in rooms.pages { expect replace(edit end, page.end()) == page.start }
  expect rooms.entries.size == end
  expect rooms.entries.size == rooms.pages.sum(page => page.live.count_ones()) + rooms.removed_count
}

test "a table has the same rooms as a plain list" {
  (seed, percent_added) = (each(0..3), each(35, 50, 70))
  var rng = random.new(u64(seed)), rooms = RoomTable(), plain = List<Room>()
  for step in 1..=2000 {
    if plain.is_empty() or rng.below(100) < percent_added {
      plain.push(room_with(RoomId(step), step))
      rooms.add(room_with(RoomId(step), step))
    } else if rng.below(4) == 0 {
      edit room = plain[rng.below(plain.size)]
      room = room_with(room.id, step)
      rooms.update(room)
    } else {
      rooms.remove(plain.remove(rng.below(plain.size)).id)
    }

    expect_no_gaps(rooms)
    asked = RoomId(rng.below(step + 200) - 100)
    expect rooms.get(asked) == plain.first_where(room => room.id == asked)
    if step % 20 == 0 { expect rooms.oldest_first() == plain }
  }
}

test "a table's memory follows its rooms, and not the ids that it has used" {
  var rooms = RoomTable()
  for id in 1..=1000 { rooms.add(room_with(RoomId(id), 0)) }
  for id in 2..=999 { rooms.remove(RoomId(id)) }
  expect rooms.pages.size <= 4 and rooms.entries.size == 2
  for id in -100..1100 {
    expect (rooms.get(RoomId(id)) is not none) == (id == 1 or id == 1000)
  }

  expect rooms.get(RoomId(each(Int.min_value(), Int.max_value()))) is none
}
