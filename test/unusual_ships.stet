// Edits the benchmark's unusual ships. The tallies are those that the package gave before it was
// tuned.
import ../bench/unusual/ships { Tally, play_all }

const expected = [
  Tally { events: 1613, rooms_left: 0 },
  Tally { events: 2191, rooms_left: 10_270 },
  Tally { events: 34_930, rooms_left: 174_323 },
  Tally { events: 81_584, rooms_left: 315_446 },
  Tally { events: 0, rooms_left: 0 },
]

fn main() {
  tallies = play_all()
  if tallies != expected { panic("the ships saw {tallies}") }
}
