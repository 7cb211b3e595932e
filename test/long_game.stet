// Plays the benchmark's game in its full station. The tally is the one that the package gave before
// it was tuned.
import airtight { Cell }
import ../bench/game/blueprint { Blueprint }
import ../bench/game/layout { Layout }
import ../bench/game/play { Game, Tally }

fn main() {
  station = Layout(Cell(1024, 256, 1024), Cell(75, 40, 75))
  var game = Game(station, Blueprint(station))
  for frame in 1..=10_000 { game.play_frame(frame) }
  if game.tally
      != Tally { events: 502_950, cells_looked_up: 53_318_317_178_395, rooms_listed: 6_131_552 } {
    panic("the game saw {game.tally}")
  }
}
