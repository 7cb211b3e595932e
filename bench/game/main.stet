// Times a long game in a huge station: its load, all of its frames and the slowest one.
import airtight { Cell }
import ./blueprint { Blueprint }
import ./layout { Layout }
import ./play { Game }

fn main() {
  station = Layout(Cell(1024, 256, 1024), Cell(75, 40, 75))
  saved = Blueprint(station)
  start = Clock.monotonic()
  var game = Game(station, saved)
  loaded = Clock.monotonic()

  var frame_start = loaded, slowest = 0s
  for frame in 1..=10_000 {
    game.play_frame(frame)
    now = Clock.monotonic()
    slowest = max(slowest, now - frame_start)
    frame_start = now
  }

  Console.print("{game.tally}, and {game.leak_steps} steps in leak paths")
  Log.line("load {(loaded - start).ms()} ms, game {(frame_start - loaded).ms()} ms")
  Log.line("slowest frame {slowest.micros()} us")
}
