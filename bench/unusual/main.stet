// Times ships that are nothing like a station.
import ./ships { play_all }

fn main() { _ = play_all() }
