// Times ships that have 10,000 ducts.
import ./ships { time_all }

fn main() { time_all() }
