import random

test "each chunk keeps its own items as its shelf grows and moves" {
  var rng = random.new(4)
  var shelves = Shelves(5)
  var items = List<Int>()
  var plain = List.filled(5, List<Int>())
  for step in 0..2000 {
    chunk = u32(rng.below(5))
    if rng.below(3) == 0 and plain[chunk].pop() is not none {
      shelves.pop(chunk)
    } else {
      if shelves.push(chunk) is some(move) { move.apply(edit items, -1) }
      items[shelves.of(chunk).start + plain[chunk].size] = step
      plain[chunk].push(step)
    }

    for number, expected in plain {
      shelf = shelves.of(u32(number))
      expect items[shelf.start..shelf.start + shelf.size] == expected
      expect shelf.size == 0 or shelf.start + shelf.size + group_size <= items.size
    }
  }
}
