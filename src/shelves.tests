import random

test "each chunk keeps its own words as its shelf grows and moves" {
  var rng = random.new(4), shelves = Shelves(5)

  // Each chunk has a list for each column, and then one for its links.
  var plain = List.filled(5, List.filled(column_count + 1, List<u32>()))
  for step in 1..2000 {
    (chunk, changed) = (u32(rng.below(5)), rng.below(column_count + 1))
    edit items = plain[chunk][changed]
    if items.size == stretch(shelves.of(chunk), changed).1 {
      shelves.grow(chunk, Int(changed != column_count), Int(changed == column_count))
    }

    shelves.words[stretch(shelves.of(chunk), changed).0 + items.size] = u32(step)
    items.push(u32(step))
    for owner, lists in plain {
      for number, expected in lists {
        (start, size) = stretch(shelves.of(u32(owner)), number)
        expect shelves.words[start..][..size]
          == expected + List.filled(size - expected.size, u32(0))
        expect start + size + group_size <= shelves.words.size
      }
    }
  }
}

test "a stretch that one chunk leaves is given to the next that needs as much" {
  var shelves = Shelves(2)
  for _ in 0..2 { shelves.grow(0, 5, 5) }
  size = shelves.words.size
  shelves.grow(1, 5, 5)
  expect shelves.words.size == size
}

fn stretch(shelf: Shelf, number: Int) -> (Int, Int) {
  if number == column_count {
    (shelf.links_start(), Int(shelf.link_words))
  } else {
    (shelf.column(number), Int(shelf.size))
  }
}
