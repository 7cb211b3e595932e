// Gives each chunk a stretch of one long list, so that all of its pockets and links are in a few
// neighboring cache lines. A shelf has a word with its sizes, then three columns with a word for
// each pocket, and then the words of its links. The first shelf is empty, and chunks start there.
import ./grid { ChunkId }

// A shelf is searched this many words at a time, so the list has to run that far past its last one.
pub const group_size = 32

pub const column_count = 3

// Shelves are measured in units of this many words.
const unit = 4

pub data Shelf { place: u32 = 0, link_words: u16 = 0, size: u16 = 0 }

pub inline fn Shelf.links_start(self) -> Int { @column(column_count) }

pub inline fn Shelf.column(self, number: Int) -> Int { Int(@place) * unit + 1 + number * @size }

inline fn Shelf.length(self) -> Int { 1 + Int(@link_words) + column_count * Int(@size) }

// Lengths are rounded up to five significant bits, so there are few of them, and a stretch that one
// chunk leaves soon suits another.
fn Shelf.units(self) -> Int {
  needed = @length().ceil_div(unit)
  needed.round_up(1 << max(needed.bit_width() - 5, 0))
}

// Returns a bit for each word of a group, if this many are left to search.
pub inline fn group_bits(left: Int) -> u32 { u32((1 << min(left, group_size)) - 1) }

pub type Shelves {
  places: List<u32>,
  pub words: List<u32> = List.filled(unit + group_size, 0),
  vacant_by_units: List<List<u32>> = [],
}

pub fn Shelves.new(chunk_count: Int) -> Shelves { Shelves { places: List.filled(chunk_count, 0) } }

pub inline fn Shelves.of(self, chunk: ChunkId) -> Shelf {
  place = @places[chunk]
  sizes = @words[Int(place) * unit]
  Shelf { place, link_words: u16(sizes >> 16), size: u16(sizes & 0xffff) }
}

pub inline fn Shelves.start(self, chunk: ChunkId) -> Int { Int(@places[chunk]) * unit }

// Starts to fetch the first cache lines of a chunk's shelf.
pub inline fn Shelves.prefetch(self, chunk: ChunkId, lines: Int) {
  start = @start(chunk)
  for line in 0..lines { @words.prefetch(start + line * 16) }
}

// Moves a chunk to a shelf that has room for at least this many more pockets and words of links.
pub fn Shelves.grow(edit self, chunk: ChunkId, pockets: Int, link_words: Int) {
  before = @of(chunk)
  var after = Shelf {
    link_words: before.link_words + u16(link_words),
    size: before.size + u16(pockets),
  }

  units = after.units()
  if pockets > 0 {
    after.size += u16((units * unit - after.length()) / column_count)
  }

  after.link_words += u16(units * unit - after.length())
  after.place = @find_place(units)
  @places[chunk] = after.place
  @words[@start(chunk)] = (u32(after.link_words) << 16) | u32(after.size)
  if before.place == 0 { return }

  @words.copy_items(before.links_start(), after.links_start(), before.link_words)
  for number in 0..column_count {
    @words.copy_items(before.column(number), after.column(number), before.size)
  }

  @vacant_by_units.grow_to(before.units() + 1, [])
  @vacant_by_units[before.units()].push(before.place)
}

// Returns the place of a stretch of zeros.
fn Shelves.find_place(edit self, units: Int) -> u32 {
  if edit @vacant_by_units.get(units) is some(vacant) and vacant.pop() is some(place) {
    @words[Int(place) * unit..][..units * unit].fill(0)
    return place
  }

  place = u32((@words.size - group_size) / unit)
  @words.grow_by(units * unit, 0)
  place
}
