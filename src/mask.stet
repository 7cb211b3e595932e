// A set of cells in one chunk of 16 x 16 x 16, as a bit for each cell, and the flood that finds
// which of them are connected.
import ./geometry { Cell, Side }

pub const chunk_width = 16

// A cell's place in its chunk, which is x + 16 * y + 256 * z. So a word of a mask holds four rows
// along x, and four words make a layer.
pub type Spot = Int where 0 <= it < 4096
pub type WordIndex = Int where 0 <= it < 64

// The cells of a word that have the lowest x, and those that have the highest.
pub const first_column: u64 = 0x0001_0001_0001_0001
const last_column: u64 = 0x8000_8000_8000_8000

pub fn spot_of(cell: Cell) -> Spot { (cell.x & 15) + 16 * (cell.y & 15) + 256 * (cell.z & 15) }

// Returns where a spot is, measured from its chunk's lowest corner.
pub fn offset_of(spot: Spot) -> Cell { Cell(spot % 16, spot / 16 % 16, spot / 256) }

pub data Mask { words: [u64; 64] = [0; 64] }

// Returns the chunk's cells from low to high, inclusive. The corners are measured from the chunk's
// lowest corner, and may lie outside it.
pub fn Mask.of_box(low: Cell, high: Cell) -> Mask {
  var row: u64 = 0, layer = [u64(0); 4], mask = Mask {}
  for x in max(low.x, 0)..=min(high.x, 15) { row |= u64(1) << x }
  for y in max(low.y, 0)..=min(high.y, 15) { layer[y / 4] |= row << (y % 4 * 16) }
  for z in max(low.z, 0)..=min(high.z, 15) {
    for k in 0..4 { mask.words[z * 4 + k] = layer[k] }
  }

  mask
}

pub fn Mask.has(self, spot: Spot) -> Bool { ((@words[spot / 64] >> (spot % 64)) & 1) != 0 }

pub fn Mask.add(edit self, spot: Spot) { @words[spot / 64] |= u64(1) << (spot % 64) }

pub fn Mask.add_all(edit self, other: Mask) {
  for at in 0..64 { @words[at] |= other.words[at] }
}

pub fn Mask.remove_all(edit self, other: Mask) {
  for at in 0..64 { @words[at] &= ~other.words[at] }
}

pub fn Mask.keep_only(edit self, other: Mask) {
  for at in 0..64 { @words[at] &= other.words[at] }
}

// Returns the mask's cells, along with all in the chunk that share a face with one.
pub fn Mask.spread(self) -> Mask {
  var spread = Mask {}
  for at in 0..64 { spread.words[at] = spread_word(@words[at]) }
  for at in 4..64 { spread.words[at] |= @words[at - 4] }
  for at in 0..60 { spread.words[at] |= @words[at + 4] }
  for z in 0..16 {
    for k in 0..3 {
      at = z * 4 + k
      spread.words[at] |= @words[at + 1] <<% 48
      spread.words[at + 1] |= @words[at] >> 48
    }
  }

  spread
}

// Returns the cells of a neighboring chunk from which one step toward side leads into this mask.
pub fn Mask.touched_from(self, side: Side) -> Mask {
  var cells = Mask {}
  match side {
    :low_x => for at in 0..64 { cells.words[at] = (@words[at] & last_column) >> 15 }
    :high_x => for at in 0..64 { cells.words[at] = (@words[at] & first_column) << 15 }
    :low_y => for z in 0..16 { cells.words[z * 4] = @words[z * 4 + 3] >> 48 }
    :high_y => for z in 0..16 { cells.words[z * 4 + 3] = @words[z * 4] <<% 48 }
    :low_z => for k in 0..4 { cells.words[k] = @words[60 + k] }
    :high_z => for k in 0..4 { cells.words[60 + k] = @words[k] }
  }

  cells
}

// Returns the lowest spot in the mask.
pub fn Mask.first(self) -> Spot? {
  for at, word in @words {
    if word != 0 { return at * 64 + word.trailing_zeros() }
  }

  none
}

// Removes the lowest cell and all that are connected to it, and returns them.
pub fn Mask.take_pocket(edit self) -> Mask? {
  pocket = @flood(try @first())
  @remove_all(pocket)
  pocket
}

// Returns the cells of this mask that can be reached from start, a face at a time. It only visits
// the words that the flood reaches, so a small pocket is cheap.
pub fn Mask.flood(self, start: Spot) -> Mask {
  require @has(start)

  var found = Mask {}
  found.add(start)

  // This has a bit for each word that has gained cells, and hasn't passed them on.
  var pending = u64(1) << (start / 64)
  while pending != 0 {
    at = pending.trailing_zeros()
    pending &= pending - 1
    cells = flood_word(found.words[at], @words[at])
    found.words[at] = cells
    if at % 4 > 0 { pending |= @spill(edit found, at - 1, cells <<% 48) }
    if at % 4 < 3 { pending |= @spill(edit found, at + 1, cells >> 48) }
    if at >= 4 { pending |= @spill(edit found, at - 4, cells) }
    if at < 60 { pending |= @spill(edit found, at + 4, cells) }
  }

  found
}

// Lets a flood into some cells of a word, and returns that word's bit if it gained any.
inline fn Mask.spill(self, edit found: Mask, at: WordIndex, cells: u64) -> u64 {
  gained = cells & @words[at] & ~found.words[at]
  found.words[at] |= gained
  u64(gained != 0) << at
}

// Returns a word's cells, along with those in the same word that share a face with one.
inline fn spread_word(cells: u64) -> u64 {
  along_x = ((cells & ~last_column) << 1) | ((cells & ~first_column) >> 1)
  cells | along_x | (cells <<% 16) | (cells >> 16)
}

inline fn flood_word(seeds: u64, open: u64) -> u64 {
  var cells = seeds
  while cells != open {
    next = spread_word(cells) & open
    if next == cells { break }
    cells = flood_rows(next, open)
  }

  cells
}

// Runs each seed both ways along its row until it meets a block, in strides that double.
inline fn flood_rows(seeds: u64, open: u64) -> u64 {
  var up = seeds, can_go_up = open & ~first_column
  var down = seeds, can_go_down = open & ~last_column
  for round in 0..4 {
    stride = 1 << round
    up |= can_go_up & (up <<% stride)
    can_go_up &= can_go_up <<% stride
    down |= can_go_down & (down >> stride)
    can_go_down &= can_go_down >> stride
  }

  up | down
}
