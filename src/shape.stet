// A mask in the compact form that a ship keeps, and the faces by which it meets other chunks.
import ./geometry { Side }
import ./mask { Mask, Spot, WordIndex, first_column }

const all_cells: u64 = 0xffff_ffff_ffff_ffff

// Each bit of whole and of partial stands for a word of the mask. Only the partial words are
// stored, in order, so an empty chunk, a solid one or a tiny pocket takes little memory.
pub type Shape { whole: u64 = 0, partial: u64 = 0, words: List<u64> = [] }

// The 16 x 16 cells on one side of a chunk. Opposite sides use the same bit for cells that touch.
pub type Face { bits: [u64; 4] }

pub fn Face.is_empty(self) -> Bool { (@bits[0] | @bits[1] | @bits[2] | @bits[3]) == 0 }

pub fn Face.overlaps(self, other: Face) -> Bool {
  var common: u64 = 0
  for k in 0..4 { common |= @bits[k] & other.bits[k] }
  common != 0
}

pub fn Shape.empty() -> Shape { Shape {} }

pub fn Shape.of(mask: Mask) -> Shape {
  var whole: u64 = 0, used: u64 = 0
  for at in 0..64 {
    whole |= u64(mask.words[at] == all_cells) << at
    used |= u64(mask.words[at] != 0) << at
  }

  partial = used & ~whole
  var words = List<u64>()
  words.reserve(partial.count_ones())
  each_word(partial, at => words.push(mask.words[at]))
  Shape { whole, partial, words }
}

pub fn Shape.mask(self) -> Mask {
  var mask = Mask {}
  @each_used_word((at, cells) => { mask.words[at] = cells })
  mask
}

pub fn Shape.has(self, spot: Spot) -> Bool { ((@word(spot / 64) >> (spot % 64)) & 1) != 0 }

pub fn Shape.volume(self) -> Int {
  64 * @whole.count_ones() + @words.sum(cells => cells.count_ones())
}

// Returns the lowest spot in the shape.
pub fn Shape.first(self) -> Spot? {
  used = @whole | @partial
  if used == 0 { return none }
  at = used.trailing_zeros()
  at * 64 + @word(at).trailing_zeros()
}

pub fn Shape.overlaps(self, mask: Mask) -> Bool {
  var common: u64 = 0
  @each_used_word((at, cells) => { common |= cells & mask.words[at] })
  common != 0
}

pub fn Shape.face(self, side: Side) -> Face {
  match side {
    :low_x => @face_at_x(0)
    :high_x => @face_at_x(15)
    :low_y => @face_at_y(0)
    :high_y => @face_at_y(15)
    :low_z => @face_at_z(0)
    :high_z => @face_at_z(15)
  }
}

inline fn Shape.face_at_x(self, x: Int) -> Face {
  var bits = [u64(0); 4]
  @each_used_word((at, cells) => { bits[at % 4] |= ((cells >> x) & first_column) << (at / 4) })
  Face { bits }
}

inline fn Shape.face_at_y(self, y: Int) -> Face {
  var bits = [u64(0); 4]
  for z in 0..16 {
    row = (@word(z * 4 + y / 4) >> (y % 4 * 16)) & 0xffff
    bits[z / 4] |= row << (z % 4 * 16)
  }

  Face { bits }
}

inline fn Shape.face_at_z(self, z: Int) -> Face {
  Face { bits: [@word(z * 4), @word(z * 4 + 1), @word(z * 4 + 2), @word(z * 4 + 3)] }
}

inline fn Shape.word(self, at: WordIndex) -> u64 {
  bit = u64(1) << at
  if (@partial & bit) != 0 { return @words[(@partial & (bit - 1)).count_ones()] }
  if (@whole & bit) != 0 { all_cells } else { 0 }
}

inline fn Shape.each_used_word(self, visit: fn(WordIndex, u64)) {
  each_word(@whole, at => visit(at, all_cells))
  var left = @partial
  for cells in @words {
    visit(left.trailing_zeros(), cells)
    left &= left - 1
  }
}

inline fn each_word(chosen: u64, visit: fn(WordIndex)) {
  var left = chosen
  while left != 0 {
    visit(left.trailing_zeros())
    left &= left - 1
  }
}
