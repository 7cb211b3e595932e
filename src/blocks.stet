// The air mask of every chunk. Ships are repetitive, so equal layers are usually stored once, and a
// chunk just has the numbers of its own.
import ./grid { ChunkId }
import ./layer { Layer, Offset }
import ./mask { Mask, Spot }

// The largest box has 2^24 layers, so an id fits in 25 bits.
type LayerId = u32

const id_bits = 25

pub type Blocks {
  ids: List<[LayerId; 16]>,
  layers: List<Layer>,
  user_counts: List<u32>,
  vacant: List<LayerId> = [],
  // For each hash, this has the last layer that was stored, under a few more bits of its hash. It
  // may forget a layer, which only costs a second copy.
  recent: List<u32>,
}

// Returns chunks whose cells are all solid.
pub fn Blocks.new(chunk_count: Int) -> Blocks {
  Blocks {
    ids: List.filled(chunk_count, [0; 16]),
    layers: [Layer {}],
    user_counts: [u32(chunk_count * 16)],
    recent: List.filled(1 << min(chunk_count.bit_width() + 3, 16), 0),
  }
}

pub inline fn Blocks.layer(self, chunk: ChunkId, z: Offset) -> read Layer {
  @layers[@ids[chunk][z]]
}

pub inline fn Blocks.is_open(self, chunk: ChunkId, spot: Spot) -> Bool {
  @layer(chunk, spot >> 8).has(spot & 15, (spot >> 4) & 15)
}

pub inline fn Blocks.prefetch(self, chunk: ChunkId) { @ids.prefetch(chunk) }

// Returns a chunk's open cells.
pub simd fn Blocks.mask(self, chunk: ChunkId) -> Mask {
  var open = Mask {}
  for z in 0..16 { open.layers[z] = @layer(chunk, z) }
  open
}

pub simd fn Blocks.set_mask(edit self, chunk: ChunkId, open: Mask) {
  for z in 0..16 {
    if open.layers[z].equals(@layer(chunk, z)) { continue }
    is_repeat = z > 0 and open.layers[z].equals(open.layers[z - 1])
    @set_id(chunk, z, if is_repeat { @ids[chunk][z - 1] } else { @store(open.layers[z]) })
  }
}

// Opens a solid cell, or makes an open one solid.
pub simd fn Blocks.flip(edit self, chunk: ChunkId, spot: Spot) {
  (before, cell) = (@layer(chunk, spot >> 8), Layer.single(spot & 15, (spot >> 4) & 15))
  @set_id(chunk, spot >> 8, @store(Layer.by_row(y => before.rows[y] ^ cell.rows[y])))
}

inline fn Blocks.set_id(edit self, chunk: ChunkId, z: Offset, id: LayerId) {
  @user_counts[id] += 1
  before = replace(edit @ids[chunk][z], id)
  @user_counts[before] -= 1
  if @user_counts[before] == 0 { @vacant.push(before) }
}

// Returns the id of a layer with these cells, to which the caller has to give a user.
inline fn Blocks.store(edit self, cells: Layer) -> LayerId {
  hash = hash_of(cells)
  slot = Int(hash >> 32) & (@recent.size - 1)
  tag = u32(hash >> (32 + id_bits)) << id_bits
  known = @recent[slot] ^ tag
  if known < (1 << id_bits) and @user_counts[known] > 0 and @layers[known].equals(cells) {
    return known
  }

  id = @vacant.pop() else {
    @layers.push(cells)
    @user_counts.push(0)
    @recent[slot] = tag | u32(@layers.size - 1)
    return u32(@layers.size - 1)
  }

  @layers[id] = cells
  @recent[slot] = tag | id
  id
}

const row_weights: [u32; 16] = [
  0x9e37_79b1, 0x85eb_ca77, 0xc2b2_ae3d, 0x27d4_eb2f, 0x1656_67b1, 0xcc9e_2d51, 0x1b87_3593,
  0xe654_6b65, 0x7feb_352d, 0x846c_a68b, 0x2c1b_3c6d, 0x297a_2d39, 0xed5a_d4bb, 0xac4c_1b51,
  0x3184_8bab, 0x21f0_aaad,
]

inline fn hash_of(cells: Layer) -> u64 {
  var sum: u32 = 0
  for y in 0..16 { sum +%= u32(cells.rows[y]) *% row_weights[y] }
  u64(sum) *% 0x9e37_79b9_7f4a_7c15
}
