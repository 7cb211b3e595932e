// The air mask of every chunk. Ships are repetitive, so a chunk is usually kept as a recipe that
// fits in one cache line: a stack of layers that it shares with others, and the few cells in which
// it differs from them.
part proofs/blocks

import masks
import ./grid { ChunkId }
import ./layer { Layer }
import ./mask { Mask, Spot }

type LayerId = u16

const no_layer: LayerId = 0xffff
const no_flip: u16 = 0xffff

// A chunk that has a mask of its own has no layers, and its first two flips are that mask's place.
type Recipe { layers: [LayerId; 16] = [0; 16], flips: [u16; 16] = [no_flip; 16] }

fn Recipe.of_own_mask(place: Int) -> Recipe {
  claim result.own_mask() == place

  var recipe = Recipe { layers: [no_layer; 16] }
  recipe.flips[0] = u16(place & 0xffff)
  recipe.flips[1] = u16(place >> 16)
  recipe
}

inline fn Recipe.own_mask(self) -> Int? {
  if @layers[0] == no_layer { Int(@flips[0]) | (Int(@flips[1]) << 16) } else { none }
}

// Returns a bit for each flip that has this value.
inline fn Recipe.flips_of(self, flip: u16) -> u16 {
  claim every k in 0..16 { has_bit(result, k) == (@flips[k] == flip) }
  claim if result == 0 { not @flips.has(flip) } else { @flips[result.trailing_zeros()] == flip }

  masks.bitmask_x16(k => @flips[k] == flip)
}

// Returns false if there's no room for another flip.
inline fn Recipe.try_flipping(edit self, spot: Spot) -> Bool {
  proved require @has_no_repeats()
  claim @layers == old @layers and @has_no_repeats()
  claim result or self == old self
  claim if result {
    every each: Spot {
      @flips_at(each) == ((old self).flips_at(each) != (each == spot))
    }
  }

  (undone, unused) = (@flips_of(u16(spot)), @flips_of(no_flip))
  if undone != 0 {
    @flips[undone.trailing_zeros()] = no_flip
  } else if unused != 0 {
    @flips[unused.trailing_zeros()] = u16(spot)
  } else {
    return false
  }

  true
}

// A shared layer is kept for good. Once there's no room for more, a chunk that needs a new one gets
// a mask of its own.
pub type Blocks {
  recipes: List<Recipe>,
  layers: List<Layer> = [],
  ids_by_hash: List<LayerId>,  // This is an open hash table, which is kept less than half full.
  own_masks: List<Mask> = [],
}
  claim @ids_by_hash.size <= 1 << 17 and @layers.size <= (@ids_by_hash.size - 1) / 2
  claim every id in @ids_by_hash { id == no_layer or id < @layers.size }
  claim every recipe in @recipes { recipe.is_valid(@layers.size, @own_masks.size) }
  claim share_no_mask(@recipes)

// What `is_open` returns. Unlike code, it's known to have a value for every chunk.
pub spec fn Blocks.has(self, chunk: ChunkId, spot: Spot) -> Bool {
  opaque

  @recipes.get(chunk) is some(recipe) and recipe.has(@layers, @own_masks, spot)
}

// Whether every chunk but one has the cells that it had before.
pub spec fn Blocks.differ_only_in(self, before: Blocks, changed: ChunkId) -> Bool {
  every chunk: ChunkId {
    every spot: Spot {
      chunk == changed or @has(chunk, spot) == before.has(chunk, spot)
    }
  }
}

// Returns chunks whose cells are all solid.
pub fn Blocks.new(chunk_count: Int) -> Blocks {
  var blocks = Blocks {
    recipes: [],
    ids_by_hash: List.filled(2 << min((chunk_count + 16).bit_width(), 16), no_layer),
  }

  solid = blocks.share(Layer {}) else panic("there's room for the first layer")
  blocks.recipes = List.filled(chunk_count, Recipe { layers: [solid; 16] })
  blocks
}

pub inline fn Blocks.is_open(self, chunk: ChunkId, spot: Spot) -> Bool {
  claim result == @has(chunk, spot)

  recipe = @recipes[chunk]
  if recipe.own_mask() is some(place) { return @own_masks[place].has(spot) }
  in_layer = @layers[recipe.layers[spot >> 8]].has(spot & 15, (spot >> 4) & 15)
  in_layer != (recipe.flips_of(u16(spot)) != 0)
}

pub inline fn Blocks.prefetch(self, chunk: Int) { @recipes.prefetch(chunk) }

// Returns a chunk's open cells.
pub simd fn Blocks.mask(self, chunk: ChunkId) -> Mask {
  claim every spot: Spot { result.has(spot) == @has(chunk, spot) }

  recipe = @recipes[chunk]
  if recipe.own_mask() is some(place) { return @own_masks[place] }
  var open = Mask {}
  for z in 0..16 { open.layers[z] = @layers[recipe.layers[z]] }
  var left = ~recipe.flips_of(no_flip)
  while left != 0 {
    invariant every spot: Spot {
      open.has(spot) == (recipe.stack_has(@layers, spot) != recipe.has_flipped(left, spot))
    }

    open.flip(recipe.flips[left.trailing_zeros()])
    left &= left - 1
  }

  open
}

pub simd fn Blocks.set_mask(edit self, chunk: ChunkId, open: Mask) {
  claim every spot: Spot { @has(chunk, spot) == open.has(spot) }
  claim @differ_only_in(old self, chunk)

  if @recipes[chunk].own_mask() is some(place) {
    @own_masks[place] = open
  } else if @share_layers(open) is some(recipe) {
    @recipes[chunk] = recipe
  } else {
    @recipes[chunk] = Recipe.of_own_mask(@own_masks.size)
    @own_masks.push(open)
  }
}

// Opens a solid cell, or makes an open one solid.
pub inline fn Blocks.flip(edit self, chunk: ChunkId, spot: Spot) {
  claim every each: Spot {
    @has(chunk, each) == ((old self).has(chunk, each) != (each == spot))
  }

  claim @differ_only_in(old self, chunk)

  edit recipe = @recipes[chunk]
  if recipe.own_mask() is some(place) {
    @own_masks[place].flip(spot)
  } else if not recipe.try_flipping(spot) {
    return @flip_and_restack(chunk, spot)
  }
}

fn Blocks.flip_and_restack(edit self, chunk: ChunkId, spot: Spot) {
  claim every each: Spot {
    @has(chunk, each) == ((old self).has(chunk, each) != (each == spot))
  }

  claim @differ_only_in(old self, chunk)

  var open = @mask(chunk)
  open.flip(spot)
  @set_mask(chunk, open)
}

// Returns a recipe that has no flips, if there's room for its layers.
inline fn Blocks.share_layers(edit self, open: Mask) -> Recipe? {
  claim @only_adds_layers(old self)
  claim if result is some(recipe) {
    recipe.flips == [no_flip; 16]
      and every z in 0..16 { @layers.get(recipe.layers[z]) == open.layers[z] }
  }

  var recipe = Recipe {}
  for z in 0..16 {
    is_repeat = z > 0 and open.layers[z].equals(open.layers[z - 1])
    recipe.layers[z] = if is_repeat { recipe.layers[z - 1] } else { try @share(open.layers[z]) }
  }

  recipe
}

inline fn Blocks.share(edit self, cells: Layer) -> LayerId? {
  claim @only_adds_layers(old self)
  claim if result is some(id) { @layers.get(id) == cells }

  last_slot = @ids_by_hash.size - 1
  var slot = hash_of(cells) & last_slot
  while @ids_by_hash[slot] != no_layer {
    if @layers[@ids_by_hash[slot]].equals(cells) { return @ids_by_hash[slot] }
    slot = (slot + 1) & last_slot
  }

  if @layers.size == last_slot / 2 { return none }
  @ids_by_hash[slot] = u16(@layers.size)
  @layers.push(cells)
  @ids_by_hash[slot]
}

const row_weights: [u32; 16] = [
  0x9e37_79b1, 0x85eb_ca77, 0xc2b2_ae3d, 0x27d4_eb2f, 0x1656_67b1, 0xcc9e_2d51, 0x1b87_3593,
  0xe654_6b65, 0x7feb_352d, 0x846c_a68b, 0x2c1b_3c6d, 0x297a_2d39, 0xed5a_d4bb, 0xac4c_1b51,
  0x3184_8bab, 0x21f0_aaad,
]

inline fn hash_of(cells: Layer) -> Int {
  var sum: u32 = 0
  for y in 0..16 { sum +%= u32(cells.rows[y]) *% row_weights[y] }
  Int((u64(sum) *% 0x9e37_79b9_7f4a_7c15) >> 40)
}
