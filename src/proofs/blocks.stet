// What a recipe means, and why a change to one chunk leaves the others alone.
part of blocks

spec fn Recipe.flips_at(self, spot: Spot) -> Bool { @flips.has(u16(spot)) }

spec fn Recipe.stack_has(self, layers: [Layer], spot: Spot) -> Bool {
  layers.get(@layers[spot >> 8]) is some(layer) and layer.has(spot & 15, (spot >> 4) & 15)
}

spec fn Recipe.has(self, layers: [Layer], own_masks: [Mask], spot: Spot) -> Bool {
  if @own_mask() is some(place) {
    own_masks.get(place) is some(open) and open.has(spot)
  } else {
    @stack_has(layers, spot) != @flips_at(spot)
  }
}

spec fn Recipe.has_no_repeats(self) -> Bool {
  every j in 0..16 {
    every i in 0..j { @flips[i] == no_flip or @flips[i] != @flips[j] }
  }
}

spec fn Recipe.is_valid(self, layer_count: Int, mask_count: Int) -> Bool {
  if @own_mask() is some(place) {
    0 <= place < mask_count
  } else {
    @has_no_repeats() and every z in 0..16 { @layers[z] < layer_count }
  }
}

spec fn share_no_mask(recipes: [Recipe]) -> Bool {
  every j in 0..recipes.size {
    every i in 0..j {
      recipes[i].own_mask() is none or recipes[i].own_mask() != recipes[j].own_mask()
    }
  }
}

spec fn Blocks.only_adds_layers(self, before: Blocks) -> Bool {
  @recipes == before.recipes
    and @own_masks == before.own_masks
    and before.layers.is_prefix_of(@layers)
}

// Whether a spot is among the flips that aren't left to do.
spec fn Recipe.has_flipped(self, left: u16, spot: Spot) -> Bool {
  any k in 0..16 { @flips[k] == spot and not has_bit(left, k) }
}

proof fn next_flip(recipe: Recipe, left: u16) {
  require left != 0, recipe.has_no_repeats()

  spec next = left.trailing_zeros()
  claim next < 16 and has_bit(left, next)
  claim every k in 0..16 {
    has_bit(left & (left -% 1), k) == (has_bit(left, k) and k != next)
  }

  claim every spot: Spot {
    recipe.has_flipped(left & (left -% 1), spot)
      == (recipe.has_flipped(left, spot) != (recipe.flips[next] == spot))
  }
}

proof fn stacking(recipe: Recipe, layers: [Layer], own_masks: [Mask], open: Mask) {
  require layers.size <= no_layer, recipe.flips == [no_flip; 16]
  require every z in 0..16 { layers.get(recipe.layers[z]) == open.layers[z] }
  claim recipe.own_mask() is none and recipe.is_valid(layers.size, own_masks.size)
  claim every spot: Spot { recipe.has(layers, own_masks, spot) == open.has(spot) }
}

proof fn changing_a_chunk(
  before: Blocks,
  recipes: [Recipe],
  layers: [Layer],
  own_masks: [Mask],
  changed: ChunkId,
) {
  require changed < recipes.size, recipes.size == before.recipes.size
  require every at in 0..recipes.size { at == changed or recipes[at] == before.recipes[at] }
  require before.layers.is_prefix_of(layers), before.own_masks.size <= own_masks.size

  spec own = before.recipes[changed].own_mask()

  require every at in 0..before.own_masks.size {
    own == at or own_masks[at] == before.own_masks[at]
  }

  require recipes[changed].own_mask() == own or recipes[changed].own_mask() == before.own_masks.size
  require recipes[changed].is_valid(layers.size, own_masks.size)

  claim every recipe in recipes { recipe.is_valid(layers.size, own_masks.size) }
  claim share_no_mask(recipes)
  claim every at in 0..recipes.size {
    every spot: Spot {
      at == changed
        or recipes[at].has(layers, own_masks, spot)
          == recipes[at].has(before.layers, before.own_masks, spot)
    }
  }
}
