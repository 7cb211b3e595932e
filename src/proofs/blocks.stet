// What a recipe means, and why a change to one chunk leaves the others alone.
part of blocks

spec fn Recipe.flips_at(self, spot: Spot) -> Bool { @flips.has(u16(spot)) }

spec fn Recipe.stack_has(self, layers: [Layer], spot: Spot) -> Bool {
  layers.get(@layers[spot >> 8]) is some(layer) and layer.has(spot & 15, (spot >> 4) & 15)
}

spec fn Recipe.has(self, layers: [Layer], own_masks: [Mask], spot: Spot) -> Bool {
  if @own_mask() is some(place) {
    own_masks.get(place) is some(open) and open.has(spot)
  } else {
    @stack_has(layers, spot) != @flips_at(spot)
  }
}

spec fn Recipe.has_no_repeats(self) -> Bool {
  every j in 0..16 {
    every i in 0..j { @flips[i] == no_flip or @flips[i] != @flips[j] }
  }
}

spec fn Recipe.is_valid(self, layer_count: Int, mask_count: Int) -> Bool {
  if @own_mask() is some(place) {
    0 <= place < mask_count
  } else {
    @has_no_repeats() and every z in 0..16 { @layers[z] < layer_count }
  }
}

spec fn share_no_mask(recipes: [Recipe]) -> Bool {
  every j in 0..recipes.size {
    every i in 0..j {
      recipes[i].own_mask() is none or recipes[i].own_mask() != recipes[j].own_mask()
    }
  }
}

spec fn Blocks.only_adds_layers(self, before: Blocks) -> Bool {
  @recipes == before.recipes
    and @own_masks == before.own_masks
    and before.layers.is_prefix_of(@layers)
}

// Whether a spot is among the flips that aren't left to do.
spec fn Recipe.has_flipped(self, left: u16, spot: Spot) -> Bool {
  any k in 0..16 { @flips[k] == spot and not has_bit(left, k) }
}
