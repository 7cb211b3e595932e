import random

// There are few enough of these that layers often repeat, and too many for a tiny ship to share.
fn random_layer(edit rng: random.Rng) -> Layer {
  Layer.crossing(u16(rng.below(9)), u16(rng.below(9)))
}

test "each chunk keeps its own mask, whichever layers it shares" {
  chunk_count = each(3, 300, 3000)
  var rng = random.new(u64(each(0..4))), blocks = Blocks(chunk_count), plain = [Mask {}; 3]
  for _ in 0..500 {
    changed = rng.below(3)
    if rng.below(2) == 0 {
      for _ in 0..rng.below(20) {
        plain[changed].layers[rng.below(16)] = random_layer(edit rng)
      }

      blocks.set_mask(u32(changed), plain[changed])
    }

    for _ in 0..rng.below(30) {
      spot = rng.below(64) * 65
      plain[changed].flip(spot)
      blocks.flip(u32(changed), spot)
      expect blocks.is_open(u32(changed), spot) == plain[changed].has(spot)
    }

    for chunk, open in plain {
      spot = rng.below(4096)
      expect blocks.mask(u32(chunk)) == open and blocks.is_open(u32(chunk), spot) == open.has(spot)
    }

    expect blocks.layers.size < 2 * (chunk_count + 16) and blocks.own_masks.size <= 3
  }
}

test "chunks that are alike share their layers" {
  var blocks = Blocks(100), open = Mask {}
  for z in 0..16 { open.add(z * 257) }
  for chunk in 0..100 {
    blocks.set_mask(u32(chunk), open)
    for z in 0..16 { blocks.flip(u32(chunk), z * 256 + chunk) }
  }

  expect blocks.layers.size <= 1 + 16 and blocks.own_masks.is_empty()
}

expect Recipe.of_own_mask(0xf_1234).own_mask() == 0xf_1234
