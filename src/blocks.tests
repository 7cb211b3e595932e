import random

// There are few enough of these that layers often repeat, and too many for all to be remembered.
fn random_layer(edit rng: random.Rng) -> Layer {
  Layer.crossing(u16(rng.below(9)), u16(rng.below(9)))
}

test "each chunk keeps its own mask, whichever layers it shares" {
  var rng = random.new(u64(each(0..4))), blocks = Blocks(3), plain = [Mask {}; 3]
  for _ in 0..500 {
    changed = rng.below(3)
    for _ in 0..rng.below(20) {
      plain[changed].layers[rng.below(16)] = random_layer(edit rng)
    }

    blocks.set_mask(u32(changed), plain[changed])
    for chunk, open in plain {
      spot = rng.below(4096)
      expect blocks.mask(u32(chunk)) == open and blocks.is_open(u32(chunk), spot) == open.has(spot)
    }

    expect blocks.layers.size <= 3 * 16 + 1
  }
}

test "chunks that are alike share their layers" {
  var blocks = Blocks(100), open = Mask {}
  for z in 0..16 { open.add(z * 257) }
  for chunk in 0..100 { blocks.set_mask(u32(chunk), open) }
  expect blocks.layers.size <= 1 + 16
}
