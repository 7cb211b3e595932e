// A mask in the compact form that a ship keeps.
import ./layer { Layer }
import ./mask { Mask, Spot }

// A run of equal layers is stored once. There's a bit for each layer that starts a run.
pub type Shape { starts: u16 = 1, layers: List<Layer> = [Layer {}] }

pub fn Shape.empty() -> Shape { Shape {} }

pub fn Shape.of(mask: Mask) -> Shape {
  var shape = Shape { layers: [mask.layers[0]] }
  for z in 1..16 {
    if mask.layers[z] == mask.layers[z - 1] { continue }
    shape.starts |= u16(1) << z
    shape.layers.push(mask.layers[z])
  }

  shape
}

pub fn Shape.mask(self) -> Mask {
  var mask = Mask {}
  for z in 0..16 { mask.layers[z] = @layer(z) }
  mask
}

pub fn Shape.has(self, spot: Spot) -> Bool { @layer(spot >> 8).has(spot & 15, (spot >> 4) & 15) }

pub simd fn Shape.overlaps(self, mask: Mask) -> Bool {
  var common = Layer {}
  for z in 0..16 { common = common.union(@layer(z).within(mask.layers[z])) }
  not common.is_empty()
}

inline fn Shape.layer(self, z: Int) -> read Layer {
  @layers[(@starts <<% (15 - z)).count_ones() - 1]
}
