// Lemmas that tie what a mask does with whole rows to its single cells.
part of mask

proof fn counting_a_row(cells: Mask, y: Offset, z: Offset) {
  claim cells.count_at(y, z + 1) == cells.count_at(y, z) + cells.layers[z].rows[y].count_ones()

  counting_bits(cells.layers[z], y, 16)
}

proof fn counting_bits(cells: Layer, y: Offset, width: Int) {
  require 0 <= width <= 16
  claim rank(cells.rows[y], width) == range_list(0, width).count(x => cells.has(x, y))

  if width > 0 {
    counting_bits(cells, y, width - 1)
    rank_steps(cells.rows[y], width - 1)
  }
}

proof fn cell_is_counted(cells: Mask, spot: Spot) {
  claim if cells.has(spot) { cells.count_at((spot >> 4) & 15, 16) > 0 }

  y = (spot >> 4) & 15
  if cells.has(spot) { row_is_counted(cells, y, spot >> 8, 16) }
}

proof fn row_is_counted(cells: Mask, y: Offset, z: Offset, layer_count: Int) {
  require z < layer_count <= 16
  decreases layer_count
  claim cells.count_at(y, layer_count) >= cells.layers[z].rows[y].count_ones()

  counting_a_row(cells, y, layer_count - 1)
  if z < layer_count - 1 { row_is_counted(cells, y, z, layer_count - 1) }
}
