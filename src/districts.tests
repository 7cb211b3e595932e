import random

// The order matters, since it breaks the ties in a split.
test "a district's borders are those of a plain list, however many it has" {
  neighbor_count = each(3, searched_borders * 3 / 2, searched_borders * 5)
  var districts = Districts(16), plain = List<Border>(), rng = random.new(1)
  hall = districts.add(:space)
  neighbors = List.filled_by(neighbor_count, _ => districts.add(:space))
  for _ in 0..5000 {
    other = neighbors[rng.below(neighbor_count)]
    link_count = u32(rng.below(3))
    if not plain.any(border => border.other == other) {
      if link_count == 0 { continue }
      plain.push(Border { other, link_count: 0 })
    }

    at = plain.find_where(border => border.other == other) else panic("it's listed")
    districts.count_links(hall, other, Int(link_count) - plain[at].link_count)
    if link_count == 0 { _ = plain.swap_remove(at) } else { plain[at].link_count = link_count }
    expect districts.borders(hall) == plain
    expect districts.border_places.size == max(plain.size - searched_borders, 0)
  }
}
