// Keeps each district connected and of a useful size, as its pockets and links change.
part of graph

// Makes a district of a pocket that has none, and the nearest others that have none.
simd fn Graph.found_district(
  edit self,
  founder: PocketId,
  edit members: List<PocketId>,
) -> DistrictId {
  id = @districts.add(none)
  @pockets.district(founder) = id
  members.clear()
  members.push(founder)
  var done = 0
  while done < members.size {
    member = members[done]
    done += 1
    @districts.count_in(id, @pockets.outline(member))
    @pockets.edit_linked(member, (next, edit district) => {
      if district != no_district {
        @districts.count_links(id, district, 1)
      } else if members.size < @districts.sizes.founded {
        district = id
        members.push(next)
      }
    })
  }

  id
}

// Joins a pocket's district to one next door, if it's small and one can take it in.
fn Graph.settle(edit self, id: PocketId) {
  small = @pockets.district(id)
  if not @districts.is_small(small) { return }
  if @districts.borders(small).first_where(border => @districts.can_take_in(border.other, small))
      is some(border) {
    @annex(border.other, id)
  }
}

// Makes the districts of two pockets that are about to merge into one, if either is small enough.
fn Graph.try_joining(edit self, a: PocketId, b: PocketId) {
  (of_a, of_b) = (@pockets.district(a), @pockets.district(b))
  if of_a == of_b { return }
  if @districts.size(of_a) < @districts.size(of_b) {
    if @districts.can_take_in(of_b, of_a) { @annex(of_b, a) }
  } else if @districts.can_take_in(of_a, of_b) {
    @annex(of_a, b)
  }
}

// Moves a pocket, and all of its district, into another.
simd fn Graph.annex(edit self, into: DistrictId, start: PocketId) {
  gone = @pockets.district(start)
  rezone(edit @pockets, start, into, _ => {})
  @districts.take_in(into, gone)
}

// Moves the pockets of an unlisted room into a listed district.
simd fn Graph.adopt(edit self, into: DistrictId, start: PocketId) {
  rezone(edit @pockets, start, into, outline => @districts.count_in(into, outline))
}

// Lists a pocket's district, if it isn't already.
inline fn Graph.list(edit self, id: PocketId) {
  if is_unlisted(@pockets.district(id)) { @adopt(@districts.add(@owner_of(id)), id) }
}

// Unlists a pocket's district, if it's all of a small room.
pub simd fn Graph.try_unlisting(edit self, id: PocketId) {
  listed = @pockets.district(id)
  if is_unlisted(listed) or not @districts.can_unlist(listed) { return }
  :room(room) = @districts.owner(listed) else return
  rezone(edit @pockets, id, unlisted_id(room) else return, _ => {})
  @districts.remove(listed)
}

// Gives another district to each pocket in that of start, and visits its outline.
inline fn rezone(edit pockets: Pockets, start: PocketId, into: DistrictId, visit: fn(Outline)) {
  from = replace(edit pockets.district(start), into)
  var members = List<PocketId>(), done = 0
  members.reserve(16)
  members.push(start)
  while done < members.size {
    member = members[done]
    done += 1
    visit(pockets.outline(member))
    pockets.edit_linked(member, (next, edit district) => {
      if district != from { return }
      district = into
      members.push(next)
    })
  }
}

// Divides a district that has lost a pocket into its connected pieces. Each has one of the seeds,
// which may also list pockets of other districts.
simd fn Graph.mend(edit self, home: DistrictId, seeds: [PocketId]) {
  @districts.remove_if_empty(home)
  if seeds.size < 2 { return }
  @race.reset(false)
  for seed in seeds {
    edit district = @pockets.district(seed)
    if district == home { district = first_mark + @race.enter(seed) }
  }

  var has_met_a_border = false
  @race.run((edit race, search, id) => {
    @pockets.edit_linked(id, (next, edit district) => {
      if district == home {
        district = first_mark + search
        race.reach(search, next)
      } else if district >= first_mark {
        race.meet(search, district - first_mark)
      } else {
        has_met_a_border = true
      }
    })
  })

  var new_ids = List<DistrictId>()
  @race.each_node((id, piece) => {
    @pockets.district(id) = home
    number = piece else return
    if number == new_ids.size { new_ids.push(@districts.add(@districts.owner(home))) }
    @pockets.district(id) = new_ids[number]
    @districts.count_out(home, @pockets.outline(id))
    @districts.count_in(new_ids[number], @pockets.outline(id))
  })

  if new_ids.is_empty() { return }
  if has_met_a_border { @hand_over_borders(home) }
  for seed in seeds { @settle(seed) }
}

// Gives the pieces that the last race split from a district their share of its borders.
simd fn Graph.hand_over_borders(edit self, home: DistrictId) {
  @race.each_node((id, piece) => {
    if piece is none { return }
    own = @pockets.district(id)
    @pockets.each_linked(id, next => {
      other = @pockets.district(next)
      if other == own { return }
      @districts.count_links(own, other, 1)
      @districts.count_links(home, other, -1)
    })
  })
}
