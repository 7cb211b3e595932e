// A second, much smaller graph above the pockets, so that no edit has to sweep a vast room.
//
// A district is a connected set of pockets, of a limited number. A vast room is some hundreds of
// them. Two districts have a border if any link crosses between them, so pockets are connected
// exactly when their districts are.
//
// A small room is usually one district that's unlisted: it has no record here, and its id just says
// which room it is. That keeps the records few enough to stay in the cache. An edit that changes
// more than such a room's volume lists it first.
import ./outline { Outline }
import ./race { Race }
import ./rooms { RoomId }

// The ids from 0 are those of listed districts. Each has a pocket, so there are under 2^31 of them.
// The higher ranges start at the three constants below.
pub type DistrictId = u32

// During a race, a pocket's district is this plus the number of the search that reached it.
pub const first_mark: DistrictId = 1 << 31

// An unlisted district is this plus the id of its room.
pub const first_unlisted: DistrictId = 3 << 30

// While a ship is loading, this is for a pocket that isn't in a district yet.
pub const no_district: DistrictId = 0xffff_ffff

pub inline fn is_unlisted(id: DistrictId) -> Bool { id >= first_unlisted }

// Returns none if the room's id is too high, and then it has to stay listed.
pub fn unlisted_id(room: RoomId) -> DistrictId? {
  if Int(room) < no_district - first_unlisted { first_unlisted + u32(Int(room)) } else { none }
}

// What a district is part of. Once a ship is loaded, each has an owner, and shares it with all that
// it borders.
pub type Owner = space | room(RoomId)

// An owner is stored as a room's id, which is positive, or one of these. During a race, a lower
// number is the mark of a search.
const space_code = 0
const nobody_code = -1

inline fn code_of(owner: Owner) -> Int {
  match owner {
    :space => space_code
    :room(id) => Int(id)
  }
}

pub data Border { other: DistrictId, link_count: u32 }

type District {
  owner: Int,
  volume: u32 = 0,
  size: u32 = 0,        // How many pockets it has.
  edge_count: u32 = 0,  // How many of those are on the edge of the box.
  borders: List<Border> = [],
}

// This many of a district's borders are searched in turn, and that's nearly always all of them. But
// a hall that many passages lead from can have tens of thousands.
const searched_borders = 32

// The numbers of pockets that decide how districts are founded and joined, from least to most. None
// is a hard limit, since an edit can add pockets to a district of any size.
pub data Sizes {
  tiny: Int,      // Up to this, it can be taken in by one that's full.
  small: Int,     // Up to this, it can be taken in at all, or be unlisted.
  founded: Int,   // Loading stops here, so that it can grow later.
  full: Int,      // It takes in small ones up to this.
  capacity: Int,  // It takes in tiny ones and unlisted rooms until it has this many.
}

fn Sizes.new(full: Int) -> Sizes {
  Sizes { tiny: full / 16, small: full / 4, founded: full / 2, full, capacity: full * 4 }
}

pub type Districts {
  pub readonly sizes: Sizes,
  all: List<District> = [],
  vacant: List<DistrictId> = [],
  // Where a district lists its border with another, for each that comes after the searched ones.
  border_places: Map<(DistrictId, DistrictId), u32> = Map(),
}

pub fn Districts.new(full_size: Int) -> Districts { Districts { sizes: Sizes(full_size) } }

// Every district's id is below this.
pub fn Districts.id_count(self) -> Int { @all.size }

pub inline fn Districts.owner(self, id: DistrictId) -> Owner {
  if is_unlisted(id) { return :room(RoomId(Int(id - first_unlisted))) }
  code = @all[id].owner
  if code > 0 { return :room(RoomId(code)) }
  if code != space_code { panic("every district has an owner once the ship is loaded") }
  :space
}

// This is only false while a ship is loading.
pub inline fn Districts.has_owner(self, id: DistrictId) -> Bool {
  is_unlisted(id) or @all[id].owner >= space_code
}

pub inline fn Districts.size(self, id: DistrictId) -> Int { @all[id].size }

inline fn Districts.is_tiny(self, id: DistrictId) -> Bool { @size(id) <= @sizes.tiny }

pub inline fn Districts.is_small(self, id: DistrictId) -> Bool { @size(id) <= @sizes.small }

pub inline fn Districts.has_spare_capacity(self, id: DistrictId) -> Bool {
  @size(id) < @sizes.capacity
}

pub inline fn Districts.volume(self, id: DistrictId) -> Int { @all[id].volume }

pub inline fn Districts.is_on_edge(self, id: DistrictId) -> Bool { @all[id].edge_count > 0 }

pub inline fn Districts.borders(self, id: DistrictId) -> [Border] { @all[id].borders }

// Adds a district that has no pockets yet. Only loading gives it no owner.
pub fn Districts.add(edit self, owner: Owner?) -> DistrictId {
  code = if owner is some(known) { code_of(known) } else { nobody_code }
  id = @vacant.pop() else {
    @all.push(District { owner: code })
    return u32(@all.size - 1)
  }

  @all[id] = District { owner: code }
  id
}

// Whether a listed district is all of a small room.
pub inline fn Districts.can_unlist(self, id: DistrictId) -> Bool {
  @is_small(id) and @borders(id).is_empty() and not @is_on_edge(id)
}

// Removes a district that has no borders.
pub inline fn Districts.remove(edit self, id: DistrictId) {
  @all[id] = District { owner: nobody_code }
  @vacant.push(id)
}

pub inline fn Districts.remove_if_empty(edit self, id: DistrictId) {
  if @all[id].size == 0 { @vacant.push(id) }
}

pub inline fn Districts.count_in(edit self, id: DistrictId, pocket: Outline) {
  edit district = @all[id]
  district.size += 1
  district.volume += u32(pocket.volume)
  district.edge_count += u32(pocket.is_on_edge)
}

pub inline fn Districts.count_out(edit self, id: DistrictId, pocket: Outline) {
  edit district = @all[id]
  district.size -= 1
  district.volume -= u32(pocket.volume)
  district.edge_count -= u32(pocket.is_on_edge)
}

// Counts more links between two districts, or fewer. Those inside a district aren't counted.
pub inline fn Districts.count_links(edit self, a: DistrictId, b: DistrictId, change: Int) {
  if a == b { return }
  @change_border(a, b, change)
  @change_border(b, a, change)
}

fn Districts.change_border(edit self, id: DistrictId, other: DistrictId, change: Int) {
  at = @find_border(id, other)
    else return @add_border(id, Border { other, link_count: u32(change) })
  edit border = @all[id].borders[at]
  border.link_count = u32(border.link_count + change)
  if border.link_count == 0 { @remove_border(id, at) }
}

inline fn Districts.find_border(self, id: DistrictId, other: DistrictId) -> Int? {
  borders = @borders(id)
  at = borders.first_items(searched_borders).find_where(border => border.other == other)
  if at is not none or borders.size <= searched_borders { return at }
  Int(try @border_places.get((id, other)))
}

inline fn Districts.add_border(edit self, id: DistrictId, border: Border) {
  edit borders = @all[id].borders
  if borders.size >= searched_borders { @border_places[(id, border.other)] = u32(borders.size) }
  borders.push(border)
}

// The last border takes its place.
inline fn Districts.remove_border(edit self, id: DistrictId, at: Int) {
  edit borders = @all[id].borders
  last = borders[borders.size - 1]
  gone = borders.swap_remove(at)
  if at >= searched_borders {
    @border_places[(id, last.other)] = u32(at)
    @border_places.swap_remove((id, gone.other))
  } else if borders.size >= searched_borders {
    @border_places.swap_remove((id, last.other))
  }
}

// Only a small district is ever taken in, since each of its pockets has to be relabeled. A tiny one
// may join one that's full, or else that would gather a fringe of them.
pub inline fn Districts.can_take_in(self, id: DistrictId, other: DistrictId) -> Bool {
  if @is_tiny(other) { return @has_spare_capacity(id) }
  @is_small(other) and @size(id) + @size(other) <= @sizes.full
}

// Gives one district all that another had, and removes that one.
pub fn Districts.take_in(edit self, id: DistrictId, gone: DistrictId) {
  while @borders(gone).last() is some(border) {
    Border { other, link_count } = border
    @count_links(id, other, link_count)
    @count_links(gone, other, -Int(link_count))
  }

  before = replace(edit @all[gone], District { owner: nobody_code })
  edit district = @all[id]
  district.size += before.size
  district.volume += before.volume
  district.edge_count += before.edge_count
  @vacant.push(gone)
}

// Gives an owner to a district and to all that it leads to, and returns how many cells changed
// hands. It stops at districts that have that owner already.
pub fn Districts.assign(edit self, start: DistrictId, owner: Owner) -> Int {
  code = code_of(owner)
  if replace(edit @all[start].owner, code) == code { return 0 }
  var pending = List<DistrictId>(), volume = 0, id = start
  loop {
    volume += @volume(id)
    for at in 0..@borders(id).size {
      border = @borders(id)[at]
      if replace(edit @all[border.other].owner, code) != code { pending.push(border.other) }
    }

    id = pending.pop() else return volume
  }
}

// Races from districts that have one owner, and visits those that were reached, as Race.each_node
// does.
pub inline fn Districts.find_pieces(
  edit self,
  seeds: [DistrictId],
  edit race: Race,
  visit: fn(DistrictId, Int, u32?),
) {
  code = @all[seeds[0]].owner
  for seed in seeds {
    if @all[seed].owner == code { @all[seed].owner = nobody_code - race.enter(seed) }
  }

  race.run((edit running, search, id) => {
    if @is_on_edge(id) { return running.escape(search) }
    for at in 0..@borders(id).size {
      border = @borders(id)[at]
      edit mark = @all[border.other].owner
      if mark == code {
        mark = nobody_code - search
        running.reach(search, border.other)
      } else {
        running.meet(search, u32(nobody_code - mark))
      }
    }
  })

  race.each_node((id, piece) => {
    @all[id].owner = code
    visit(id, @volume(id), piece)
  })
}
