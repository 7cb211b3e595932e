// Keeps rooms in the order of their ids, and finds one with a single read of memory that isn't
// likely to be cached.
part proofs/room_table

import ./geometry { Cell }
import ./proofs/ranks { bits_from, new_top_bit, next_bit, rank, rank_grows, subset_has_lower_rank }
import ./rooms { Air, Room, RoomId }

type PageNumber = Int where -(1 << 57) <= it < 1 << 57

// A page has a bit for each of 64 ids in a row, and says where their entries start.
type Page { number: PageNumber, start: Size, live: u64 = 0, stored: u64 = 0 }

// No sealed room can have 2^32 cells, since that's all of the largest box.
type StoredVolume = u32 where it >= 1

type Entry { air: Air, volume: StoredVolume, x: u32, y: u32, z: u32 }

// A room that's removed leaves its entry behind, until an eighth of the entries are like that.
pub type RoomTable { pages: List<Page> = [], entries: List<Entry> = [], removed_count: Int = 0 }
  claim are_in_order(@pages) and fit_in(@pages, @entries.size)

// What `get` returns. Unlike code, it's known to have a value for every id.
pub spec fn RoomTable.held(self, id: RoomId) -> Room? { room_in(@pages, @entries, id) }

pub fn RoomTable.new() -> RoomTable {
  claim every id: RoomId { result.held(id) is none }

  RoomTable {}
}

fn page_number(id: RoomId) -> Int { Int(id) >> 6 }

fn bit_of(id: RoomId) -> u64 { u64(1) << (Int(id) & 63) }

fn Page.end(self) -> Int { @start + @stored.count_ones() }

inline fn Page.position(self, bit: u64) -> Int { @start + (@stored & (bit -% 1)).count_ones() }

pub spec fn fits_an_entry(room: Room) -> Bool {
  Cell { x, y, z } = room.cell
  room.volume < 1 << 32 and 0 <= x < 1 << 32 and 0 <= y < 1 << 32 and 0 <= z < 1 << 32
}

fn Entry.of(room: Room) -> Entry {
  cell = room.cell
  Entry { air: room.air, volume: u32(room.volume), x: u32(cell.x), y: u32(cell.y), z: u32(cell.z) }
}

inline fn Entry.room(self, id: RoomId) -> Room {
  Room { id, volume: Int(@volume), air: @air, cell: Cell(@x, @y, @z) }
}

inline fn RoomTable.find_page(self, id: RoomId) -> Int? {
  claim result == page_index(@pages, id)

  number = page_number(id)
  guess = @pages.size - 1 - ((try @pages.last()).number - number)
  if @pages.get(guess)?.number == number { guess } else { @search_for_page(number) }
}

fn RoomTable.search_for_page(self, number: Int) -> Int? {
  claim result == @pages.find_where(page => page.number == number)

  at = @pages.partition_point(page => page.number < number)
  if @pages.get(at)?.number == number { at } else { none }
}

inline fn RoomTable.find_entry(self, id: RoomId) -> Int? {
  claim result == entry_index(@pages, id)
  claim if result is some(at) { 0 <= at < @entries.size }

  page = @pages[try @find_page(id)]
  proof entry_is_in_page(page, Int(id) & 63)
  if (page.live & bit_of(id)) == 0 { none } else { page.position(bit_of(id)) }
}

pub inline fn RoomTable.get(self, id: RoomId) -> Room? {
  claim result == @held(id)
  claim if result is some(room) { room.id == id and fits_an_entry(room) }

  @entries[try @find_entry(id)].room(id)
}

// Adds a room, whose id has to be higher than any before it.
pub fn RoomTable.add(edit self, room: Room) {
  claim every id: RoomId {
    @held(id) == if id == room.id { room } else { (old self).held(id) }
  }

  (number, bit) = (page_number(room.id), bit_of(room.id))
  if @pages.last() is not some(last) or last.number < number { @add_page(number) }
  spec before = self

  edit page = @pages[@pages.size - 1]
  if page.number != number or page.stored >= bit or page.end() != @entries.size {
    panic("rooms are added in the order of their ids")
  }

  @entries.push(Entry.of(room))
  page.stored |= bit
  page.live |= bit
  proof adding(before.pages, before.entries.size, @pages, room.id)
}

fn RoomTable.add_page(edit self, number: Int) {
  proved require every page in @pages { page.number < number }
  claim every id: RoomId { @held(id) == (old self).held(id) }

  @pages.push(Page { number, start: @entries.size })
}

// Replaces the room that has the same id.
pub inline fn RoomTable.update(edit self, room: Room) {
  claim every id: RoomId {
    @held(id) == if id == room.id { room } else { (old self).held(id) }
  }

  proof entries_are_unshared(@pages, @entries.size, room.id)
  @entries[@find_entry(room.id) else panic("a room that's updated exists")] = Entry.of(room)
}

pub fn RoomTable.remove(edit self, gone: RoomId) {
  claim (old self).held(gone) is not none
  claim every id: RoomId {
    @held(id) == if id == gone { none } else { (old self).held(id) }
  }

  edit page = @pages[@find_page(gone) else panic("a room that's removed has a page")]
  if (page.live & bit_of(gone)) == 0 { panic("a room that's removed exists") }
  page.live &= ~bit_of(gone)
  proof live_id_is_held(old @pages, @entries, gone)
  proof removing(old @pages, @entries.size, @pages, gone)
  @removed_count += 1
  if @removed_count * 8 > @entries.size {
    @compact()
    @drop_empty_pages()
  }
}

simd fn RoomTable.compact(edit self) {
  claim every id: RoomId { @held(id) == (old self).held(id) }

  var kept: Size = 0
  for at in 0..@pages.size {
    invariant @pages.size == old @pages.size
      and (old self).is_compacted_to(@pages, @entries, at, kept)

    spec (pages, entries) = (@pages, @entries)
    page = compact_page(edit @entries, @pages[at], kept)
    proof compacting_a_page(old self, pages, entries, at, page, @entries)
    @pages[at] = page
    kept = page.end()
  }

  proof compacting_ends(old self, @pages, @entries, kept)
  @entries.truncate(kept)
  @removed_count = 0
}

// Moves a page's live entries down to start, and returns the page that has just those.
inline fn compact_page(edit entries: List<Entry>, page: Page, start: Size) -> Page {
  proved require start <= page.start and page.fits_in(entries.size)
  claim result.start == start and result.end() <= page.end() and is_compacted(result, page)
  claim entries.size == old entries.size and has_same_entries(result, entries, page, old entries)
  claim every at in 0..entries.size {
    start <= at < result.end() or entries[at] == (old entries)[at]
  }

  var kept: Int = start, left = page.live
  spec var done = 0
  while left != 0 {
    invariant 0 <= done <= 64 and left == bits_from(page.live, done)
    invariant kept == start + rank(page.live, done) and entries.size == old entries.size
    invariant every at in 0..entries.size { start <= at < kept or entries[at] == (old entries)[at] }
    invariant every k in 0..done {
      if has_bit(page.live, k) {
        entries.get(start + rank(page.live, k))
          == (old entries).get(page.start + rank(page.stored, k))
      }
    }

    next = left.trailing_zeros()
    proof next_bit(page.live, done)
    proof subset_has_lower_rank(page.live, page.stored, next)
    proof rank_grows(page.live, next)
    entries[kept] = entries[page.position(u64(1) << next)]
    kept += 1
    left &= left - 1
    spec done = next + 1
  }

  proof next_bit(page.live, done)
  Page { ..page, start, stored: page.live }
}

// Empty pages are kept until they're half of all, since a page is found fastest if none is missing.
fn RoomTable.drop_empty_pages(edit self) {
  claim every id: RoomId { @held(id) == (old self).held(id) }

  if @pages.count(page => page.live == 0) * 2 > @pages.size {
    @pages.retain(page => page.live != 0)
    prove every id: RoomId { entry_index(@pages, id) == entry_index(old @pages, id) }
  }
}

pub simd fn RoomTable.oldest_first(self) -> List<Room> {
  claim @is_listed_by(result, Int.max_value() + 1)

  var rooms = List<Room>()
  rooms.reserve_exact(@entries.size - @removed_count)
  for at, page in @pages {
    invariant @is_listed_by(rooms, end_of_ids(@pages, at))

    proof skipping_to_page(self, rooms, at, page.number * 64)
    var left = page.live
    spec var done = 0
    while left != 0 {
      invariant 0 <= done <= 64 and left == bits_from(page.live, done)
      invariant @is_listed_by(rooms, page.number * 64 + done)

      next = left.trailing_zeros()
      room = @entries[page.position(u64(1) << next)].room(RoomId(page.number * 64 + next))
      proof next_bit(page.live, done)
      proof skipping_in_page(self, rooms, at, done, next)
      proof listing_a_room(self, rooms, at, next, room)
      rooms.push(room)
      left &= left - 1
      spec done = next + 1
    }

    proof next_bit(page.live, done)
    proof skipping_in_page(self, rooms, at, done, 64)
  }

  proof skipping_to_page(self, rooms, @pages.size, Int.max_value() + 1)
  rooms
}

// Whether these are just the table's rooms whose ids are below a limit, in the order of their ids.
pub spec fn RoomTable.is_listed_by(self, rooms: [Room], limit: Int) -> Bool {
  opaque

  (every j in 0..rooms.size {
    every i in 0..j { Int(rooms[i].id) < Int(rooms[j].id) }
  })
    and (every room in rooms { Int(room.id) < limit and @held(room.id) == room })
    and every id: RoomId {
      if Int(id) < limit and @held(id) is some(room) { rooms.has(room) }
    }
}
