// Keeps rooms in the order of their ids, and finds one with a single read of memory that isn't
// likely to be cached.
import hint
import ./geometry { Cell }
import ./rooms { Air, Room, RoomId }

// A page has the rooms of 64 ids in a row, with a bit for each id and an entry for each room.
type Page { number: Int, live: u64 = 0, entries: List<Entry> = [] }
  tested claim @entries.size == @live.count_ones()

// No sealed room can have 2^32 cells, since that's all of the largest box.
type Entry { air: Air, volume: u32, x: u32, y: u32, z: u32 }

// Pages that have no rooms left are kept until they're half of all, so the numbers seldom have
// gaps.
pub type RoomTable { pages: List<Page> = [], empty_count: Int = 0 }

pub fn RoomTable.new() -> RoomTable { RoomTable {} }

fn page_number(id: RoomId) -> Int { Int(id) >> 6 }

fn bit_of(id: RoomId) -> u64 { u64(1) << (Int(id) & 63) }

inline fn Page.position(self, bit: u64) -> Int { (@live & (bit -% 1)).count_ones() }

fn Entry.of(room: Room) -> Entry {
  cell = room.cell
  Entry { air: room.air, volume: u32(room.volume), x: u32(cell.x), y: u32(cell.y), z: u32(cell.z) }
}

inline fn Entry.room(self, id: RoomId) -> Room {
  Room { id, volume: Int(@volume), air: @air, cell: Cell(@x, @y, @z) }
}

inline fn RoomTable.find_page(self, id: RoomId) -> Int? {
  number = page_number(id)
  guess = @pages.size - 1 - ((try @pages.last()).number - number)
  if @pages.get(guess)?.number == number { guess } else { @search_for_page(number) }
}

fn RoomTable.search_for_page(self, number: Int) -> Int? {
  hint.no_inline()
  at = @pages.partition_point(page => page.number < number)
  if @pages.get(at)?.number == number { at } else { none }
}

inline fn RoomTable.entry(self, id: RoomId) -> edit Entry? {
  edit page = @pages[try @find_page(id)]
  if (page.live & bit_of(id)) == 0 { return none }
  page.entries[page.position(bit_of(id))]
}

pub inline fn RoomTable.get(self, id: RoomId) -> Room? {
  claim if result is some(room) { room.id == id }

  (try @entry(id)).room(id)
}

pub inline fn RoomTable.air_in(self, id: RoomId) -> edit Air? {
  edit entry = @entry(id) else return none
  entry.air
}

pub inline fn RoomTable.resize(edit self, id: RoomId, change: Int) -> Room {
  edit entry = @entry(id) else panic("a room that's resized exists")
  entry.volume = u32(entry.volume + change)
  entry.room(id)
}

// Adds a room, whose id has to be higher than any before it.
pub fn RoomTable.add(edit self, room: Room) {
  (number, bit) = (page_number(room.id), bit_of(room.id))
  if @pages.last() is not some(last) or last.number < number {
    @pages.push(Page { number })
    @empty_count += 1
  }

  edit page = @pages[@pages.size - 1]
  if page.number != number or page.live >= bit {
    panic("rooms are added in the order of their ids")
  }

  if page.live == 0 { @empty_count -= 1 }
  page.entries.push(Entry.of(room))
  page.live |= bit
}

// Replaces the room that has the same id.
pub inline fn RoomTable.update(edit self, room: Room) {
  edit entry = @entry(room.id) else panic("a room that's updated exists")
  entry = Entry.of(room)
}

pub simd fn RoomTable.remove(edit self, id: RoomId) {
  edit page = @pages[@find_page(id) else panic("a room that's removed has a page")]
  if (page.live & bit_of(id)) == 0 { panic("a room that's removed exists") }
  _ = page.entries.remove(page.position(bit_of(id)))
  page.live &= ~bit_of(id)
  if page.entries.size % 16 == 0 { page.entries.shrink_to_fit() }
  if page.live != 0 { return }
  @empty_count += 1
  if @empty_count * 2 > @pages.size {
    @pages.retain(each => each.live != 0)
    @empty_count = 0
  }
}

pub simd fn RoomTable.oldest_first(self) -> List<Room> {
  var rooms = List<Room>()
  rooms.reserve_exact(@pages.sum(page => page.entries.size))
  for at, page in @pages {
    if @pages.get(at + 4) is some(ahead) {
      for entry in 0..ahead.entries.size by 2 { ahead.entries.prefetch(entry) }
    }

    var left = page.live
    for entry in page.entries {
      rooms.push(entry.room(RoomId(page.number * 64 + left.trailing_zeros())))
      left &= left - 1
    }
  }

  rooms
}
