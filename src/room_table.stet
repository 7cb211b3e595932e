// Keeps rooms in the order of their ids, and finds one with a single read of memory that isn't
// likely to be cached.
import ./geometry { Cell }
import ./rooms { Air, Room, RoomId }

// A page has the rooms of 64 ids in a row, with a bit for each id. A room that's removed leaves its
// entry behind, until half of the page's entries are like that.
type Page { live: u64 = 0, stored: u64 = 0, entries: List<Entry> = [] }
  tested claim (@live & ~@stored) == 0 and @entries.size == @stored.count_ones()

// No sealed room can have 2^32 cells, since that's all of the largest box.
type Entry { air: Air, volume: u32, x: u32, y: u32, z: u32 }

pub type RoomTable { pages: Map<Int, Page> = Map() }

pub fn RoomTable.new() -> RoomTable { RoomTable {} }

fn page_number(id: RoomId) -> Int { Int(id) >> 6 }

fn bit_of(id: RoomId) -> u64 { u64(1) << (Int(id) & 63) }

fn Page.position(self, bit: u64) -> Int { (@stored & (bit -% 1)).count_ones() }

fn Entry.of(room: Room) -> Entry {
  cell = room.cell
  Entry { air: room.air, volume: u32(room.volume), x: u32(cell.x), y: u32(cell.y), z: u32(cell.z) }
}

inline fn Entry.room(self, id: RoomId) -> Room {
  Room { id, volume: Int(@volume), air: @air, cell: Cell(@x, @y, @z) }
}

inline fn RoomTable.entry(self, id: RoomId) -> edit Entry? {
  edit page = @pages.get(page_number(id)) else return none
  if (page.live & bit_of(id)) == 0 { return none }
  page.entries[page.position(bit_of(id))]
}

pub inline fn RoomTable.get(self, id: RoomId) -> Room? {
  claim if result is some(room) { room.id == id }

  (try @entry(id)).room(id)
}

pub inline fn RoomTable.air_in(self, id: RoomId) -> edit Air? {
  edit entry = @entry(id) else return none
  entry.air
}

pub inline fn RoomTable.resize(edit self, id: RoomId, change: Int) -> Room {
  edit entry = @entry(id) else panic("a room that's resized exists")
  entry.volume = u32(entry.volume + change)
  entry.room(id)
}

// Adds a room, whose id has to be higher than any before it.
pub fn RoomTable.add(edit self, room: Room) {
  edit page = @pages.get_or_insert(page_number(room.id), Page {})
  bit = bit_of(room.id)
  if page.stored >= bit { panic("rooms are added in the order of their ids") }
  page.entries.push(Entry.of(room))
  page.stored |= bit
  page.live |= bit
}

// Replaces the room that has the same id.
pub inline fn RoomTable.update(edit self, room: Room) {
  edit entry = @entry(room.id) else panic("a room that's updated exists")
  entry = Entry.of(room)
}

pub fn RoomTable.remove(edit self, id: RoomId) {
  edit page = @pages.get(page_number(id)) else panic("a room that's removed exists")
  page.live &= ~bit_of(id)
  if page.live == 0 {
    _ = @pages.swap_remove(page_number(id))
  } else if page.live.count_ones() * 2 <= page.entries.size {
    var kept = List<Entry>()
    kept.reserve_exact(page.live.count_ones())
    page.each_entry((_, entry) => kept.push(entry))
    page = Page { live: page.live, stored: page.live, entries: kept }
  }
}

pub fn RoomTable.oldest_first(self) -> List<Room> {
  var rooms = List<Room>(), numbers = @pages.keys()
  numbers.sort_by_int(number => number)
  rooms.reserve_exact(numbers.sum(number => @pages[number].live.count_ones()))
  for number in numbers {
    @pages[number].each_entry((at, entry) => rooms.push(entry.room(RoomId(number * 64 + at))))
  }

  rooms
}

// Visits each live entry, with the place of its bit.
inline fn Page.each_entry(self, visit: fn(Int, Entry)) {
  var left = @live
  while left != 0 {
    at = left.trailing_zeros()
    visit(at, @entries[@position(u64(1) << at)])
    left &= left - 1
  }
}
