// Keeps rooms in the order of their ids, and finds one with a single read of memory that isn't
// likely to be cached.
import ./geometry { Cell }
import ./layer { each_bit }
import ./rooms { Air, Room, RoomId }

// A page has a bit for each of 64 ids in a row, and says where their entries start.
type Page { number: Int, start: Int, live: u64 = 0, stored: u64 = 0 }

// No sealed room can have 2^32 cells, since that's all of the largest box.
type Entry { air: Air, volume: u32, x: u32, y: u32, z: u32 }

// A room that's removed leaves its entry behind, until an eighth of the entries are like that.
pub type RoomTable { pages: List<Page> = [], entries: List<Entry> = [], removed_count: Int = 0 }

pub spec fn RoomTable.is_sound(self) -> Bool {
  (every at in 1..@pages.size {
    @pages[at - 1].number < @pages[at].number and @pages[at - 1].end() == @pages[at].start
  })
    and (@pages.first()?.start else 0) == 0
    and @pages.all(page => (page.live & ~page.stored) == 0)
    and @entries.all(entry => entry.volume > 0)
    and @entries.size == @pages.sum(page => page.stored.count_ones())
    and @entries.size == @pages.sum(page => page.live.count_ones()) + @removed_count
}

spec fn Page.end(self) -> Int { @start + @stored.count_ones() }

pub fn RoomTable.new() -> RoomTable { RoomTable {} }

fn page_number(id: RoomId) -> Int { Int(id) >> 6 }

fn bit_of(id: RoomId) -> u64 { u64(1) << (Int(id) & 63) }

inline fn Page.position(self, bit: u64) -> Int { @start + (@stored & (bit -% 1)).count_ones() }

fn Entry.of(room: Room) -> Entry {
  cell = room.cell
  Entry { air: room.air, volume: u32(room.volume), x: u32(cell.x), y: u32(cell.y), z: u32(cell.z) }
}

inline fn Entry.room(self, id: RoomId) -> Room {
  Room { id, volume: Int(@volume), air: @air, cell: Cell(@x, @y, @z) }
}

inline fn RoomTable.find_page(self, id: RoomId) -> Int? {
  number = page_number(id)
  guess = @pages.size - 1 - ((try @pages.last()).number - number)
  if @pages.get(guess)?.number == number { guess } else { @search_for_page(number) }
}

fn RoomTable.search_for_page(self, number: Int) -> Int? {
  at = @pages.partition_point(page => page.number < number)
  if @pages.get(at)?.number == number { at } else { none }
}

inline fn RoomTable.entry(self, id: RoomId) -> edit Entry? {
  page = @pages[try @find_page(id)]
  if (page.live & bit_of(id)) == 0 { return none }
  @entries[page.position(bit_of(id))]
}

pub inline fn RoomTable.get(self, id: RoomId) -> Room? {
  claim if result is some(room) { room.id == id }

  (try @entry(id)).room(id)
}

pub inline fn RoomTable.air_in(self, id: RoomId) -> edit Air? {
  edit entry = @entry(id) else return none
  entry.air
}

pub inline fn RoomTable.resize(edit self, id: RoomId, change: Int) -> Room {
  edit entry = @entry(id) else panic("a room that's resized exists")
  entry.volume = u32(entry.volume + change)
  entry.room(id)
}

// Adds a room, whose id has to be higher than any before it.
pub fn RoomTable.add(edit self, room: Room) {
  (number, bit) = (page_number(room.id), bit_of(room.id))
  if @pages.last() is not some(last) or last.number < number {
    @pages.push(Page { number, start: @entries.size })
  }

  edit page = @pages[@pages.size - 1]
  if page.number != number or page.stored >= bit {
    panic("rooms are added in the order of their ids")
  }

  @entries.push(Entry.of(room))
  page.stored |= bit
  page.live |= bit
}

// Replaces the room that has the same id.
pub inline fn RoomTable.update(edit self, room: Room) {
  edit entry = @entry(room.id) else panic("a room that's updated exists")
  entry = Entry.of(room)
}

pub fn RoomTable.remove(edit self, id: RoomId) {
  edit page = @pages[@find_page(id) else panic("a room that's removed has a page")]
  if (page.live & bit_of(id)) == 0 { panic("a room that's removed exists") }
  page.live &= ~bit_of(id)
  @removed_count += 1
  if @removed_count * 8 > @entries.size { @compact() }
}

// Empty pages are kept until they're half of all, since a page is found fastest if none is missing.
simd fn RoomTable.compact(edit self) {
  var kept = 0
  for edit page in @pages {
    start = kept
    var left = page.live
    while left != 0 {
      bit = left & ~(left - 1)
      @entries[kept] = @entries[page.position(bit)]
      kept += 1
      left ^= bit
    }

    page = Page { ..page, start, stored: page.live }
  }

  @entries.truncate(kept)
  @removed_count = 0
  if @pages.count(page => page.live == 0) * 2 > @pages.size {
    @pages.retain(page => page.live != 0)
  }
}

pub simd fn RoomTable.oldest_first(self) -> List<Room> {
  var rooms = List<Room>()
  rooms.reserve_exact(@entries.size - @removed_count)
  for page in @pages {
    each_bit(page.live, at => {
      rooms.push(@entries[page.position(u64(1) << at)].room(RoomId(page.number * 64 + at)))
    })
  }

  rooms
}
