// Gives each chunk a stretch of one long list, which takes far less memory than a list for each.
import ./grid { ChunkId }

// A shelf is searched this many items at a time, so the list has to run that far past its last one.
pub const group_size = 32

pub data Shelf { start: u32 = 0, size: u16 = 0, capacity: u16 = 0 }

// The items of a shelf that was full have to be copied to its new place.
pub data Move { from: Int, to: Int, size: Int, list_size: Int }

pub type Shelves {
  of_chunk: List<Shelf>,
  pub readonly list_size: Int = group_size,
  vacant_by_capacity: Map<u16, List<u32>> = Map(),
}

pub fn Shelves.new(chunk_count: Int) -> Shelves {
  Shelves { of_chunk: List.filled(chunk_count, Shelf {}) }
}

pub inline fn Shelves.of(self, chunk: ChunkId) -> Shelf { @of_chunk[chunk] }

// Returns a bit for each item of a shelf's group that's in use. The group begins at offset.
pub inline fn Shelf.used_bits(self, offset: Int) -> u32 {
  u32((1 << min(@size - offset, group_size)) - 1)
}

// Starts to fetch both ends of a shelf, which is usually all of it.
pub inline fn Shelf.prefetch<T>(self, items: [T]) {
  items.prefetch(@start)
  items.prefetch(Int(@start) + @size - 1)
}

// Adds a place at the end of a chunk's shelf, which may have to move.
pub inline fn Shelves.push(edit self, chunk: ChunkId) -> Move? {
  shelf = @of_chunk[chunk]
  move = if shelf.size == shelf.capacity { @make_room(chunk, shelf.size + 1) } else { none }
  @of_chunk[chunk].size += 1
  move
}

pub inline fn Shelves.pop(edit self, chunk: ChunkId) { @of_chunk[chunk].size -= 1 }

// Capacities have four significant bits, so there are few of them, and a stretch that one chunk
// leaves soon suits another.
fn Shelves.make_room(edit self, chunk: ChunkId, size: Int) -> Move {
  capacity = u16(size.round_up(1 << max(size.bit_width() - 4, 1)))
  start = @vacant_by_capacity.get_or_insert(capacity, []).pop() else {
    @list_size += capacity
    return @move(chunk, u32(@list_size - capacity - group_size), capacity)
  }

  @move(chunk, start, capacity)
}

fn Shelves.move(edit self, chunk: ChunkId, start: u32, capacity: u16) -> Move {
  before = @of_chunk[chunk]
  if before.capacity > 0 {
    @vacant_by_capacity.get_or_insert(before.capacity, []).push(before.start)
  }

  @of_chunk[chunk] = Shelf { ..before, start, capacity }
  Move { from: before.start, to: start, size: before.size, list_size: @list_size }
}

pub fn Move.apply<T: Plain>(self, edit items: List<T>, filler: T) {
  items.grow_to(@list_size, filler)
  items.copy_items(@from, @to, @size)
}
