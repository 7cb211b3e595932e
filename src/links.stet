// The links between pockets. Two in neighboring chunks are linked when their face masks overlap.
import masks
import ./geometry { Side }
import ./grid { ChunkId, Grid }
import ./layer { each_bit }
import ./pockets { PocketId, chunk_of, number_bits, number_of, pocket_id }
import ./shelves { Shelves, group_size }

// A chunk lists its ends of its pockets' links, in no order. An end has the number of the pocket,
// then three bits for the side, and then the number of the pocket next door.
type End = u32

const own_number_shift = number_bits + 3

pub type Links {
  steps: [Int; 6],  // What a step toward each side adds to a chunk's id.
  shelves: Shelves,
  ends: List<End> = [],
}

pub fn Links.new(grid: Grid) -> Links {
  Links { steps: grid.chunk_steps(), shelves: Shelves(grid.chunk_count()) }
}

inline fn Links.end(self, from: PocketId, to: PocketId) -> End {
  step = Int(chunk_of(to)) - chunk_of(from)
  var side: u32 = 0
  for k in 1..6 {
    side = if @steps[k] == step { u32(k) } else { side }
  }

  (number_of(from) << own_number_shift) | (side << number_bits) | number_of(to)
}

// Visits the place in the list of each end in a chunk that passes a test.
inline fn Links.each_where(self, chunk: ChunkId, test: fn(End) -> Bool, visit: fn(Int)) {
  shelf = @shelves.of(chunk)
  for offset in 0..shelf.size by group_size {
    group = @ends[shelf.start + offset..][..group_size]
    passed = masks.bitmask_x32(k => test(group[k])) & shelf.used_bits(offset)
    each_bit(passed, k => visit(shelf.start + offset + k))
  }
}

// Visits each pocket that's linked to one. This should be called from a `simd fn`.
pub inline fn Links.each(self, id: PocketId, visit: fn(PocketId)) {
  @each_where(
    chunk_of(id),
    end => (end >> own_number_shift) == number_of(id),
    at => {
      end = @ends[at]
      visit(pocket_id(u32(chunk_of(id) + @steps[(end >> number_bits) & 7]), number_of(end)))
    },
  )
}

pub inline fn Links.prefetch(self, chunk: ChunkId) {
  start = Int(@shelves.of(chunk).start)
  for line in 0..3 { @ends.prefetch(start + line * 16) }
}

pub simd fn Links.list(self, id: PocketId) -> List<PocketId> {
  var others = List<PocketId>()
  @each(id, other => others.push(other))
  others
}

// Returns the pockets on one side that are linked to a pocket.
pub inline fn Links.toward(self, id: PocketId, side: Side) -> List<PocketId> {
  var others = List<PocketId>()
  @each_where(
    chunk_of(id),
    end => (end >> number_bits) == ((number_of(id) << 3) | u32(Int(side))),
    at => others.push(pocket_id(u32(chunk_of(id) + @steps[Int(side)]), number_of(@ends[at]))),
  )

  others
}

inline fn Links.find(self, from: PocketId, to: PocketId) -> Int? {
  wanted = @end(from, to)
  var found: Int? = none
  @each_where(chunk_of(from), end => end == wanted, at => { found = at })
  found
}

// Links two pockets, and returns false if they were linked already.
pub simd fn Links.add(edit self, a: PocketId, b: PocketId) -> Bool {
  if @find(a, b) is not none { return false }
  @add_end(a, b)
  @add_end(b, a)
  true
}

inline fn Links.add_end(edit self, from: PocketId, to: PocketId) {
  if @shelves.push(chunk_of(from)) is some(move) { move.apply(edit @ends, 0) }
  @ends[@last_place(chunk_of(from))] = @end(from, to)
}

pub simd fn Links.remove(edit self, a: PocketId, b: PocketId) {
  @remove_end(a, b)
  @remove_end(b, a)
}

inline fn Links.remove_end(edit self, from: PocketId, to: PocketId) {
  at = @find(from, to) else panic("a link is listed at both of its ends")
  @ends[at] = @ends[@last_place(chunk_of(from))]
  @shelves.pop(chunk_of(from))
}

inline fn Links.last_place(self, chunk: ChunkId) -> Int {
  shelf = @shelves.of(chunk)
  Int(shelf.start) + shelf.size - 1
}
