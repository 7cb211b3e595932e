// The links between pockets. Two in neighboring chunks are linked when their face masks overlap.
part of pockets

// A chunk keeps its ends of its pockets' links, in no order. From its lowest bit up, an end has:
// - 6 low bits of the number next door, 3 for the side, and 6 low bits of its own pocket's number
// - a bit that's always set
// - 5 high bits of the number next door, and 5 of its own.
// So an end nearly always fits in half a word, and then it may share one with another.
pub type End = u32

const end_flag: u32 = 1 << 15
const side_bits: u32 = 7 << 6
const own_bits: u32 = 0x3e0_fe00
const all_bits: u32 = 0xffff_ffff

inline fn end_from(id: PocketId) -> End {
  ((number_of(id) & 63) << 9) | end_flag | ((number_of(id) >> 6) << 21)
}

pub inline fn end_between(from: PocketId, side: Side, to: PocketId) -> End {
  end_from(from) | (u32(Int(side)) << 6) | (number_of(to) & 63) | ((number_of(to) >> 6) << 16)
}

inline fn is_pair(word: u32) -> Bool { (word >> 31) != 0 }

inline fn first_end(word: u32) -> End {
  if is_pair(word) { word & 0xffff } else { word }
}

inline fn Pockets.far_pocket(self, chunk: ChunkId, end: End) -> PocketId {
  pocket_id(u32(chunk + @steps[(end >> 6) & 7]), (end & 63) | ((end >> 10) & (31 << 6)))
}

// Returns the side of one pocket's chunk that has another's.
pub inline fn Pockets.side_between(self, from: PocketId, to: PocketId) -> Side {
  step = Int(chunk_of(to)) - chunk_of(from)
  axis = Int(step.abs() == @steps[3]) + 2 * Int(step.abs() == @steps[5])
  Side.all[2 * axis + Int(step > 0)]
}

// Returns a bit for each end in a group that agrees with wanted in some bits. The first ends of its
// words come before the second ones.
inline fn Pockets.matching_ends(self, shelf: Shelf, offset: Int, wanted: End, bits: u32) -> u64 {
  group = @shelves.words[shelf.links_start() + offset..][..group_size]
  used = group_bits(shelf.link_words - offset)
  firsts = masks.bitmask_x32(k => (first_end(group[k]) & bits) == wanted) & used
  seconds = masks.bitmask_x32(k => ((group[k] >> 16) & bits) == wanted) & used
  u64(firsts) | (u64(seconds) << 32)
}

// Returns the end that a bit from matching_ends stands for.
inline fn Pockets.end_at(self, group_start: Int, bit: Int) -> End {
  first_end(@shelves.words[group_start + (bit & 31)] >> ((bit & 32) >> 1))
}

// Visits each end in a chunk that matches, along with its word's place.
inline fn Pockets.each_end(self, chunk: ChunkId, wanted: End, bits: u32, visit: fn(Int, End)) {
  shelf = @shelves.of(chunk)
  for offset in 0..shelf.link_words by group_size {
    start = shelf.links_start() + offset
    each_bit(
      @matching_ends(shelf, offset, wanted, bits),
      k => visit(start + (k & 31), @end_at(start, k)),
    )
  }
}

// Visits each pocket that's linked to one. This should be called from a `simd fn`.
pub inline fn Pockets.each_linked(self, id: PocketId, visit: fn(PocketId)) {
  @each_end(chunk_of(id), end_from(id), own_bits, (_, end) => visit(@far_pocket(chunk_of(id), end)))
}

pub simd fn Pockets.linked(self, id: PocketId) -> List<PocketId> {
  var others = List<PocketId>()
  @each_linked(id, other => others.push(other))
  others
}

pub inline fn Pockets.linked_toward(self, id: PocketId, side: Side) -> List<PocketId> {
  var others = List<PocketId>()
  @each_end(chunk_of(id), end_between(id, side, 0), own_bits | side_bits, (_, end) => {
    others.push(@far_pocket(chunk_of(id), end))
  })

  others
}

// Visits each pocket that's linked to one, and lets its district be changed.
pub inline fn Pockets.edit_linked(edit self, id: PocketId, visit: fn(PocketId, edit DistrictId)) {
  shelf = @shelves.of(chunk_of(id))
  for offset in 0..shelf.link_words by group_size {
    each_bit(@matching_ends(shelf, offset, end_from(id), own_bits), k => {
      next = @far_pocket(chunk_of(id), @end_at(shelf.links_start() + offset, k))
      @prefetch_all(chunk_of(next))
      visit(next, edit @district(next))
    })
  }
}

inline fn Pockets.find_end(self, chunk: ChunkId, end: End) -> Int? {
  var found: Int? = none
  @each_end(chunk, end, all_bits, (at, _) => { found = at })
  found
}

// Links two pockets, and returns false if they were linked already.
pub simd fn Pockets.link(edit self, a: PocketId, b: PocketId) -> Bool {
  side = @side_between(a, b)
  if @find_end(chunk_of(a), end_between(a, side, b)) is not none { return false }
  @add_end(chunk_of(a), end_between(a, side, b))
  @add_end(chunk_of(b), end_between(b, opposite(side), a))
  true
}

// Returns how many words a chunk's ends are likely to take.
fn words_for_ends(ends: Int, pockets: Int) -> Int {
  if pockets > 64 { ends } else { ends.ceil_div(2) }
}

// Gives a chunk that has no links its ends of some. The caller has to stock their far ends too.
pub simd fn Pockets.stock_ends(edit self, chunk: ChunkId, ends: [End]) {
  shelf = @shelves.of(chunk)
  var done = 0
  for edit word in @shelves.words[shelf.links_start()..][..shelf.link_words] {
    if done + 2 > ends.size or (ends[done] | ends[done + 1]) > 0xffff { break }
    word = (ends[done] << 16) | ends[done + 1]
    done += 2
  }

  for end in ends[done..] { @add_end(chunk, end) }
}

inline fn Pockets.add_end(edit self, chunk: ChunkId, end: End) {
  shelf = @shelves.of(chunk)
  most: u32 = if end <= 0xffff { 0xffff } else { 0 }
  for offset in 0..shelf.link_words by group_size {
    edit group = @shelves.words[shelf.links_start() + offset..][..group_size]
    roomy = masks.bitmask_x32(k => group[k] <= most) & group_bits(shelf.link_words - offset)
    if roomy == 0 { continue }
    edit word = group[roomy.trailing_zeros()]
    word = (word << 16) | end
    return
  }

  @shelves.grow(chunk, 0, 1)
  @shelves.words[@shelves.of(chunk).links_start() + shelf.link_words] = end
}

pub simd fn Pockets.unlink(edit self, a: PocketId, b: PocketId) {
  side = @side_between(a, b)
  @remove_end(chunk_of(a), end_between(a, side, b))
  @remove_end(chunk_of(b), end_between(b, opposite(side), a))
}

inline fn Pockets.remove_end(edit self, chunk: ChunkId, end: End) {
  at = @find_end(chunk, end) else panic("a link is listed at both of its ends")
  edit word = @shelves.words[at]
  word = if is_pair(word) { (word >> 16) ^ (word & 0xffff) ^ end } else { 0 }
}
