// What a table's pages mean, and why each edit changes just the room that it should.
part of room_table

spec fn Page.fits_in(self, entry_count: Int) -> Bool {
  @end() <= entry_count and (@live & ~@stored) == 0
}

spec fn fit_in(pages: [Page], entry_count: Int) -> Bool {
  every page in pages { page.fits_in(entry_count) }
}

spec fn are_in_order(pages: [Page]) -> Bool {
  every j in 0..pages.size {
    every i in 0..j {
      pages[i].number < pages[j].number and pages[i].end() <= pages[j].start
    }
  }
}

spec fn page_index(pages: [Page], id: RoomId) -> Int? {
  pages.find_where(page => page.number == page_number(id))
}

spec fn Page.entry_index(self, k: Int) -> Int? {
  if has_bit(@live, k) { @start + rank(@stored, k) } else { none }
}

spec fn entry_index(pages: [Page], id: RoomId) -> Int? {
  pages[try page_index(pages, id)].entry_index(Int(id) & 63)
}

spec fn room_in(pages: [Page], entries: [Entry], id: RoomId) -> Room? {
  opaque

  claim if result is some(room) { room.id == id }

  (try entries.get(try entry_index(pages, id))).room(id)
}

proof fn entries_are_unshared(pages: [Page], entry_count: Int, id: RoomId) {
  require are_in_order(pages), fit_in(pages, entry_count)
  claim every other: RoomId {
    other == id
      or entry_index(pages, id) is none
      or entry_index(pages, other) != entry_index(pages, id)
  } by {
    two_entries_differ(pages, entry_count, id, other)
  }
}

proof fn two_entries_differ(pages: [Page], entry_count: Int, a: RoomId, b: RoomId) {
  require are_in_order(pages), fit_in(pages, entry_count)
  claim a == b or entry_index(pages, a) is none or entry_index(pages, a) != entry_index(pages, b)

  if page_index(pages, a) is some(i) and page_index(pages, b) is some(j) {
    entry_is_in_page(pages[i], Int(a) & 63)
    entry_is_in_page(pages[j], Int(b) & 63)
    rank_grows(pages[i].stored, Int(a) & 63)
    rank_grows(pages[j].stored, Int(b) & 63)
  }
}

proof fn entry_is_in_page(page: Page, k: Int) {
  require (page.live & ~page.stored) == 0
  claim if page.entry_index(k) is some(at) {
    has_bit(page.stored, k) and page.start <= at < page.end()
  }

  rank_grows(page.stored, 64)
}

proof fn live_id_is_held(pages: [Page], entries: [Entry], id: RoomId) {
  require fit_in(pages, entries.size)
  require page_index(pages, id) is some(at) and (pages[at].live & bit_of(id)) != 0
  claim room_in(pages, entries, id) is not none

  if page_index(pages, id) is some(at) { entry_is_in_page(pages[at], Int(id) & 63) }
}

proof fn same_numbers(before: [Page], after: [Page], id: RoomId) {
  require before.size == after.size,
    every at in 0..after.size { before[at].number == after[at].number }
  claim page_index(before, id) == page_index(after, id)
}

spec fn Page.with_id(self, id: RoomId) -> Page {
  Page { ..self, live: @live | bit_of(id), stored: @stored | bit_of(id) }
}

proof fn adding_to_page(page: Page, entry_count: Int, id: RoomId) {
  require page.fits_in(entry_count), page.stored < bit_of(id)
  claim page.with_id(id).fits_in(entry_count + 1) and page.with_id(id).end() == page.end() + 1
  claim every k in 0..64 {
    page.with_id(id).entry_index(k)
      == if k == Int(id) & 63 { page.end() } else { page.entry_index(k) }
  } by {
    entry_is_in_page(page, k)
  }

  new_top_bit(page.stored, Int(id) & 63)
  prove every k in 0..64 {
    has_bit(page.with_id(id).live, k) == (has_bit(page.live, k) or k == Int(id) & 63)
  }
}

proof fn adding(before: [Page], entry_count: Int, after: [Page], added: RoomId) {
  require are_in_order(before), fit_in(before, entry_count), before.size > 0

  spec last = before[before.size - 1]

  require last.number == page_number(added), last.stored < bit_of(added), last.end() == entry_count
  require after == before.with_item_at(before.size - 1, last.with_id(added))

  claim are_in_order(after) and fit_in(after, entry_count + 1)
  claim every id: RoomId {
    entry_index(after, id) == if id == added { entry_count } else { entry_index(before, id) }
  }

  adding_to_page(last, entry_count, added)
}

proof fn removing(before: [Page], entry_count: Int, after: [Page], gone: RoomId) {
  require are_in_order(before), fit_in(before, entry_count)
  require page_index(before, gone) is some(at)
    and after
      == before.with_item_at(at, Page { ..before[at], live: before[at].live & ~bit_of(gone) })
  claim are_in_order(after) and fit_in(after, entry_count)
  claim every id: RoomId {
    entry_index(after, id) == if id == gone { none } else { entry_index(before, id) }
  } by {
    same_numbers(before, after, id)
  }
}

spec fn is_compacted(page: Page, before: Page) -> Bool {
  page.number == before.number and page.live == before.live and page.stored == before.live
}

spec fn has_same_entries(page: Page, entries: [Entry], other: Page, others: [Entry]) -> Bool {
  opaque
  every k in 0..64 {
    if page.entry_index(k) is some(at) and other.entry_index(k) is some(other_at) {
      entries.get(at) == others.get(other_at)
    }
  }
}

proof fn other_entries_are_ignored(
  page: Page,
  a: [Entry],
  b: [Entry],
  other: Page,
  c: [Entry],
  d: [Entry],
) {
  require has_same_entries(page, a, other, c)
  require (page.live & ~page.stored) == 0, (other.live & ~other.stored) == 0
  require every at in page.start..page.end() { a.get(at) == b.get(at) }
  require every at in other.start..other.end() { c.get(at) == d.get(at) }
  claim has_same_entries(page, b, other, d)

  prove every k in 0..64 {
    if page.entry_index(k) is some(at) { a.get(at) == b.get(at) }
  } by {
    entry_is_in_page(page, k)
  }

  prove every k in 0..64 {
    if other.entry_index(k) is some(at) { c.get(at) == d.get(at) }
  }
}

proof fn compacting(
  before: [Page],
  old_entries: [Entry],
  after: [Page],
  entries: [Entry],
  id: RoomId,
) {
  require before.size == after.size
  require every at in 0..after.size { is_compacted(after[at], before[at]) }
  require every at in 0..after.size {
    has_same_entries(after[at], entries, before[at], old_entries)
  }

  claim room_in(after, entries, id) == room_in(before, old_entries, id)

  same_numbers(before, after, id)
}

// This many pages have had their live entries moved to below kept, and the rest are untouched.
spec fn RoomTable.is_compacted_to(
  self,
  pages: [Page],
  entries: [Entry],
  count: Int,
  kept: Int,
) -> Bool {
  0 <= count <= pages.size
    and pages.size == @pages.size
    and 0 <= kept <= entries.size
    and entries.size == @entries.size
    and (every at in count..pages.size { pages[at] == @pages[at] and kept <= pages[at].start })
    and (every at in kept..entries.size { entries[at] == @entries[at] })
    and (every at in 0..count {
      pages[at].end() <= kept and is_compacted(pages[at], @pages[at])
    })
    and (every j in 0..count {
      every i in 0..j { pages[i].end() <= pages[j].start }
    })
    and every at in 0..count { has_same_entries(pages[at], entries, @pages[at], @entries) }
}

proof fn compacting_a_page(
  start: RoomTable,
  pages: [Page],
  before: [Entry],
  at: Int,
  page: Page,
  after: [Entry],
) {
  require start.is_compacted_to(pages, before, at, page.start), at < pages.size
  require page.end() <= pages[at].end(), is_compacted(page, pages[at])
  require after.size == before.size, has_same_entries(page, after, pages[at], before)
  require every k in 0..after.size { page.start <= k < page.end() or after[k] == before[k] }
  claim start.is_compacted_to(pages.with_item_at(at, page), after, at + 1, page.end())

  first = start.entries
  prove every k in 0..at { has_same_entries(pages[k], after, start.pages[k], first) } by {
    other_entries_are_ignored(pages[k], before, after, start.pages[k], first, first)
  }

  other_entries_are_ignored(page, after, after, pages[at], before, first)
}

proof fn compacting_ends(start: RoomTable, pages: [Page], entries: [Entry], kept: Int) {
  require start.is_compacted_to(pages, entries, pages.size, kept)
  claim are_in_order(pages) and fit_in(pages, kept)
  claim every id: RoomId { room_in(pages, entries[..kept], id) == start.held(id) } by {
    compacting(start.pages, start.entries, pages, entries[..kept], id)
  }

  first = start.entries
  prove every k in 0..pages.size {
    has_same_entries(pages[k], entries[..kept], start.pages[k], first)
  } by {
    other_entries_are_ignored(pages[k], entries, entries[..kept], start.pages[k], first, first)
  }
}

// The ids of this many pages are all below this.
spec fn end_of_ids(pages: [Page], count: Int) -> Int {
  if pages.get(count - 1) is some(page) { page.number * 64 + 64 } else { Int.min_value() }
}

proof fn skipping_to_page(by_id: RoomTable, rooms: [Room], at: Int, limit: Int) {
  require 0 <= at <= by_id.pages.size, by_id.is_listed_by(rooms, end_of_ids(by_id.pages, at))
  require limit
    == if by_id.pages.get(at) is some(page) { page.number * 64 } else { Int.max_value() + 1 }
  claim by_id.is_listed_by(rooms, limit)
}

proof fn id_in_page(pages: [Page], at: Int, id: RoomId) {
  require are_in_order(pages), 0 <= at < pages.size, 0 <= Int(id) - pages[at].number * 64 < 64
  claim entry_index(pages, id) == pages[at].entry_index(Int(id) - pages[at].number * 64)
}

proof fn skipping_in_page(by_id: RoomTable, rooms: [Room], at: Int, from: Int, to: Int) {
  require 0 <= at < by_id.pages.size, 0 <= from <= to <= 64

  spec first = by_id.pages[at].number * 64

  require by_id.is_listed_by(rooms, first + from),
    every k in from..to { not has_bit(by_id.pages[at].live, k) }

  claim by_id.is_listed_by(rooms, first + to)
}

proof fn listing_a_room(by_id: RoomTable, rooms: [Room], at: Int, k: Int, room: Room) {
  require 0 <= at < by_id.pages.size, Int(room.id) == by_id.pages[at].number * 64 + k
  require by_id.pages[at].entry_index(k) is some(index)
    and by_id.entries.get(index) is some(entry)
    and entry.room(room.id) == room
  require by_id.is_listed_by(rooms, Int(room.id))
  claim by_id.is_listed_by(rooms + [room], Int(room.id) + 1)

  id_in_page(by_id.pages, at, room.id)
}
