// Finds out whether a cut has left a graph in pieces.
//
// A search starts from each node around the cut, and they take turns to visit more. Searches that
// meet become one, and a search that runs out of nodes has found an enclosed piece. Once a single
// search is left, it must be in all the rest, so it needn't finish. That way the work depends on
// the smaller pieces, or the shortest way round the cut, and not on the graph's size.
//
// The caller has the graph, and marks each node with the number of the search that reached it.

// A node that a search has reached. Those that it hasn't yet left are chained together.
type Visit { node: u32, search: u32, next: u32 = no_visit }

const no_visit: u32 = 0xffff_ffff

type Search {
  leader: u32,  // The search that this one has joined, or else its own number.
  first_pending: u32 = no_visit,
  last_pending: u32 = no_visit,
  piece: u32? = none,
}

// This search stands for the space outside the box. It visits nothing, and never runs out.
const outside: u32 = 0

// A small piece is usually found in one turn, so start with the seed that's likeliest to be in one.
const turn_length = 16

// Its lists are kept from one race to the next.
pub type Race {
  visits: List<Visit> = [],
  searches: List<Search> = [],
  turns: List<u32> = [],
  running: Int = 0,
  is_outside_involved: Bool = false,
}

pub fn Race.new() -> Race { Race {} }

// If the cut took nothing from the edge, some seed still leads there. If it did, maybe none does.
pub fn Race.reset(edit self, was_on_edge: Bool) {
  @visits.clear()
  @searches.clear()
  @turns.clear()
  @searches.push(Search { leader: outside })
  @is_outside_involved = was_on_edge
  @running = Int(was_on_edge)
}

// Starts a search, and returns its number.
pub inline fn Race.enter(edit self, seed: u32) -> u32 {
  search = u32(@searches.size)
  @searches.push(Search { leader: search })
  @turns.push(search)
  @running += 1
  @reach(search, seed)
  search
}

// Runs the race. For each neighbor of a node, explore has to call reach or meet.
pub inline fn Race.run(edit self, explore: fn(edit Race, u32, u32)) {
  var turn = 0
  while @running > 1 {
    search = @turns[turn]
    turn += 1
    var steps = 0
    while @running > 1 and @is_running(search) and steps < turn_length {
      visit = @visits[@searches[search].first_pending]
      @searches[search].first_pending = visit.next
      explore(edit self, search, visit.node)
      if @is_enclosed(search) { @running -= 1 }
      steps += 1
    }

    if @is_running(search) { @turns.push(search) }
  }
}

inline fn Race.is_running(self, search: u32) -> Bool {
  @searches[search].leader == search and @searches[search].first_pending != no_visit
}

inline fn Race.is_enclosed(self, search: u32) -> Bool {
  @searches[search].leader == search and @searches[search].first_pending == no_visit
}

// Gives a search a node that none has reached.
pub inline fn Race.reach(edit self, search: u32, node: u32) {
  at = u32(@visits.size)
  @visits.push(Visit { node, search })
  @add_pending(search, at, at)
}

inline fn Race.add_pending(edit self, search: u32, first: u32, last: u32) {
  edit pending = @searches[search]
  if pending.first_pending == no_visit {
    pending.first_pending = first
  } else {
    @visits[pending.last_pending].next = first
  }

  pending.last_pending = last
}

// Notes that a search has come to a node that has a mark.
pub inline fn Race.meet(edit self, search: u32, marker: u32) {
  if marker == search or @searches[search].leader == outside { return }
  other = @leader_of(marker)
  if other == outside {
    @escape(search)
  } else if other != search {
    @add_pending(search, @searches[other].first_pending, @searches[other].last_pending)
    @searches[other].leader = search
    @running -= 1
  }
}

// Notes that a search has come to the edge of the box.
pub fn Race.escape(edit self, search: u32) {
  @searches[search].leader = outside
  if @is_outside_involved { @running -= 1 }
  @is_outside_involved = true
}

fn Race.leader_of(edit self, search: u32) -> u32 {
  var at = search
  while @searches[at].leader != at {
    @searches[at].leader = @searches[@searches[at].leader].leader
    at = @searches[at].leader
  }

  at
}

// Visits every node that was reached, starting with the seeds, along with the number of the
// enclosed piece that it's in. Pieces are numbered from 0, as they first come up.
pub inline fn Race.each_node(edit self, visit: fn(u32, u32?)) {
  var piece_count: u32 = 0
  for at in 0..@visits.size {
    leader = @leader_of(@visits[at].search)
    if leader != outside and @is_enclosed(leader) and @searches[leader].piece is none {
      @searches[leader].piece = piece_count
      piece_count += 1
    }

    visit(@visits[at].node, @searches[leader].piece)
  }
}
