// A breadth-first search that can tell how it got to where it is. The caller has the graph.

type Step { node: u32, came_from: u32 }

pub type Sweep { steps: List<Step>, at: u32 = 0 }

pub fn Sweep.new(start: u32) -> Sweep { Sweep { steps: [Step { node: start, came_from: 0 }] } }

pub inline fn Sweep.here(self) -> u32 { @steps[@at].node }

pub inline fn Sweep.previous(self) -> u32 { @steps[@steps[@at].came_from].node }

// Adds a neighbor of the current node, if it's new. That's hard to predict, so there's no branch.
pub inline fn Sweep.reach(edit self, node: u32, is_new: Bool) {
  @steps.push(Step { node, came_from: @at })
  @steps.truncate(@steps.size - 1 + Int(is_new))
}

// Whether there's no node to move on to.
pub inline fn Sweep.is_finished(self) -> Bool { @at == @steps.size - 1 }

pub inline fn Sweep.move_on(edit self) {
  if @is_finished() { panic("a sweep has a node to move on to") }
  @at += 1
}

// Returns the nodes from the start to here.
pub fn Sweep.route(self) -> List<u32> {
  var route: List<u32> = [@here()], at = @at
  while at != 0 {
    at = @steps[at].came_from
    route.push(@steps[at].node)
  }

  route.reverse()
  route
}

// A set of numbers below a limit.
pub type Flags { words: List<u64> }

pub fn Flags.new(limit: Int) -> Flags { Flags { words: List.filled(limit / 64 + 1, 0) } }

// Returns whether the number is new to the set.
pub inline fn Flags.add(edit self, number: Int) -> ignorable Bool {
  bit = u64(1) << (number & 63)
  edit word = @words[number >> 6]
  (replace(edit word, word | bit) & bit) == 0
}
