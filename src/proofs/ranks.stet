// Lemmas about counting a word's set bits, and visiting them from the lowest up.

// How many of the bits below k are set.
pub spec fn rank(word: u64, k: Int) -> Int {
  opaque

  require 0 <= k <= 64
  claim 0 <= result <= 64
  claim if k == 0 { result == 0 }
  claim if k == 64 { result == word.count_ones() }

  if k == 64 { word.count_ones() } else { (word & ((u64(1) << k) -% 1)).count_ones() }
}

// The word without its bits below k.
pub spec fn bits_from(word: u64, k: Int) -> u64 {
  opaque

  require 0 <= k <= 64
  claim if k == 0 { result == word }

  if k == 64 { 0 } else { word & ~((u64(1) << k) -% 1) }
}

pub proof fn rank_steps(word: u64, k: Int) {
  require 0 <= k < 64
  claim rank(word, k + 1) == rank(word, k) + Int(has_bit(word, k))
}

pub proof fn rank_grows(word: u64, k: Int) {
  require 0 <= k <= 64
  decreases k
  claim every j in 0..k {
    if has_bit(word, j) { rank(word, j) < rank(word, k) }
  }

  if k > 0 {
    rank_grows(word, k - 1)
    rank_steps(word, k - 1)
  }
}

proof fn clear_bits_add_nothing(word: u64, from: Int, to: Int) {
  require 0 <= from <= to <= 64, every k in from..to { not has_bit(word, k) }
  decreases to
  claim rank(word, to) == rank(word, from)

  if from < to {
    clear_bits_add_nothing(word, from, to - 1)
    rank_steps(word, to - 1)
  }
}

pub proof fn subset_has_lower_rank(part: u64, whole: u64, k: Int) {
  require 0 <= k <= 64, (part & ~whole) == 0
  decreases k
  claim rank(part, k) <= rank(whole, k)

  if k > 0 {
    subset_has_lower_rank(part, whole, k - 1)
    rank_steps(part, k - 1)
    rank_steps(whole, k - 1)
  }
}

proof fn clearing_the_lowest_bit(word: u64, done: Int, next: Int) {
  require 0 <= done < 64, 0 <= next < 64

  spec left = word & ~((u64(1) << done) -% 1)

  require next == left.trailing_zeros()

  claim (left & (left -% 1))
    == if next == 63 { 0 } else { word & ~((u64(1) << (next + 1)) -% 1) } by bits
}

// One pass of a loop that has visited the bits below done.
pub proof fn next_bit(word: u64, done: Int) {
  require 0 <= done <= 64

  spec left = bits_from(word, done)
  spec next = left.trailing_zeros()
  claim done <= next and (left == 0) == (next == 64)
  claim every k in done..next { not has_bit(word, k) }
  claim rank(word, next) == rank(word, done)
  claim if next < 64 {
    has_bit(word, next) and (left & (left -% 1)) == bits_from(word, next + 1)
  }

  claim if next < 64 { rank(word, next + 1) == rank(word, next) + 1 }

  clear_bits_add_nothing(word, done, next)
  if next < 64 {
    rank_steps(word, next)
    clearing_the_lowest_bit(word, done, next)
  }
}

pub proof fn new_top_bit(word: u64, top: Int) {
  require 0 <= top < 64, word < (u64(1) << top)

  spec after = word | (u64(1) << top)
  claim after.count_ones() == word.count_ones() + 1 and rank(after, top) == word.count_ones()
  claim every k in 0..64 {
    if has_bit(word, k) { k < top and rank(after, k) == rank(word, k) }
  } by {
    higher_bit_is_ignored(word, top, k)
  }
}

proof fn higher_bit_is_ignored(word: u64, top: Int, k: Int) {
  require 0 <= top < 64, 0 <= k < 64
  claim if k < top { rank(word | (u64(1) << top), k) == rank(word, k) }
}
