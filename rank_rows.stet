// A list of ranks that's cut into rows, and can quickly find the first rank of a row. Priorities
// are kept apart from arrivals, so that vector instructions can compare them if they're numbers.

import masks
import ./rank { Rank }

// A row has one bit of a u32 for each rank. Rows of 16 and of 64 were slower on bench/loads.stet.
pub const row_size = 32

const ints_per_cache_line = 8

pub data RankRows<P: Ordered + Owned> { priorities: List<P> = [], arrivals: List<Int> = [] }

pub fn RankRows.new() -> RankRows<P> { RankRows {} }

pub inline fn RankRows.push(edit self, take rank: Rank<P>) {
  @arrivals.push(rank.arrival)
  @priorities.push(take rank.priority)
}

pub inline fn RankRows.pop(edit self) -> Rank<P>? {
  Rank { priority: try @priorities.pop(), arrival: try @arrivals.pop() }
}

// This reads the arrival only for a tie, which usually saves a wait for memory.
pub inline fn RankRows.comes_before(self, at: Int, other: Rank<P>) -> Bool {
  @priorities[at] < other.priority
    or (@priorities[at] == other.priority and @arrivals[at] < other.arrival)
}

// Returns the position in a row of the rank that comes before the rest of that row.
pub inline fn RankRows.first_in(self, row: Int) -> Int {
  find_first(@priorities.chunk(row, row_size), @arrivals.chunk(row, row_size))
}

pub inline fn RankRows.prefetch(self, row: Int) {
  for line in 0..row_size / ints_per_cache_line {
    @priorities.prefetch(row * row_size + line * ints_per_cache_line)
    @arrivals.prefetch(row * row_size + line * ints_per_cache_line)
  }
}

// Each of these loops is vectorized, but one loop that kept the best position so far wouldn't be.
simd fn find_first<P: Ordered + Owned>(priorities: [P], arrivals: [Int]) -> Int {
  require priorities.size == row_size, arrivals.size == row_size

  var lowest: read P = priorities[0]
  for at in 0..row_size {
    lowest = if priorities[at] < lowest { priorities[at] } else { lowest }
  }

  tied = masks.bitmask_x32(at => priorities[at] == lowest)
  if tied.count_ones() == 1 { return tied.trailing_zeros() }

  var earliest = Int.max_value()
  for at in 0..row_size {
    arrival = arrivals[at]
    earliest = min(earliest, if priorities[at] == lowest { arrival } else { Int.max_value() })
  }

  masks.bitmask_x32(at => arrivals[at] == earliest).trailing_zeros()
}
