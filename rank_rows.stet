// A list of ranks that's cut into rows, and can quickly find the first rank of a row. Priorities
// are kept apart from arrivals, so that vector instructions can compare them if they're numbers.

import masks
import ./rank {
  Rank, have_one_order, is_first, lowest_comes_first, three_priorities_compare,
  two_priorities_compare,
}

// A row has one bit of a u32 for each rank. Rows of 16 and of 64 were slower on bench/loads.stet.
pub const row_size = 32

const ints_per_cache_line = 8

pub data RankRows<P: Ordered + Owned> { priorities: List<P> = [], arrivals: List<Int> = [] }

pub fn RankRows.new() -> RankRows<P> { RankRows {} }

// Moves the first `row_size` of `ranks` into a new row.
pub fn RankRows.push_row(edit self, edit ranks: List<Rank<P>>) {
  require ranks.size >= row_size, @priorities.size == @arrivals.size
  spec start = old @priorities.size

  claim @priorities.size == @arrivals.size == start + row_size
  claim identical(ranks, (old ranks)[row_size..])
  claim @starts_with(old self)
  claim every at in start..start + row_size { @holds(at, (old ranks)[at - start]) }

  // A rank can't be copied, and is only cheap to move out of the end of a list.
  ranks.reverse()
  for moved in 0..row_size {
    invariant @priorities.size == @arrivals.size == start + moved

    Rank { priority, arrival } = ranks.pop() else panic("there are enough for a row")
    @priorities.push(priority)
    @arrivals.push(arrival)
  }

  ranks.reverse()
}

// Moves the last row into `ranks`.
pub fn RankRows.pop_row(edit self, edit ranks: List<Rank<P>>) {
  require ranks.is_empty(), @priorities.size == @arrivals.size >= row_size
  spec end = old @priorities.size

  claim @priorities.size == @arrivals.size == end - row_size and ranks.size == row_size
  claim (old self).starts_with(self)
  claim every at in 0..row_size { (old self).holds(end - row_size + at, ranks[at]) }

  for moved in 0..row_size {
    invariant @priorities.size == @arrivals.size == end - moved and ranks.size == moved
    invariant every at in 0..moved { (old self).holds(end - 1 - at, ranks[at]) }

    priority = @priorities.pop() else panic("there's a whole row")
    arrival = @arrivals.pop() else panic("there's a whole row")
    ranks.push(Rank { priority, arrival })
  }

  ranks.reverse()
}

// This is a copy of `comes_before` in rank.stet, for speed. It reads the arrival only for a tie,
// which usually saves a wait for memory.
pub inline fn RankRows.comes_before(self, at: Int, other: Rank<P>) -> Bool {
  claim if 0 <= at < @priorities.size == @arrivals.size { result == @rank_at(at).precedes(other) }

  @priorities[at] < other.priority
    or (@priorities[at] == other.priority and @arrivals[at] < other.arrival)
}

// Returns the position in a row of the rank that comes before the rest of that row.
pub inline fn RankRows.first_in(self, row: Int) -> Int {
  claim if @has_no_nan() { 0 <= result < row_size }
  claim if have_one_order(@row(row)) { is_first(@row(row), result, row_size) }

  find_first(@priorities.chunk(row, row_size), @arrivals.chunk(row, row_size))
}

pub inline fn RankRows.prefetch(self, row: Int) {
  for line in 0..row_size / ints_per_cache_line {
    @priorities.prefetch(row * row_size + line * ints_per_cache_line)
    @arrivals.prefetch(row * row_size + line * ints_per_cache_line)
  }
}

// Each of these loops is vectorized, but one loop that kept the best position so far wouldn't be.
simd fn find_first<P: Ordered + Owned>(priorities: [P], arrivals: [Int]) -> Int {
  require priorities.size == row_size, arrivals.size == row_size
  spec ranks = zipped(priorities, arrivals)

  claim never panics
  claim if priorities.all(priority => priority == priority) { 0 <= result < row_size }
  claim if have_one_order(ranks) { is_first(ranks, result, row_size) }

  spec var first = 0
  var lowest: read P = priorities[0]
  for at in 0..row_size {
    invariant 0 <= first < row_size and identical(lowest, priorities[first])
    invariant every other in 0..at { not (priorities[other] < lowest) }  // It's the lowest so far.

    prove every other in 0..at {
      if priorities[at] < lowest { not (priorities[other] < priorities[at]) }
    } by {
      three_priorities_compare(priorities[other], priorities[at], lowest)
    }

    spec first = if priorities[at] < lowest { at } else { first }
    lowest = if priorities[at] < lowest { priorities[at] } else { lowest }
  }

  prove if have_one_order(ranks) {
    every at in 0..row_size {
      ranks[at].priority == ranks[at].priority
        and (priorities[at] == lowest or lowest < priorities[at])
    }
  } by {
    prove lowest == lowest by { prove ranks[first].priority == ranks[first].priority }
    prove every at in 0..row_size { priorities[at] == lowest or lowest < priorities[at] } by {
      prove ranks[at].priority == ranks[at].priority
      two_priorities_compare(priorities[at], lowest)
    }
  }

  tied = masks.bitmask_x32(at => priorities[at] == lowest)
  if tied.count_ones() == 1 {
    prove every at in 0..row_size { (priorities[at] == lowest) == (at == tied.trailing_zeros()) }
    prove if have_one_order(ranks) { is_first(ranks, tied.trailing_zeros(), row_size) } by {
      only = tied.trailing_zeros()
      prove every at in 0..row_size { at == only or ranks[only].precedes(ranks[at]) } by {
        lowest_comes_first(ranks[only], ranks[at], lowest)
      }
    }

    return tied.trailing_zeros()
  }

  var earliest = Int.max_value()
  for at in 0..row_size {
    invariant 0 <= first < row_size and (priorities[first] == lowest or lowest != lowest)
    invariant earliest == arrivals[first]
      or (earliest == Int.max_value() and (at <= first or lowest != lowest))
    invariant every other in 0..at {
      if priorities[other] == lowest { earliest <= arrivals[other] }
    }

    arrival = arrivals[at]
    spec first = if priorities[at] == lowest and arrival <= earliest { at } else { first }
    earliest = min(earliest, if priorities[at] == lowest { arrival } else { Int.max_value() })
  }

  prove if have_one_order(ranks) { is_first(ranks, first, row_size) } by {
    prove every at in 0..row_size { at == first or ranks[first].precedes(ranks[at]) } by {
      lowest_comes_first(ranks[first], ranks[at], lowest)
    }
  }

  prove if have_one_order(ranks) {
    every at in 0..row_size { (arrivals[at] == earliest) == (at == first) }
  }

  masks.bitmask_x32(at => arrivals[at] == earliest).trailing_zeros()
}

// The claims above are written in these terms.

pub spec fn RankRows.rank_at(self, at: Int) -> Rank<P> {
  Rank { priority: @priorities[at], arrival: @arrivals[at] }
}

pub spec fn RankRows.has_no_nan(self) -> Bool {
  every at in 0..@priorities.size { @priorities[at] == @priorities[at] }
}

pub spec fn RankRows.row(self, row: Int) -> [Rank<P>] {
  zipped(
    @priorities[row * row_size..(row + 1) * row_size],
    @arrivals[row * row_size..(row + 1) * row_size],
  )
}

spec fn zipped<P: Ordered + Owned>(priorities: [P], arrivals: [Int]) -> [Rank<P>] {
  require priorities.size == arrivals.size
  claim result.size == priorities.size
  claim every at in 0..priorities.size {
    identical(result[at].priority, priorities[at]) and result[at].arrival == arrivals[at]
  }

  range_list(0, priorities.size)
    .map(at => Rank<P> { priority: priorities[at], arrival: arrivals[at] })
}

pub spec fn RankRows.holds(self, at: Int, rank: Rank<P>) -> Bool {
  identical(@priorities[at], rank.priority) and @arrivals[at] == rank.arrival
}

pub spec fn RankRows.starts_with(self, other: RankRows<P>) -> Bool {
  every at in 0..other.priorities.size {
    identical(@priorities[at], other.priorities[at]) and @arrivals[at] == other.arrivals[at]
  }
}
