// A short stack of ranks that knows which of them comes first. Pushing takes one comparison, and
// popping takes none.

import ./rank { Rank, have_one_order, is_first, priority_goes_first }

pub type RankStack<P: Ordered + Owned, capacity> {
  pub readonly ranks: List<Rank<P>> = [],

  // `firsts[top]` is the position of the rank that comes first among those from 0 to `top`.
  firsts: [u8; capacity] = [0; capacity],
}
  claim every top in 0..capacity { @firsts[top] <= top }

pub fn RankStack.new() -> RankStack<P, capacity> {
  claim result.is_valid() and result.ranks.is_empty()

  RankStack {}
}

// Returns the position of the rank that comes before all the others.
pub inline fn RankStack.first(self) -> Int? {
  claim (result is none) == @ranks.is_empty()
  claim if @is_valid() and result is some(at) { is_first(@ranks, at, @ranks.size) }

  if @ranks.is_empty() { none } else { Int(@firsts[@ranks.size - 1]) }
}

pub inline fn RankStack.push(edit self, take rank: Rank<P>) {
  claim identical(@ranks, old @ranks + [rank])
  claim if (old self).is_valid() and have_one_order(@ranks) { @is_valid() }

  @ranks.push(rank)
  find_firsts(@ranks, edit @firsts[..@ranks.size], max(@ranks.size - 1, 1))
}

// Adds a rank that arrived after all the others, and so loses any tie.
pub inline fn RankStack.push_latest(edit self, take rank: Rank<P>) {
  claim identical(@ranks, old @ranks + [rank])
  claim if (old self).is_valid() and rank.priority == rank.priority {
    if (old @ranks).all(earlier => earlier.arrival < rank.arrival) { @is_valid() }
  }

  top = @ranks.size
  @ranks.push(rank)
  first = @firsts[max(top - 1, 0)]
  proof priority_goes_first(@ranks[top], @ranks[first])
  @firsts[top] = if @ranks[top].priority < @ranks[first].priority { u8(top) } else { first }
}

pub inline fn RankStack.pop(edit self) -> Rank<P>? {
  claim if (old self).is_valid() { @is_valid() }

  @ranks.pop()
}

// Lets `change` edit the list of ranks. It has to leave those below `start` alone.
pub inline fn RankStack.edit_from(edit self, start: Int, change: fn(edit List<Rank<P>>)) {
  claim if (old self).is_valid() and have_one_order(@ranks) {
    if start <= min(@ranks.size, old @ranks.size)
        and every at in 0..start { identical(@ranks[at], (old @ranks)[at]) } {
      @is_valid()
    }
  }

  change(edit @ranks)
  find_firsts(@ranks, edit @firsts[..@ranks.size], max(start, 1))
}

// Fills in `firsts` from `start` on. No branch depends on a rank, since it couldn't be predicted.
fn find_firsts<P: Ordered + Owned>(ranks: [Rank<P>], edit firsts: [u8], start: Int) {
  require start >= 1, firsts.size == ranks.size <= 256
  proved require every top in 0..firsts.size { firsts[top] <= top }
  spec starts_right =
    have_one_order(ranks) and knows_firsts(ranks, old firsts, min(start, ranks.size))

  claim never panics
  claim every top in 0..firsts.size { firsts[top] <= top }
  claim if starts_right { knows_firsts(ranks, firsts, ranks.size) }

  if start >= ranks.size { return }

  var first = firsts[start - 1]
  var priority: read P = ranks[first].priority, arrival = ranks[first].arrival
  for at in start..ranks.size {
    // The firsts below `at` are right, and the variables hold the last of them.
    invariant if starts_right { knows_firsts(ranks, firsts, at) }
    invariant first == firsts[at - 1]
    invariant identical(priority, ranks[first].priority) and arrival == ranks[first].arrival

    // This is a copy of `comes_before` in rank.stet, for speed. Its `|` and `&` don't branch.
    rank = ranks[at]
    wins = (rank.priority < priority) | ((rank.priority == priority) & (rank.arrival < arrival))
    prove wins == rank.precedes(ranks[first]) by { priority_goes_first(rank, ranks[first]) }
    first = if wins { u8(at) } else { first }
    priority = if wins { rank.priority } else { priority }
    arrival = if wins { rank.arrival } else { arrival }
    firsts[at] = first
  }
}

// The claims above are written in these terms.

pub spec fn RankStack.is_valid(self) -> Bool {
  have_one_order(@ranks) and knows_firsts(@ranks, @firsts, @ranks.size)
}

spec fn knows_firsts<P: Ordered + Owned>(ranks: [Rank<P>], firsts: [u8], end: Int) -> Bool {
  end <= firsts.size and every top in 0..end { is_first(ranks, firsts[top], top + 1) }
}
