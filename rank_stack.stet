// A short stack of ranks that knows which of them comes first. Pushing takes one comparison, and
// popping takes none.

import ./rank { Rank }

pub type RankStack<P: Ordered + Owned, capacity> {
  pub readonly ranks: List<Rank<P>> = [],

  // `firsts[top]` is the position of the rank that comes first among those from 0 to `top`.
  firsts: [u8; capacity] = [0; capacity],
}

pub fn RankStack.new() -> RankStack<P, capacity> { RankStack {} }

// Returns the position of the rank that comes before all the others.
pub inline fn RankStack.first(self) -> Int? {
  if @ranks.is_empty() { none } else { Int(@firsts[@ranks.size - 1]) }
}

// Adds a rank that arrived after all the others, and so loses any tie.
pub inline fn RankStack.push_latest(edit self, take rank: Rank<P>) {
  top = @ranks.size
  @ranks.push(rank)
  first = @firsts[max(top - 1, 0)]
  @firsts[top] = if @ranks[top].priority < @ranks[first].priority { u8(top) } else { first }
}

pub inline fn RankStack.pop(edit self) -> Rank<P>? { @ranks.pop() }

// Lets `change` edit the list of ranks. It has to leave those below `start` alone.
pub inline fn RankStack.edit_from(edit self, start: Int, change: fn(edit List<Rank<P>>)) {
  change(edit @ranks)
  find_firsts(@ranks, edit @firsts[..@ranks.size], max(start, 1))
}

// Fills in `firsts` from `start` on. No branch depends on a rank, since it couldn't be predicted.
fn find_firsts<P: Ordered + Owned>(ranks: [Rank<P>], edit firsts: [u8], start: Int) {
  require start >= 1, firsts.size == ranks.size <= 256

  if start >= ranks.size { return }

  var first = firsts[start - 1]
  var priority: read P = ranks[first].priority, arrival = ranks[first].arrival
  for at in start..ranks.size {
    rank = ranks[at]
    wins = (rank.priority < priority) | ((rank.priority == priority) & (rank.arrival < arrival))
    first = if wins { u8(at) } else { first }
    priority = if wins { rank.priority } else { priority }
    arrival = if wins { rank.arrival } else { arrival }
    firsts[at] = first
  }
}
