// The order that entries leave in, and the ranks that it compares.

part proofs/rank

// The lower priority comes first, and of equal priorities the earlier arrival.
//
// It takes each part by itself, since ranks are kept in several shapes. Two places write it out
// again for speed: `RankRows.comes_before`, and `find_firsts` in rank_stack.stet. Two more take a
// short cut to the same answer: `find_first` in rank_rows.stet, and `RankStack.push_latest`. All of
// them are proved to agree with `Rank.precedes`, as this is.
pub inline fn comes_before<P: Ordered>(
  priority: P,
  arrival: Int,
  other_priority: P,
  other_arrival: Int,
) -> Bool {
  priority < other_priority or (priority == other_priority and arrival < other_arrival)
}

// What decides an entry's turn to leave. No two entries have the same arrival.
pub data Rank<P: Ordered + Owned> { priority: P, arrival: Int }

pub inline fn Rank.comes_before(self, other: Rank<P>) -> Bool {
  claim result == @precedes(other)

  comes_before(@priority, @arrival, other.priority, other.arrival)
}

// A rank and its position in a list. The priority is borrowed, since it may be costly to copy.
pub data RankView<P: Ordered + Owned> { priority: read P, arrival: Int, at: u32 }

pub inline fn RankView.comes_before(self, other: RankView<P>) -> Bool {
  comes_before(@priority, @arrival, other.priority, other.arrival)
}

// The claims about order, in every module, are written in these terms. They don't call
// `comes_before`, so that a slip in it can't change them too.

// A caller's release proves our claims again for its own priorities, and a proof that looks into
// how lists or arrays compare can get lost. So this is opaque, and proofs/rank.stet has its laws.
pub spec fn Rank.precedes(self, other: Rank<P>) -> Bool {
  opaque
  if @priority == other.priority { @arrival < other.arrival } else { @priority < other.priority }
}

// Whether the ranks have just one order, since none is NaN and no two arrived together.
pub spec fn have_one_order<P: Ordered + Owned>(ranks: [Rank<P>]) -> Bool {
  (every at in 0..ranks.size { ranks[at].priority == ranks[at].priority })
    and every a in 0..ranks.size {
      every b in 0..ranks.size { a == b or ranks[a].arrival != ranks[b].arrival }
    }
}

// Whether the rank at `first` precedes all the others that are below `end`.
pub spec fn is_first<P: Ordered + Owned>(ranks: [Rank<P>], first: Int, end: Int) -> Bool {
  0 <= first < end <= ranks.size
    and every other in 0..end { other == first or ranks[first].precedes(ranks[other]) }
}
