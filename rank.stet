// What decides an entry's turn to leave. No two entries have the same arrival.
pub data Rank<P: Ordered + Owned> { priority: P, arrival: Int }

pub inline fn Rank.comes_before(self, other: Rank<P>) -> Bool {
  @priority < other.priority or (@priority == other.priority and @arrival < other.arrival)
}
