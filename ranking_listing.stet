// Lists a Ranking's positions in order, and counts those ahead of one. Nothing here changes it.

part of ranking

// Counts the entries that come before the one at `at`.
internal fn Ranking.count_ahead(self, at: u32) -> Size {
  proved require at < @size()
  claim never panics
  claim result == range_list(0, @size()).count(other => @is_ahead(other, at))

  own = @view_at(at)
  var ahead = 0
  for other in 0..@end() { ahead += Int(@view_at(other).comes_before(own)) }

  ahead
}

// Returns the positions of the first `count` entries, in order.
//
// The pairing heap only reveals its order as it's changed, so this keeps a binary heap of the
// entries that could be next. A group's other members can't be until their leader is listed.
pub fn Ranking.first_positions(self, count: Int) -> List<u32> {
  claim never panics
  claim terminates
  claim result.size == max(min(count, @size()), 0) and @starts_line(result)

  var candidates = @first_candidates(), listed = List<u32>()
  while listed.size < count {
    invariant listed.size <= max(count, 0) and @starts_line(listed)
    invariant @are_candidates(candidates.items(), listed)
    decreases count - listed.size

    proof is_no_longer_than_line(self, listed)
    proof candidates_cover_the_rest(self, candidates.items(), listed)
    spec before = candidates.items()
    next = candidates.pop(RankView.comes_before) else break
    proof earliest_candidate_is_next(self, before, listed, next)
    listed.push(next.at)
    if next.at / group_size < @leaders.size and next.at == @leader_of(next.at / group_size) {
      @add_followers(edit candidates, next.at)
    }
  }

  proof is_no_longer_than_line(self, listed)
  listed
}

// The groups' leaders, and the entries that are in no group.
fn Ranking.first_candidates(self) -> Heap<RankView<P>> {
  claim never panics
  claim terminates
  claim @are_candidates(result.items(), [])

  var views = List<RankView<P>>()
  for group in 0..@leaders.size {
    invariant every at in 0..@size() {
      times_in(views, at) == Int(at / group_size < group and @front_of(at) == at)
    }

    views.push(@view_at(@leader_of(group)))
  }

  for ungrouped in u32(@grouped_count())..@end() {
    invariant views.size <= ungrouped and every view in views { @has_view(view) }
    invariant every at in 0..@size() {
      times_in(views, at) == Int(at < ungrouped and @front_of(at) == at)
    }

    views.push(@view_at(ungrouped))
  }

  proof views_can_be_ordered(self, views)
  Heap.of(views, RankView.comes_before)
}

// Adds the other members of a leader's group.
fn Ranking.add_followers(self, edit candidates: Heap<RankView<P>>, leader: u32) {
  from self
  proved require leader < @grouped_count() and @is_heap_of_views(candidates.items())
  claim never panics
  claim terminates
  claim @is_heap_of_views(candidates.items())
  claim every at in 0..@size() {
    times_in(candidates.items(), at)
      == times_in((old candidates).items(), at)
        + Int(at != leader and at / group_size == leader / group_size)
  }

  start = leader / group_size * group_size
  for member in start..start + group_size {
    invariant every at in 0..@size() {
      times_in(candidates.items(), at)
        == times_in((old candidates).items(), at) + Int(at != leader and start <= at < member)
    }

    if member == leader { continue }
    follower = @view_at(member)
    proof views_can_be_ordered(self, candidates.items() + [follower])
    candidates.push(follower, RankView.comes_before)
  }
}

// Returns every position, earliest arrival first.
pub fn Ranking.positions_by_arrival(self) -> List<u32> {
  claim never panics
  claim terminates
  claim result.size == @size() and every at in result { at < @size() }
  claim every at in 0..@size() {
    any listed in result { listed == at }
  }

  claim every later in 0..result.size {
    every earlier in 0..later {
      @rank_at(result[earlier]).arrival < @rank_at(result[later]).arrival
    }
  }

  var arrivals = List.filled_by(@end(), at => (@arrival_at(u32(at)), u32(at)))
  arrivals.sort_by_int(((arrival, _)) => arrival)
  arrivals.map(((_, at)) => at)
}

inline fn Ranking.view_at(self, at: u32) -> RankView<P> {
  proved require at < @size()
  claim never panics
  claim result.at == at and @has_view(result)

  RankView { priority: @priority_at(at), arrival: @arrival_at(at), at }
}

// The claims above are written in these terms, and those in proofs/ranking_listing.stet.

// Whether there are entries at both positions, and the one at `at` precedes the other.
pub spec fn Ranking.is_ahead(self, at: Int, other: Int) -> Bool {
  0 <= at < @size() and 0 <= other < @size() and @rank_at(at).precedes(@rank_at(other))
}

// Whether the entries that are ahead of each listed one are exactly those listed before it.
pub spec fn Ranking.starts_line(self, listed: [u32]) -> Bool {
  every place in 0..listed.size {
    listed[place] < @size() and every other in 0..@size() {
      @is_ahead(other, listed[place]) == any earlier in 0..place { listed[earlier] == other }
    }
  }
}

spec fn Ranking.has_view(self, view: RankView<P>) -> Bool {
  view.at < @size()
    and identical(view.priority, @rank_at(view.at).priority)
    and view.arrival == @rank_at(view.at).arrival
}
