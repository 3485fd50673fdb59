// Shows that the earliest of the candidates in `first_positions` is always the next in line.

part of ranking

spec fn is_listed(listed: [u32], at: Int) -> Bool {
  any place in 0..listed.size { listed[place] == at }
}

spec fn times_in<P: Ordered + Owned>(views: [RankView<P>], at: Int) -> Int {
  views.count(view => view.at == at)
}

spec fn Ranking.is_heap_of_views(self, views: [RankView<P>]) -> Bool {
  is_heap(views, RankView.comes_before) and every view in views { @has_view(view) }
}

// Whether the heap has each entry once, unless it's listed or is behind a leader that isn't.
spec fn Ranking.are_candidates(self, views: [RankView<P>], listed: [u32]) -> Bool {
  @is_heap_of_views(views) and every at in 0..@size() {
    times_in(views, at) == Int(
      not is_listed(listed, at) and (@front_of(at) == at or is_listed(listed, @front_of(at)))
    )
  }
}

// A Heap needs this of its items. It holds because no entry's priority is NaN.
proof fn views_can_be_ordered<P: Ordered + Owned>(ranking: Ranking<P>, views: [RankView<P>]) {
  require every view in views { ranking.has_view(view) }
  claim is_strict_weak_order(views, RankView.comes_before)

  prove every view in views { view.priority == view.priority }
  prove every a in views {
    every b in views {
      every c in views {
        not (a.comes_before(b) and b.comes_before(a))
          and (not a.comes_before(c) or a.comes_before(b) or b.comes_before(c))
      }
    }
  } by {
    order_is_strict_and_weak(ranking.rank_at(a.at), ranking.rank_at(b.at), ranking.rank_at(c.at))
  }
}

proof fn leaders_are_ahead<P: Ordered + Owned>(ranking: Ranking<P>) {
  claim every at in 0..ranking.size() {
    front = ranking.front_of(at)
    front == at or (ranking.is_ahead(front, at) and ranking.front_of(front) == front)
  }
}

// No entry is listed twice, since none is ahead of itself.
proof fn is_no_longer_than_line<P: Ordered + Owned>(ranking: Ranking<P>, listed: [u32]) {
  require ranking.starts_line(listed)
  claim listed.size <= ranking.size()

  pigeonhole_in_range(listed, at => Int(at), 0, ranking.size())
}

// The candidates only run out once every entry is listed.
proof fn candidates_cover_the_rest<P: Ordered + Owned>(
  ranking: Ranking<P>,
  views: [RankView<P>],
  listed: [u32],
) {
  require ranking.are_candidates(views, listed)
  claim views.size > 0 or listed.size >= ranking.size()
  claim is_strict_weak_order(views, RankView.comes_before)

  views_can_be_ordered(ranking, views)
  if views.size == 0 {
    pigeonhole(range_list(0, ranking.size()), at => at, listed.map(at => Int(at)))
  }
}

// An entry that isn't listed is a candidate, or is behind a leader that is.
proof fn earliest_candidate_is_next<P: Ordered + Owned>(
  ranking: Ranking<P>,
  views: [RankView<P>],
  listed: [u32],
  next: RankView<P>,
) {
  require ranking.starts_line(listed), ranking.are_candidates(views, listed)
  require views.size > 0, identical(next, views[0]), is_minimum(next, views, RankView.comes_before)
  claim ranking.starts_line(listed + [next.at])
  claim not is_listed(listed, next.at) and times_in(views, next.at) == 1
  claim every at in 0..ranking.size() {
    if ranking.front_of(at) == next.at { not is_listed(listed, at) }
  }

  leaders_are_ahead(ranking)

  // No candidate is ahead of `next`, which is the least of them.
  prove every at in 0..ranking.size() {
    if times_in(views, at) > 0 { not ranking.is_ahead(at, next.at) }
  }

  // If an entry is ahead of `next`, so is its leader.
  prove every at in 0..ranking.size() {
    if ranking.is_ahead(at, next.at) { ranking.is_ahead(ranking.front_of(at), next.at) }
  }

  // Neither can be a candidate, so both are listed.
  prove every at in 0..ranking.size() { ranking.is_ahead(at, next.at) == is_listed(listed, at) }
}
