// Describes where a Ranking keeps each rank, and shows that its groups keep their order.

part of ranking

// A Ranking's ranks alone. It has no claims, so it can also describe one that's partway through a
// change.
spec data Layout<P: Ordered + Owned> {
  nodes: List<Rank<P>>,
  rows: RankRows<P>,
  leaders: List<Member>,
  ungrouped: List<Rank<P>>,
}

spec fn Ranking.layout(self) -> Layout<P> {
  Layout { nodes: @heap.ranks, rows: @rows, leaders: @leaders, ungrouped: @ungrouped.ranks }
}

spec fn Layout.size(self) -> Int { @leaders.size * group_size + @ungrouped.size }

spec fn Layout.has_whole_groups(self) -> Bool {
  @nodes.size == @leaders.size
    and @rows.priorities.size == @rows.arrivals.size == @leaders.size * row_size
}

spec fn Layout.rank_at(self, at: Int) -> Rank<P> {
  require @has_whole_groups(), 0 <= at < @size()

  group = at / group_size
  member = at % group_size
  if group >= @leaders.size { return @ungrouped[at - @leaders.size * group_size] }
  if member == @leaders[group] { return @nodes[group] }

  @rows.rank_at(
    group * row_size + if member == last_member { Int(@leaders[group]) } else { member }
  )
}

// Whether no priority is NaN, and no two entries arrived together.
spec fn Layout.has_one_order(self) -> Bool {
  @has_whole_groups()
    and (every at in 0..@size() { @rank_at(at).priority == @rank_at(at).priority })
    and every a in 0..@size() {
      every b in 0..@size() { a == b or @rank_at(a).arrival != @rank_at(b).arrival }
    }
}

// Whether a rank precedes all those in a group's row.
spec fn leads<P: Ordered + Owned>(rank: Rank<P>, rows: RankRows<P>, group: Int) -> Bool {
  every place in group * row_size..(group + 1) * row_size { rank.precedes(rows.rank_at(place)) }
}

spec fn Layout.has_true_leaders(self) -> Bool {
  @has_whole_groups() and every group in 0..@leaders.size { leads(@nodes[group], @rows, group) }
}

// The position of an entry's leader, or its own if it's in no group.
spec fn Ranking.front_of(self, at: Int) -> Int {
  group = at / group_size
  if 0 <= group < @leaders.size { group * group_size + @leaders[group] } else { at }
}

// A rank either precedes a whole row, or follows that row's first member, as the others do.
proof fn one_of_two_leads<P: Ordered + Owned>(
  rank: Rank<P>,
  rows: RankRows<P>,
  group: Int,
  member: Int,
) {
  require 0 <= group, (group + 1) * row_size <= min(rows.priorities.size, rows.arrivals.size)
  require have_one_order(rows.row(group) + [rank]), is_first(rows.row(group), member, row_size)

  spec first = group * row_size + member

  claim leads(rank, rows, group) or rows.rank_at(first).precedes(rank)
  claim every place in group * row_size..(group + 1) * row_size {
    place == first or rows.rank_at(first).precedes(rows.rank_at(place))
  }

  // The row's own ranks are those at its places, so its first member precedes the rest of them.
  prove every place in group * row_size..(group + 1) * row_size {
    identical(rows.rank_at(place), rows.row(group)[place - group * row_size])
  }

  ranks = rows.row(group) + [rank]

  // That member and the rank can't tie, so one of them comes first.
  prove ranks[member].precedes(ranks[row_size]) or ranks[row_size].precedes(ranks[member])
}

// A new rank either precedes a group's leader, and so its whole row, or follows that leader.
proof fn leads_or_follows<P: Ordered + Owned>(layout: Layout<P>, group: Int, rank: Rank<P>) {
  require layout.has_true_leaders(), 0 <= group < layout.leaders.size

  spec leader = layout.nodes[group]

  claim if rank.precedes(leader) { leads(rank, layout.rows, group) }
  claim if rank.priority == rank.priority and leader.priority == leader.priority {
    rank.arrival == leader.arrival or rank.precedes(leader) or leader.precedes(rank)
  }
}

// A group's leader precedes its other members, so the first leader precedes every group's members.
proof fn first_node_precedes_the_groups<P: Ordered + Owned>(layout: Layout<P>, top: Int) {
  require layout.has_true_leaders(), is_first(layout.nodes, top, layout.nodes.size)

  spec first = top * group_size + layout.leaders[top]

  claim identical(layout.rank_at(first), layout.nodes[top])
  claim every at in 0..layout.leaders.size * group_size {
    at == first or layout.nodes[top].precedes(layout.rank_at(at))
  }

  prove every at in 0..layout.leaders.size * group_size {
    group = at / group_size
    if at % group_size == layout.leaders[group] {
      identical(layout.rank_at(at), layout.nodes[group])
    } else {
      layout.nodes[group].precedes(layout.rank_at(at))
    }
  }
}

// Each node, each place in a row and each ungrouped rank stands for a different entry.
proof fn parts_have_one_order<P: Ordered + Owned>(layout: Layout<P>) {
  require layout.has_one_order()
  claim have_one_order(layout.nodes) and have_one_order(layout.ungrouped)
  claim every group in 0..layout.leaders.size {
    have_one_order(layout.rows.row(group) + [layout.nodes[group]])
  }

  prove every group in 0..layout.leaders.size {
    identical(layout.nodes[group], layout.rank_at(group * group_size + layout.leaders[group]))
  }

  prove every group in 0..layout.leaders.size {
    have_one_order(layout.rows.row(group) + [layout.nodes[group]])
  } by {
    group_has_one_order(layout, group)
  }
}

proof fn group_has_one_order<P: Ordered + Owned>(layout: Layout<P>, group: Int) {
  require layout.has_one_order(), 0 <= group < layout.leaders.size
  claim have_one_order(layout.rows.row(group) + [layout.nodes[group]])

  ranks = layout.rows.row(group) + [layout.nodes[group]]
  leader = Int(layout.leaders[group])
  prove every at in 0..group_size {
    member = if at == leader { last_member } else if at == last_member { leader } else { at }
    identical(ranks[at], layout.rank_at(group * group_size + member))
  }
}

// The ranks still have one order if only the one at `at` has changed, to a priority that isn't NaN
// and an arrival that no other has. If none has changed, `at` is -1.
proof fn keeps_one_order<P: Ordered + Owned>(layout: Layout<P>, before: Layout<P>, at: Int) {
  require before.has_one_order(), layout.has_whole_groups(), layout.size() == before.size()
  require every other in 0..layout.size() {
    other == at or identical(layout.rank_at(other), before.rank_at(other))
  }

  require if 0 <= at < layout.size() {
    layout.rank_at(at).priority == layout.rank_at(at).priority and every other in 0..layout.size() {
      other == at or before.rank_at(other).arrival != layout.rank_at(at).arrival
    }
  }

  claim layout.has_one_order()
  claim have_one_order(layout.nodes) and have_one_order(layout.ungrouped)
  claim every group in 0..layout.leaders.size {
    have_one_order(layout.rows.row(group) + [layout.nodes[group]])
  }

  parts_have_one_order(layout)
}

// Setting every priority.

// Whether the leaders of the first `groups` groups, and the other entries below `end`, have the
// priorities that were `given`, and those for the rest are still `waiting`.
spec fn Ranking.is_partly_set(
  self,
  before: Ranking<P>,
  given: [P],
  waiting: [P],
  end: Int,
  groups: Int,
) -> Bool {
  @size() == before.size() == given.size == waiting.size
    and @next_arrival == before.next_arrival
    and every at in 0..@size() {
      was_leader = at / group_size < before.leaders.size and before.front_of(at) == at
      is_set = if was_leader { at / group_size < groups } else { at < end }
      @rank_at(at).arrival == before.rank_at(at).arrival
        and identical(if is_set { @rank_at(at).priority } else { waiting[at] }, given[at])
    }
}
