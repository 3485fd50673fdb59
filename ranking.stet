// A list of priorities that knows which comes first, by priority and then by arrival.
//
// A new entry goes at the end of the list, and removing one moves the last into its place. A Map
// treats its entries in the same way, so a Map that's changed in step with the list has each entry
// at the same position.
//
// A pairing heap spends most of its time waiting for one node after another. So each node stands
// for a group of neighbours in the list, which makes the heap small enough to stay in the cache.
// The node holds the rank of the group's leader, which is the member that comes first, and a row
// holds the others. Each of those is at its own place in the row, except that the last member, for
// which the row has no place, takes the leader's.
//
//     members  a b C d e    =>    node  C    row  a b e d
//
// This file keeps the groups, and ranking_listing.stet has the calls that list the entries.

import ./pairing_heap { PairingHeap }
import ./rank { Rank, RankView, have_one_order, is_first, order_is_strict_and_weak }
import ./rank_rows { RankRows, row_size }
import ./rank_stack { RankStack }

part ranking_listing, proofs/ranking, proofs/ranking_listing

// The most that a Map can hold. Each position fits a u32.
pub const max_entries = 0xffff_ffff

const group_size = row_size + 1
const last_member = row_size

// A few entries are left over when a group is made. Otherwise, calls that add and remove in turn
// could make it and break it up every time.
const max_ungrouped = group_size + 4

// A position within a group.
type Member = u8 where it <= last_member

// Where an entry's rank is kept: at a place in the stack of ungrouped entries, in its group's node
// if it's the leader, or else at a place in the rows.
type Home = stack(Int) | node(u32) | row(Int)

pub type Ranking<P: Ordered + Owned> {
  // Each of these three has one node, row or item for each group.
  heap: PairingHeap<P>,
  rows: RankRows<P>,
  leaders: List<Member>,

  ungrouped: RankStack<P, max_ungrouped>,  // The entries after the last group.
  next_arrival: Int,
}
  claim @heap.ranks.size == @leaders.size
  claim @rows.priorities.size == @rows.arrivals.size == @leaders.size * row_size
  claim @size() <= max_entries
  claim every at in 0..@size() { @rank_at(at).arrival < @next_arrival }
  // The order rests on these: each leader is first in its group, and the heap and the stack each
  // know their own first.
  claim @layout().has_one_order() and @layout().has_true_leaders()
  claim @heap.is_valid() and @rows.has_no_nan() and @ungrouped.is_valid()
  claim every method except [push] { @next_arrival == old @next_arrival }

pub fn Ranking.new() -> Ranking<P> {
  claim result.size() == 0 and result.next_arrival == 0

  Ranking {
    heap: PairingHeap.new(),
    rows: RankRows.new(),
    leaders: [],
    ungrouped: RankStack.new(),
    next_arrival: 0,
  }
}

// Returns the position of the entry that comes before all the others.
pub inline fn Ranking.first(self) -> u32? {
  claim never panics
  claim if result is some(at) { @is_ahead_of_all(at) } else { @size() == 0 }

  group = @heap.first()

  // The heap's first is ahead of every entry that's in a group, which leaves just the ungrouped.
  proof if group is some(top) { first_node_precedes_the_groups(@layout(), top) }
  if @ungrouped.first() is some(at) {
    if group is not some(top) or @ungrouped.ranks[at].comes_before(@heap.ranks[top]) {
      return u32(@grouped_count() + at)
    }
  }

  group.map(top => u32(Int(top) * group_size + @leaders[top]))
}

pub inline fn Ranking.priority_at(self, at: u32) -> read P {
  match @home_of(at) {
    :stack(place) => @ungrouped.ranks[place].priority
    :node(group) => @heap.ranks[group].priority
    :row(place) => @rows.priorities[place]
  }
}

pub inline fn Ranking.arrival_at(self, at: u32) -> Int {
  match @home_of(at) {
    :stack(place) => @ungrouped.ranks[place].arrival
    :node(group) => @heap.ranks[group].arrival
    :row(place) => @rows.arrivals[place]
  }
}

inline fn Ranking.home_of(self, at: u32) -> Home {
  group = at / group_size
  if group >= @leaders.size { return :stack(at - @grouped_count()) }

  member = at % group_size
  leader = @leaders[group]
  if member == leader { return :node(group) }
  :row(group * row_size + if member == last_member { Int(leader) } else { member })
}

// How many entries are in groups, which is also the position of the first that isn't.
inline fn Ranking.grouped_count(self) -> Int { @leaders.size * group_size }

// The position after the last entry.
inline fn Ranking.end(self) -> u32 { u32(@grouped_count() + @ungrouped.ranks.size) }

inline fn Ranking.leader_of(self, group: Int) -> u32 { u32(group * group_size + @leaders[group]) }

// Adds an entry at the end of the list, as the latest arrival.
internal inline fn Ranking.push(edit self, take priority: P) {
  proved require @size() < max_entries and priority == priority
  claim never panics except [arrivals_ran_out]
  claim before arrivals_ran_out() { old @next_arrival == Int.max_value() }
  claim @size() == (old self).size() + 1 and @next_arrival == old @next_arrival + 1
  claim identical(@rank_at(@size() - 1).priority, old priority)
  claim every other in 0..@size() - 1 {
    identical(@rank_at(other), (old self).rank_at(other))
      and @rank_at(other).arrival < @rank_at(@size() - 1).arrival
  }

  if @ungrouped.ranks.size == max_ungrouped { @make_group() }
  prove every at in 0..@ungrouped.ranks.size {
    @ungrouped.ranks[at].arrival == @rank_at(@grouped_count() + at).arrival
  }

  @ungrouped.push_latest(Rank { priority, arrival: @next_arrival })
  @next_arrival = @next_arrival.checked_add(1) else arrivals_ran_out()
}

// At a billion arrivals a second, this would take 292 years.
pub fn arrivals_ran_out() -> never { panic("a queue can't count 2^63 arrivals") }

// Changes an entry's priority. It keeps its arrival and its position.
internal inline fn Ranking.set_priority(edit self, at: u32, take priority: P) {
  proved require at < @size() and priority == priority
  claim @size() == (old self).size()
  claim identical(@rank_at(at), Rank { ..(old self).rank_at(at), priority: old priority })
  claim every other in 0..@size() {
    other == at or identical(@rank_at(other), (old self).rank_at(other))
  }

  @swap_priority(at, edit priority, none)
}

// Gives each entry the priority that's at its position in `priorities`.
internal fn Ranking.set_priorities(edit self, take priorities: List<P>) {
  proved require priorities.size == @size()
    and every priority in priorities { priority == priority }
  spec before = old self
  spec given = old priorities

  claim never panics
  claim @size() == before.size() and every at in 0..@size() {
    identical(@rank_at(at), Rank { ..before.rank_at(at), priority: given[at] })
  }

  // Changing a leader means a search of its group. If each leader fell behind in its turn, that
  // would be a search for every entry, so the leaders go last.
  leaders = List.filled_by(@leaders.size, group => @leader_of(group))
  for at in 0..@end() {
    invariant @is_partly_set(before, given, priorities, at, 0)

    if leaders.get(at / group_size) != at { @swap_priority(at, edit priorities[at], none) }
  }

  for group, at in leaders {
    invariant @is_partly_set(before, given, priorities, before.size(), group)

    @swap_priority(at, edit priorities[at], none)
  }
}

// Removes an entry and returns its priority. The list's last entry moves into its place.
internal inline fn Ranking.remove(edit self, at: u32) -> P {
  proved require at < @size()
  claim never panics
  claim @size() == (old self).size() - 1
  claim identical(result, (old self).rank_at(at).priority)
  claim every other in 0..@size() {
    identical(@rank_at(other), (old self).rank_at(if other == at { @size() } else { other }))
  }

  if @ungrouped.ranks.is_empty() { @break_last_group() }

  var moving = @ungrouped.pop() else panic("a group that's broken up leaves its members")
  if at != @grouped_count() + @ungrouped.ranks.size {
    @swap_priority(at, edit moving.priority, moving.arrival)
  }

  take moving.priority
}

// Moves an entry to the end of the list, with its priority and arrival. The last takes its place.
internal fn Ranking.move_to_end(edit self, at: u32) {
  proved require at < @size()
  claim never panics
  claim @size() == (old self).size()
  claim every other in 0..@size() {
    last = @size() - 1
    was_at = if other == last { Int(at) } else if other == at { last } else { other }
    identical(@rank_at(other), (old self).rank_at(was_at))
  }

  arrival = @arrival_at(at)
  priority = @remove(at)
  @ungrouped.push(Rank { priority, arrival })
}

// Gives an entry `priority`, and leaves its old one there in exchange. If an arrival is given, the
// entry gets that too.
inline fn Ranking.swap_priority(edit self, at: u32, edit priority: P, arrival: Int?) {
  proved require @can_swap(at, priority, arrival)
  claim never panics
  claim @has_swapped(old self, at, old priority, priority, arrival)

  match @home_of(at) {
    :stack(place) => @swap_in_stack(at, place, edit priority, arrival)
    :node(group) => @swap_in_node(at, group, edit priority, arrival)
    :row(place) => @swap_in_row(at, place, edit priority, arrival)
  }
}

inline fn Ranking.swap_in_stack(edit self, at: u32, place: Int, edit priority: P, arrival: Int?) {
  proved require @can_swap(at, priority, arrival) and @home_of(at) == :stack(place)
  claim never panics
  claim @has_swapped(old self, at, old priority, priority, arrival)

  spec before = @layout()
  @ungrouped.edit_from(place, (edit ranks) => {
    swap(edit ranks[place].priority, edit priority)
    if arrival is some(given) { ranks[place].arrival = given }
  })

  proof keeps_one_order(@layout(), before, at)
}

// The entry is its group's leader, so any other member may now take its place.
inline fn Ranking.swap_in_node(edit self, at: u32, group: u32, edit priority: P, arrival: Int?) {
  proved require @can_swap(at, priority, arrival) and @home_of(at) == :node(group)
  claim never panics
  claim @has_swapped(old self, at, old priority, priority, arrival)

  spec before = @layout()
  spec changed = Rank { priority, arrival: arrival else before.rank_at(at).arrival }
  edit leader = @leaders[group]
  @heap.change_rank(group, (edit rank) => {
    swap(edit rank.priority, edit priority)
    if arrival is some(given) { rank.arrival = given }
    exchange(edit @rows, group, leader, edit rank)
    leader = choose_leader(edit @rows, group, edit rank)
  })

  // Whichever member now leads, the new rank is still the entry's. This keeps the proof short.
  prove identical(@layout().rank_at(at), changed)
  proof keeps_one_order(@layout(), before, at)

  // That group's row is likely to be the next one that's searched.
  if @heap.first() is some(top) { @rows.prefetch(top) }
}

// The entry follows its leader, and the heap only has work to do if it now passes that leader.
inline fn Ranking.swap_in_row(edit self, at: u32, place: Int, edit priority: P, arrival: Int?) {
  proved require @can_swap(at, priority, arrival) and @home_of(at) == :row(place)
  claim never panics
  claim @has_swapped(old self, at, old priority, priority, arrival)

  spec before = @layout()
  swap(edit @rows.priorities[place], edit priority)
  if arrival is some(given) { @rows.arrivals[place] = given }

  // If the entry is now ahead of its leader, it's ahead of the whole group.
  group = at / group_size
  proof leads_or_follows(before, group, @rows.rank_at(place))
  if @rows.comes_before(place, @heap.ranks[group]) {
    member = Member(at % group_size)
    edit leader = @leaders[group]
    @heap.lower_rank(group, (edit rank) => {
      exchange(edit @rows, group, leader, edit rank)
      exchange(edit @rows, group, member, edit rank)
    })

    leader = member
  }

  proof keeps_one_order(@layout(), before, at)
}

fn Ranking.make_group(edit self) {
  proved require @ungrouped.ranks.size == max_ungrouped
  claim never panics
  claim @has_same_ranks(old self) and @ungrouped.ranks.size < max_ungrouped

  spec before = @layout()
  @ungrouped.edit_from(0, (edit ranks) => {
    @rows.push_row(edit ranks)
    var rank = ranks.remove(0)
    @leaders.push(choose_leader(edit @rows, @leaders.size, edit rank))
    @heap.push(rank)
  })

  proof keeps_one_order(@layout(), before, -1)
}

fn Ranking.break_last_group(edit self) {
  require @ungrouped.ranks.is_empty()
  proved require @size() > 0
  claim never panics
  claim @has_same_ranks(old self)

  spec before = @layout()
  leader = @leaders.pop() else panic("there's an entry to remove")
  var rank = @heap.remove_last()
  exchange(edit @rows, @leaders.size, leader, edit rank)
  @ungrouped.edit_from(0, (edit ranks) => @rows.pop_row(edit ranks))
  @ungrouped.push(rank)

  proof keeps_one_order(@layout(), before, -1)
}

// Given the last member's rank, swaps it for that of `member`. Doing so again swaps them back.
inline fn exchange<P: Ordered + Owned>(
  edit rows: RankRows<P>,
  group: Int,
  member: Member,
  edit rank: Rank<P>,
) {
  if member == last_member { return }

  place = group * row_size + member
  swap(edit rows.priorities[place], edit rank.priority)
  swap(edit rows.arrivals[place], edit rank.arrival)
}

// Given the last member's rank, swaps it for the group's first, and returns whose that is.
inline fn choose_leader<P: Ordered + Owned>(
  edit rows: RankRows<P>,
  group: Int,
  edit rank: Rank<P>,
) -> Member {
  claim if have_one_order(rows.row(group) + [rank]) { leads(rank, rows, group) }

  member = Member(rows.first_in(group))

  // Some callers' priorities need this step, though ours don't (slow/list_priorities.sh).
  proof if have_one_order(rows.row(group) + [rank]) { one_of_two_leads(rank, rows, group, member) }
  if not rows.comes_before(group * row_size + member, rank) { return last_member }

  exchange(edit rows, group, member, edit rank)
  member
}

// The claims above are written in these terms, and those in proofs/ranking.stet.

pub spec fn Ranking.size(self) -> Int { @leaders.size * group_size + @ungrouped.ranks.size }

pub spec fn Ranking.arrival_count(self) -> Int { @next_arrival }

pub spec fn Ranking.rank_at(self, at: Int) -> Rank<P> {
  require 0 <= at < @size()

  @layout().rank_at(at)
}

// Whether the entry at `at` precedes all the others.
pub spec fn Ranking.is_ahead_of_all(self, at: Int) -> Bool {
  0 <= at < @size()
    and every other in 0..@size() { other == at or @rank_at(at).precedes(@rank_at(other)) }
}

spec fn Ranking.has_same_ranks(self, before: Ranking<P>) -> Bool {
  @size() == before.size()
    and every at in 0..@size() { identical(@rank_at(at), before.rank_at(at)) }
}

// Whether the entry at `at` can have this priority, which isn't NaN, and this arrival, which is an
// earlier one that no entry has.
spec fn Ranking.can_swap(self, at: Int, priority: P, arrival: Int?) -> Bool {
  0 <= at < @size()
    and priority == priority
    and if arrival is some(given) {
      given < @next_arrival and every other in 0..@size() { @rank_at(other).arrival != given }
    } else {
      true
    }
}

// Whether the entry at `at` has swapped the priority `returned` for `given`, and has `arrival` if
// there is one, and no other entry has changed, nor the number of groups.
spec fn Ranking.has_swapped(
  self,
  before: Ranking<P>,
  at: Int,
  given: P,
  returned: P,
  arrival: Int?,
) -> Bool {
  0 <= at < @size() == before.size()
    and @leaders.size == before.leaders.size
    and identical(returned, before.rank_at(at).priority)
    and identical(@rank_at(at).priority, given)
    and @rank_at(at).arrival == (arrival else before.rank_at(at).arrival)
    and every other in 0..@size() {
      other == at or identical(@rank_at(other), before.rank_at(other))
    }
}
