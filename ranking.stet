// A list of priorities that knows which comes first, by priority and then by arrival.
//
// A new entry goes at the end of the list, and removing one moves the last into its place. A Map
// treats its entries in the same way, so a Map that's changed in step with the list has each entry
// at the same position.

import ./pairing_heap { PairingHeap }
import ./rank { Rank }

pub type Ranking<P: Ordered + Owned> { heap: PairingHeap<P>, next_arrival: Int }
  tested claim every rank in @heap.ranks { rank.arrival < @next_arrival }

pub fn Ranking.new() -> Ranking<P> {
  tested claim result.size() == 0

  Ranking { heap: PairingHeap.new(), next_arrival: 0 }
}

// Returns the position of the entry that comes before all the others.
pub fn Ranking.first(self) -> u32? { @heap.first() }

pub fn Ranking.priority_at(self, at: u32) -> read P { @heap.ranks[at].priority }

// Adds an entry at the end of the list, as the latest arrival.
pub inline fn Ranking.push(edit self, take priority: P) {
  tested claim @size() == (old self).size() + 1
  tested claim identical(@rank_at(@size() - 1).priority, old priority)
  tested claim every other in 0..@size() - 1 {
    identical(@rank_at(other), (old self).rank_at(other))
      and @rank_at(other).arrival < @rank_at(@size() - 1).arrival
  }

  @heap.push(Rank { priority, arrival: @next_arrival })
  @next_arrival += 1
}

// Changes an entry's priority. It keeps its arrival and its position.
pub inline fn Ranking.set_priority(edit self, at: u32, take priority: P) {
  tested claim @size() == (old self).size()
  tested claim identical(@rank_at(at), Rank { ..(old self).rank_at(at), priority: old priority })
  tested claim every other in 0..@size() {
    other == at or identical(@rank_at(other), (old self).rank_at(other))
  }

  @heap.change_rank(at, (edit rank) => swap(edit rank.priority, edit priority))
}

// Removes an entry and returns its priority. The list's last entry moves into its place.
pub inline fn Ranking.remove(edit self, at: u32) -> P {
  tested claim @size() == (old self).size() - 1
  tested claim identical(result, (old self).rank_at(at).priority)
  tested claim every other in 0..@size() {
    identical(@rank_at(other), (old self).rank_at(if other == at { @size() } else { other }))
  }

  var moving = @heap.remove_last()
  if at != @size() {
    @heap.change_rank(at, (edit rank) => swap(edit rank, edit moving))
  }

  take moving.priority
}

pub fn Ranking.size(self) -> Int { @heap.ranks.size }

// The claims above are written in this term.
pub spec fn Ranking.rank_at(self, at: Int) -> Rank<P> {
  require 0 <= at < @size()

  @heap.ranks[at]
}
