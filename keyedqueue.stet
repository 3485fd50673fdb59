// A priority queue whose entries can be reprioritised or cancelled by key. The lowest priority
// leaves first, and ties leave in the order that they arrived.
//
// This file has the public calls, and the terms that their claims are written in. Their machinery
// is in keyedqueue_storage.stet and keyedqueue_many.stet.

pub module

import ./rank { Rank, comes_before, order_is_strict_and_weak, two_priorities_compare }
import ./ranking { Ranking, arrivals_ran_out, max_entries }

part keyedqueue_many, keyedqueue_storage, proofs/keyedqueue

// An entry that has left the queue.
pub data Entry<K, P, V> { key: K, priority: P, payload: V }

// An entry that's still in the queue. It borrows from the queue, so nothing is copied.
pub data EntryView<K, P, V> { key: read K, priority: read P, payload: read V }

// Why a call was refused. A refused call changes nothing.
pub type Refusal = duplicate_key | unknown_key | unordered_priority

Refusal is Shown {
  fn text(self) -> Text {
    match self {
      :duplicate_key => "the key is already in the queue"
      :unknown_key => "the key isn't in the queue"
      :unordered_priority => "the priority can't be ordered, since it is or contains NaN"
    }
  }
}

// A queue with keys of type K, priorities of type P and payloads of type V.
pub type KeyedQueue<K: Key + Copy, P: Ordered + Owned, V> {
  // An entry has the same position in both of these, so neither has to store links to the other.
  payloads: Map<K, V>,
  ranking: Ranking<P>,
}
  claim @payloads.size == @ranking.size()
  // Only a new entry uses up an arrival.
  claim every pub method {
    @arrival_count() == (old self).arrival_count() + max(@size() - (old self).size(), 0)
  }

pub fn KeyedQueue.new() -> KeyedQueue<K, P, V> {
  claim never panics
  claim terminates
  claim result.arrival_count() == 0
  claim result.size() == 0 and every key: K { result.stored(key) is none }

  KeyedQueue { payloads: Map(), ranking: Ranking.new() }
}

pub fn KeyedQueue.size(self) -> Size {
  claim never panics
  claim terminates

  @payloads.size
}

pub fn KeyedQueue.is_empty(self) -> Bool {
  claim never panics
  claim terminates
  claim result == (@size() == 0)
  claim if result {
    every key: K { @stored(key) is none }
  }

  @payloads.is_empty()
}

pub fn KeyedQueue.has(self, key: K) -> Bool {
  claim never panics
  claim terminates
  claim result == (@stored(key) is not none)

  @payloads.has(key)
}

// Returns a key's entry, or none if the key isn't in the queue.
pub fn KeyedQueue.get(self, key: K) -> EntryView<K, P, V>? {
  from self
  claim never panics
  claim terminates
  claim (result is not none) == @has(key)
  claim if result is some(view) { view.key == key and @holds(key, view.priority, view.payload) }

  @view_at(try @position(key))
}

// Returns the entry that's next to leave, in constant time.
pub inline fn KeyedQueue.peek(self) -> EntryView<K, P, V>? {
  claim never panics
  claim terminates
  claim (result is none) == @is_empty()
  claim if result is some(view) {
    @is_next(view.key) and @holds(view.key, view.priority, view.payload)
  }

  @view_at(try @ranking.first())
}

// Lists the first `count` entries in the order that they would leave, or all of them if there are
// fewer. It takes at most one pass over the queue, and logarithmic work for each entry listed.
pub fn KeyedQueue.first_entries(self, count: Int) -> List<EntryView<K, P, V>> {
  claim never panics
  claim terminates
  claim result.size == max(min(count, @size()), 0) and @holds_all(result)

  // Those who would leave before an entry are exactly those listed before it.
  claim every place in 0..result.size {
    every other: K {
      @leaves_before(other, result[place].key)
        == any earlier in 0..place { result[earlier].key == other }
    }
  }

  @ranking.first_positions(count).map(at => @view_at(at))
}

// Says how many entries would leave before a key's, in one pass over the queue. Returns none if the
// key isn't in the queue.
pub fn KeyedQueue.place_in_line(self, key: K) -> Size? {
  claim never panics
  claim terminates
  claim (result is not none) == @has(key)
  claim if result is some(place) { place == @count_ahead(key) }

  at = try @position(key)
  prove every other in 0..@size() {
    @ranking.is_ahead(other, at) == @leaves_before(@payloads.keys()[other], key)
  }

  @ranking.count_ahead(at)
}

// Lists every entry, earliest arrival first, in the time of a sort. Adding them in that order to an
// empty queue makes one that answers every call as this one would.
pub fn KeyedQueue.by_arrival(self) -> List<EntryView<K, P, V>> {
  claim never panics
  claim terminates
  claim result.size == @size() and @holds_all(result)
  claim every key: K {
    if @has(key) {
      any view in result { view.key == key }
    }
  }

  claim every later in 0..result.size {
    every earlier in 0..later { @arrived_before(result[earlier].key, result[later].key) }
  }

  @ranking.positions_by_arrival().map(at => @view_at(at))
}

// Adds an entry behind all those with the same priority, in amortised constant time.
pub inline fn KeyedQueue.add(edit self, key: K, take priority: P, take payload: V) fails Refusal {
  from key
  claim never panics except [arrivals_ran_out]
  claim before arrivals_ran_out() { (old self).arrival_count() == Int.max_value() }
  claim terminates
  claim fails == ((old self).has(key) or old priority != old priority)
  claim (fails :unordered_priority) == (old priority != old priority)
  claim (fails :duplicate_key) == ((old self).has(key) and old priority == old priority)
  claim if fails { identical(self, old self) } else { @size() == (old self).size() + 1 }
  claim if succeeds {
    @holds(key, old priority, old payload) and @arrived_last(key)
  }

  claim every other: K {
    other == key or identical(@stored(other), (old self).stored(other))
  }

  if not can_be_ordered(priority) { fail :unordered_priority }

  // One lookup both finds a duplicate and adds a new key, which goes at the end.
  end = @payloads.size
  if @payloads.position_or_insert(key, payload) != end { fail :duplicate_key }
  finish_adding(edit @payloads, edit @ranking, priority)
}

// Raises or lowers a key's priority, in amortised logarithmic time. The entry keeps its arrival, so
// among those with its new priority it leaves before any that were added after it.
pub inline fn KeyedQueue.reprioritise(edit self, key: K, take priority: P) fails Refusal {
  claim never panics
  claim terminates
  claim fails == (not (old self).has(key) or old priority != old priority)
  claim (fails :unordered_priority) == (old priority != old priority)
  claim (fails :unknown_key) == (not (old self).has(key) and old priority == old priority)
  claim if fails { identical(self, old self) } else { @size() == (old self).size() }
  claim if succeeds and (old self).stored(key) is some(before) {
    identical(@stored(key), some(Stored { ..before, priority: old priority }))
  }

  claim every other: K {
    other == key or identical(@stored(other), (old self).stored(other))
  }

  if not can_be_ordered(priority) { fail :unordered_priority }

  at = @position(key) else fail :unknown_key
  @ranking.set_priority(at, priority)
}

// Adds an entry if its key is new. Otherwise it replaces that key's priority and payload, and the
// entry keeps its arrival. The only refusal is `:unordered_priority`.
pub inline fn KeyedQueue.add_or_update(edit self, key: K, take priority: P, take payload: V)
    fails Refusal {
  from key
  claim never panics except [arrivals_ran_out]
  claim before arrivals_ran_out() { (old self).arrival_count() == Int.max_value() }
  claim terminates
  claim fails == (old priority != old priority)
  claim if fails { fails :unordered_priority }
  claim if fails { identical(self, old self) } else { @holds(key, old priority, old payload) }
  claim @size() == (old self).size() + if succeeds and not (old self).has(key) { 1 } else { 0 }

  claim if succeeds {
    match (old self).stored(key) {
      some(before) => @stored(key)?.arrival == before.arrival
      none => @arrived_last(key)
    }
  }

  claim every other: K {
    other == key or identical(@stored(other), (old self).stored(other))
  }

  if not can_be_ordered(priority) { fail :unordered_priority }

  if @position(key) is some(at) {
    @payloads.value_at(at) = payload
    @ranking.set_priority(at, priority)
  } else {
    @payloads[key] = payload
    finish_adding(edit @payloads, edit @ranking, priority)
  }
}

// Gives a key's entry a new key, in amortised logarithmic time. The entry keeps its priority,
// payload and arrival. It's refused with `:unknown_key` if `key` isn't in the queue, or else with
// `:duplicate_key` if another entry has `new_key`.
pub fn KeyedQueue.change_key(edit self, key: K, new_key: K) fails Refusal {
  from new_key
  claim never panics
  claim terminates
  claim fails == (not (old self).has(key) or (new_key != key and (old self).has(new_key)))
  claim (fails :unknown_key) == not (old self).has(key)
  claim if fails and (old self).has(key) { fails :duplicate_key }
  claim if fails or new_key == key { identical(self, old self) } else { @stored(key) is none }
  claim @size() == (old self).size()
  claim if succeeds { identical(@stored(new_key), (old self).stored(key)) }
  claim every other: K {
    other == key or other == new_key or identical(@stored(other), (old self).stored(other))
  }

  at = @position(key) else fail :unknown_key
  if new_key == key { return }
  if @has(new_key) { fail :duplicate_key }

  // A Map can't change a key in place, so the entry goes to the end, and the ranking follows it.
  // Moving it back would mean copying and hashing another entry's key, however long that is.
  stored_key = copy @payloads.key_at(at)  // With `key`, the queue would keep a borrow of it.
  payload = @payloads.swap_remove(stored_key) else panic("a key that was just read is in the map")
  @payloads[new_key] = payload
  @ranking.move_to_end(at)
}

// Takes the first entry out of the queue, in amortised logarithmic time.
pub inline fn KeyedQueue.pop(edit self) -> Entry<K, P, V>? {
  claim never panics
  claim terminates
  claim (result is none) == (old self).is_empty()
  claim if result is some(entry) {
    (old self).is_next(entry.key) and @has_lost_only(entry, old self)
  } else {
    identical(self, old self)
  }

  @remove_at(try @ranking.first())
}

// Takes a key's entry out of the queue, in amortised logarithmic time. Returns none if the key
// isn't in the queue.
pub inline fn KeyedQueue.cancel(edit self, key: K) -> Entry<K, P, V>? {
  from self
  claim never panics
  claim terminates
  claim result?.key == if (old self).has(key) { some(key) } else { none }
  claim if result is some(entry) {
    @has_lost_only(entry, old self)
  } else {
    identical(self, old self)
  }

  @remove_at(try @position(key))
}

// Takes out every entry that `matches`, and returns them in the order that they would have left, in
// the time of a sort. `matches` is asked once about each entry, earliest arrival first.
pub fn KeyedQueue.cancel_where(
  edit self,
  matches: fn(EntryView<K, P, V>) -> Bool,
) -> List<Entry<K, P, V>> {
  from self
  spec before = old self

  claim every key: K {
    is_matched = before.get(key) is some(view) and matches(view)
    identical(@stored(key), if is_matched { none } else { before.stored(key) })
  }

  claim @size() == before.size() - result.size
  claim every entry in result {
    before.holds(entry.key, entry.priority, entry.payload) and not @has(entry.key)
  }

  claim every key: K {
    if before.has(key) and not @has(key) {
      any entry in result { entry.key == key }
    }
  }

  claim every later in 0..result.size {
    every earlier in 0..later { before.leaves_before(result[earlier].key, result[later].key) }
  }

  is_match = @ask_about_each(matches)
  prove every at in 0..@payloads.size {
    before.get(@payloads.key_at(at)) is some(view) and is_match[at] == matches(view)
  }

  prove every key: K {
    (before.get(key) is some(view) and matches(view)) == before.is_match_from(key, is_match, 0)
  }

  var matched = @remove_matches(is_match)
  proof matches_can_be_ordered(before, matched)
  matched.sort_with(Match.comes_before)
  proof sorted_matches_are_in_line(before, matched)
  entries_of(matched)
}

// Gives each entry the priority that `new_priority` returns for it, in the time of a sort. Entries
// keep their arrivals. `new_priority` is asked once about each entry, earliest arrival first. The
// only refusal is `:unordered_priority`, and then no entry changes.
pub fn KeyedQueue.reprioritise_all(edit self, new_priority: fn(EntryView<K, P, V>) -> P)
    fails Refusal {
  spec before = old self

  claim fails == any key: K {
    before.get(key) is some(view) and new_priority(view) != new_priority(view)
  }

  claim if fails { fails :unordered_priority and identical(self, before) }
  claim @size() == before.size() and every key: K { @has(key) == before.has(key) }
  claim if succeeds {
    every key: K {
      if before.get(key) is some(view) and before.stored(key) is some(entry) {
        identical(@stored(key), some(Stored { ..entry, priority: new_priority(view) }))
      }
    }
  }

  priorities = @ask_about_each(new_priority)
  prove every at in 0..@payloads.size {
    before.get(@payloads.key_at(at)) is some(view) and identical(priorities[at], new_priority(view))
  }

  if not priorities.all(can_be_ordered) { fail :unordered_priority }

  @ranking.set_priorities(priorities)
}

// A NaN is neither before nor after anything, so in the heap it would put other entries out of
// order too. It's the only ordered value that doesn't equal itself.
fn can_be_ordered<P: Ordered>(priority: P) -> Bool { priority == priority }

// The claims above are written in these terms.

// All that the queue keeps for a key. A later arrival has a larger number.
pub spec data Stored<P, V> { priority: P, arrival: Int, payload: V }

pub spec fn KeyedQueue.stored(self, key: K) -> Stored<P, V>? {
  at = try @payloads.position(key)
  rank = @ranking.rank_at(at)
  Stored { priority: rank.priority, arrival: rank.arrival, payload: @payloads.value_at(at) }
}

// How many entries the queue has ever been given.
pub spec fn KeyedQueue.arrival_count(self) -> Int { @ranking.arrival_count() }

pub spec fn KeyedQueue.holds(self, key: K, priority: P, payload: V) -> Bool {
  @stored(key) is some(found)
    and identical(found.priority, priority)
    and identical(found.payload, payload)
}

pub spec fn KeyedQueue.holds_all(self, views: [EntryView<K, P, V>]) -> Bool {
  every view in views { @holds(view.key, view.priority, view.payload) }
}

// Whether a key's entry would be at the front of a list sorted by priority and then by arrival.
pub spec fn KeyedQueue.is_next(self, key: K) -> Bool {
  @stored(key) is some(first) and every other: K {
    if other != key and @stored(other) is some(waiting) {
      first.priority < waiting.priority
        or (first.priority == waiting.priority and first.arrival < waiting.arrival)
    }
  }
}

// Whether both keys are in the queue, and `key` would be the earlier in such a list.
pub spec fn KeyedQueue.leaves_before(self, key: K, other: K) -> Bool {
  @stored(key) is some(first)
    and @stored(other) is some(second)
    and (first.priority < second.priority
      or (first.priority == second.priority and first.arrival < second.arrival))
}

pub spec fn KeyedQueue.count_ahead(self, key: K) -> Int {
  @payloads.keys().count(other => @leaves_before(other, key))
}

pub spec fn KeyedQueue.arrived_before(self, key: K, other: K) -> Bool {
  @stored(key) is some(first) and @stored(other) is some(second) and first.arrival < second.arrival
}

pub spec fn KeyedQueue.arrived_last(self, key: K) -> Bool {
  @stored(key) is some(last) and every other: K {
    if other != key and @stored(other) is some(earlier) { earlier.arrival < last.arrival }
  }
}

// Whether `before` had the entry, and this queue is the same but for no longer having it.
pub spec fn KeyedQueue.has_lost_only(
  self,
  entry: Entry<K, P, V>,
  before: KeyedQueue<K, P, V>,
) -> Bool {
  before.holds(entry.key, entry.priority, entry.payload)
    and @stored(entry.key) is none
    and @size() == before.size() - 1
    and every other: K {
      other == entry.key or identical(@stored(other), before.stored(other))
    }
}
