// Describes a queue that's partway through cancelling many entries, and shows how places change.

part of keyedqueue

// Whether a key's position is `start` or later, and is one at which `is_match` is true.
spec fn KeyedQueue.is_match_from(self, key: K, is_match: [Bool], start: Int) -> Bool {
  @payloads.position(key) is some(at) and start <= at < is_match.size and is_match[at]
}

spec fn KeyedQueue.had(self, one: Match<K, P, V>) -> Bool {
  @holds(one.entry.key, one.entry.priority, one.entry.payload)
    and @stored(one.entry.key)?.arrival == one.arrival
}

spec fn KeyedQueue.had_all(self, matched: [Match<K, P, V>]) -> Bool {
  matched.all_distinct(one => one.entry.key) and every one in matched { @had(one) }
}

// Whether the entries that match from `start` on have moved to `matched`, and no others have.
spec fn KeyedQueue.has_lost_matches(
  self,
  before: KeyedQueue<K, P, V>,
  is_match: [Bool],
  start: Int,
  matched: [Match<K, P, V>],
) -> Bool {
  @size() == before.size() - matched.size
    and @arrival_count() == before.arrival_count()
    and before.had_all(matched)
    and (every one in matched { before.is_match_from(one.entry.key, is_match, start) })
    and every key: K {
      if before.is_match_from(key, is_match, start) {
        @stored(key) is none and any one in matched { one.entry.key == key }
      } else {
        identical(@stored(key), before.stored(key))
      }
    }
}

spec fn Match.rank<K, P: Ordered + Owned, V>(self) -> Rank<P> {
  Rank { priority: @entry.priority, arrival: @arrival }
}

proof fn matches_can_be_ordered<K: Key + Copy, P: Ordered + Owned, V>(
  queue: KeyedQueue<K, P, V>,
  matched: [Match<K, P, V>],
) {
  require queue.had_all(matched)
  claim is_strict_weak_order(matched, Match.comes_before)

  prove every one in matched { one.entry.priority == one.entry.priority }
  prove every a in matched {
    every b in matched {
      every c in matched {
        not (a.comes_before(b) and b.comes_before(a))
          and (not a.comes_before(c) or a.comes_before(b) or b.comes_before(c))
      }
    }
  } by {
    order_is_strict_and_weak(a.rank(), b.rank(), c.rank())
  }
}

// Sorting only says that no match comes before an earlier one. But no two of them tie.
proof fn sorted_matches_are_in_line<K: Key + Copy, P: Ordered + Owned, V>(
  queue: KeyedQueue<K, P, V>,
  matched: [Match<K, P, V>],
) {
  require queue.had_all(matched)
  require every later in 0..matched.size {
    every earlier in 0..later { not matched[later].comes_before(matched[earlier]) }
  }

  claim every later in 0..matched.size {
    every earlier in 0..later {
      queue.leaves_before(matched[earlier].entry.key, matched[later].entry.key)
    }
  }

  prove every one in matched { one.entry.priority == one.entry.priority }
  prove every later in 0..matched.size {
    every earlier in 0..later { matched[earlier].comes_before(matched[later]) }
  } by {
    prove matched[earlier].arrival != matched[later].arrival
    two_priorities_compare(matched[earlier].entry.priority, matched[later].entry.priority)
  }
}

// The keys that would leave before `key`, in no particular order.
spec fn KeyedQueue.keys_ahead(self, key: K) -> [K] {
  claim result.size == @count_ahead(key) and result.all_distinct(other => other)
  claim every other: K { result.has(other) == @leaves_before(other, key) }

  keys = @payloads.keys()
  prove keys.all_distinct(other => other)
  prove every other: K { keys.has(other) == (@stored(other) is not none) }
  keys.filter(other => @leaves_before(other, key))
}

// The entry that's taken had nobody ahead of it, and everyone else then has one fewer.
internal proof fn pop_moves_the_line_up<K: Key + Copy, P: Ordered + Owned, V>(
  before: KeyedQueue<K, P, V>,
  after: KeyedQueue<K, P, V>,
  taken: Entry<K, P, V>,
  key: K,
) {
  require before.is_next(taken.key), after.has_lost_only(taken, before), before.has(key)
  claim after.count_ahead(key) >= 0
  claim before.count_ahead(key) == if key == taken.key { 0 } else { after.count_ahead(key) + 1 }

  ahead = before.keys_ahead(key)
  if key != taken.key {
    still_ahead = after.keys_ahead(key) + [taken.key]
    pigeonhole(ahead, other => other, still_ahead)
    pigeonhole(still_ahead, other => other, ahead)
  }
}
