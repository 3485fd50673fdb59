// Describes a queue that's partway through cancelling many entries, and shows how places change.

part of keyedqueue

// Whether a key's position is `start` or later, and is one at which `leaves` is true.
spec fn KeyedQueue.is_marked(self, key: K, leaves: [Bool], start: Int) -> Bool {
  @payloads.position(key) is some(at) and start <= at < leaves.size and leaves[at]
}

spec fn KeyedQueue.had(self, leaver: Leaver<K, P, V>) -> Bool {
  @holds(leaver.entry.key, leaver.entry.priority, leaver.entry.payload)
    and @stored(leaver.entry.key)?.arrival == leaver.arrival
}

spec fn KeyedQueue.had_all(self, leavers: [Leaver<K, P, V>]) -> Bool {
  leavers.all_distinct(leaver => leaver.entry.key) and every leaver in leavers { @had(leaver) }
}

// Whether the entries that were marked from `start` on have moved to `leavers`, and no others have.
spec fn KeyedQueue.has_lost_marked(
  self,
  before: KeyedQueue<K, P, V>,
  leaves: [Bool],
  start: Int,
  leavers: [Leaver<K, P, V>],
) -> Bool {
  @size() == before.size() - leavers.size
    and @arrival_count() == before.arrival_count()
    and before.had_all(leavers)
    and (every leaver in leavers { before.is_marked(leaver.entry.key, leaves, start) })
    and every key: K {
      if before.is_marked(key, leaves, start) {
        @stored(key) is none and any leaver in leavers { leaver.entry.key == key }
      } else {
        identical(@stored(key), before.stored(key))
      }
    }
}

spec fn Leaver.rank<K, P: Ordered + Owned, V>(self) -> Rank<P> {
  Rank { priority: @entry.priority, arrival: @arrival }
}

proof fn leavers_can_be_ordered<K: Key + Copy, P: Ordered + Owned, V>(
  queue: KeyedQueue<K, P, V>,
  leavers: [Leaver<K, P, V>],
) {
  require queue.had_all(leavers)
  claim is_strict_weak_order(leavers, Leaver.comes_before)

  prove every leaver in leavers { leaver.entry.priority == leaver.entry.priority }
  prove every a in leavers {
    every b in leavers {
      every c in leavers {
        not (a.comes_before(b) and b.comes_before(a))
          and (not a.comes_before(c) or a.comes_before(b) or b.comes_before(c))
      }
    }
  } by {
    order_is_strict_and_weak(a.rank(), b.rank(), c.rank())
  }
}

// Sorting only says that no leaver comes before an earlier one. But no two of them tie.
proof fn sorted_leavers_are_in_line<K: Key + Copy, P: Ordered + Owned, V>(
  queue: KeyedQueue<K, P, V>,
  leavers: [Leaver<K, P, V>],
) {
  require queue.had_all(leavers)
  require every later in 0..leavers.size {
    every earlier in 0..later { not leavers[later].comes_before(leavers[earlier]) }
  }

  claim every later in 0..leavers.size {
    every earlier in 0..later {
      queue.leaves_before(leavers[earlier].entry.key, leavers[later].entry.key)
    }
  }

  prove every leaver in leavers { leaver.entry.priority == leaver.entry.priority }
  prove every later in 0..leavers.size {
    every earlier in 0..later { leavers[earlier].comes_before(leavers[later]) }
  } by {
    prove leavers[earlier].arrival != leavers[later].arrival
    two_priorities_compare(leavers[earlier].entry.priority, leavers[later].entry.priority)
  }
}

// The keys that would leave before `key`, in no particular order.
spec fn KeyedQueue.keys_ahead(self, key: K) -> [K] {
  claim result.size == @count_ahead(key) and result.all_distinct(other => other)
  claim every other: K { result.has(other) == @leaves_before(other, key) }

  keys = @payloads.keys()
  prove keys.all_distinct(other => other)
  prove every other: K { keys.has(other) == (@stored(other) is not none) }
  keys.filter(other => @leaves_before(other, key))
}

// The entry that's taken had nobody ahead of it, and everyone else then has one fewer.
internal proof fn pop_moves_the_line_up<K: Key + Copy, P: Ordered + Owned, V>(
  before: KeyedQueue<K, P, V>,
  after: KeyedQueue<K, P, V>,
  taken: Entry<K, P, V>,
  key: K,
) {
  require before.is_next(taken.key), after.has_lost_only(taken, before), before.has(key)
  claim after.count_ahead(key) >= 0
  claim before.count_ahead(key) == if key == taken.key { 0 } else { after.count_ahead(key) + 1 }

  ahead = before.keys_ahead(key)
  if key != taken.key {
    still_ahead = after.keys_ahead(key) + [taken.key]
    pigeonhole(ahead, other => other, still_ahead)
    pigeonhole(still_ahead, other => other, ahead)
  }
}
