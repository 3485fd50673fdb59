// Describes a queue that's partway through cancelling many entries.

part of keyedqueue

// Whether a key's position is `start` or later, and is one at which `leaves` is true.
spec fn KeyedQueue.is_marked(self, key: K, leaves: [Bool], start: Int) -> Bool {
  @payloads.position(key) is some(at) and start <= at < leaves.size and leaves[at]
}

spec fn KeyedQueue.had(self, leaver: Leaver<K, P, V>) -> Bool {
  @holds(leaver.entry.key, leaver.entry.priority, leaver.entry.payload)
    and @stored(leaver.entry.key)?.arrival == leaver.arrival
}

spec fn KeyedQueue.had_all(self, leavers: [Leaver<K, P, V>]) -> Bool {
  leavers.all_distinct(leaver => leaver.entry.key) and every leaver in leavers { @had(leaver) }
}

// Whether the entries that were marked from `start` on have moved to `leavers`, and no others have.
spec fn KeyedQueue.has_lost_marked(
  self,
  before: KeyedQueue<K, P, V>,
  leaves: [Bool],
  start: Int,
  leavers: [Leaver<K, P, V>],
) -> Bool {
  @size() == before.size() - leavers.size
    and @arrival_count() == before.arrival_count()
    and before.had_all(leavers)
    and (every leaver in leavers { before.is_marked(leaver.entry.key, leaves, start) })
    and every key: K {
      if before.is_marked(key, leaves, start) {
        @stored(key) is none and any leaver in leavers { leaver.entry.key == key }
      } else {
        identical(@stored(key), before.stored(key))
      }
    }
}

proof fn leavers_can_be_ordered<K: Key + Copy, P: Ordered + Owned, V>(
  queue: KeyedQueue<K, P, V>,
  leavers: [Leaver<K, P, V>],
) {
  require queue.had_all(leavers)
  claim is_strict_weak_order(leavers, Leaver.comes_before)

  prove every leaver in leavers { leaver.entry.priority == leaver.entry.priority }
}
