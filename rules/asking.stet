// The rules about the order in which a user's function is asked about entries.
import ../keyedqueue { KeyedQueue }

// A function that counts is asked about each entry once, earliest arrival first. A restored queue
// has the same order of arrival, so it asks as the original would. These return the keys as asked.

pub fn cancel_first_asked<K: Key + Copy + Owned, P: Ordered + Copy + Owned, V: Copy + Owned>(
  edit queue: KeyedQueue<K, P, V>,
  count: Int,
) -> List<K> {
  claim are_keys_by_arrival(result, old queue)

  var asked = List<K>()
  _ = queue.cancel_where(entry => {
    asked.push(entry.key)
    asked.size <= count
  })

  asked
}

pub fn reprioritise_first_asked<K: Key + Copy + Owned, P: Ordered + Copy + Owned, V: Copy + Owned>(
  edit queue: KeyedQueue<K, P, V>,
  count: Int,
  priority: P,
) -> List<K> {
  claim are_keys_by_arrival(result, old queue)

  var asked = List<K>()
  queue.reprioritise_all(entry => {
    asked.push(entry.key)
    if asked.size <= count { copy priority } else { copy entry.priority }
  }) catch _ {}

  asked
}

spec fn are_keys_by_arrival<K: Key + Copy, P: Ordered + Owned, V>(
  keys: [K],
  queue: KeyedQueue<K, P, V>,
) -> Bool {
  keys.size == queue.size() and every later in 0..keys.size {
    queue.has(keys[later])
      and every earlier in 0..later { queue.arrived_before(keys[earlier], keys[later]) }
  }
}
