// The rule about a queue that's saved and restored, and then its helpers.
import ../keyedqueue { KeyedQueue }
import ../ranking { arrivals_ran_out }
import ./calls { Call, make_call }

// A restart costs nobody their turn. Whatever calls come after it, each takes the same key from the
// restored queue as from the original, and leaves the two alike.
pub fn restart_changes_no_turn<K: Key + Copy + Owned, P: Ordered + Copy + Owned, V: Copy + Owned>(
  edit queue: KeyedQueue<K, P, V>,
  calls: [Call<K, P, V>],
) -> Bool {
  claim result

  var restored = restore(queue)
  for call in calls {
    // This is why the next call gets the same answer from both.
    invariant are_alike(queue, restored)

    if not make_call_in_both(edit queue, edit restored, call) { return false }
  }

  true
}

fn restore<K: Key + Copy + Owned, P: Ordered + Copy + Owned, V: Copy + Owned>(
  queue: KeyedQueue<K, P, V>,
) -> KeyedQueue<K, P, V> {
  claim never panics except [arrivals_ran_out]
  claim are_alike(queue, result)

  saved = queue.by_arrival()
  var restored = KeyedQueue<K, P, V>.new()
  for done, entry in saved {
    invariant every key: K {
      restored.has(key) == any place in 0..done { saved[place].key == key }
    }

    invariant is_part_of(restored, queue)

    prove not restored.has(entry.key) and entry.priority == entry.priority
    prove every key: K {
      if restored.has(key) { queue.arrived_before(key, entry.key) }
    }

    restored.add(entry.key, entry.priority, entry.payload) catch _ {
      panic("a saved entry is never refused")
    }
  }

  restored
}

fn make_call_in_both<K: Key + Copy + Owned, P: Ordered + Copy + Owned, V: Copy + Owned>(
  edit a: KeyedQueue<K, P, V>,
  edit b: KeyedQueue<K, P, V>,
  call: Call<K, P, V>,
) -> Bool {
  proved require are_alike(a, b)
  claim result and are_alike(a, b)

  make_call(edit a, call)?.key == make_call(edit b, call)?.key
}

// Whether two queues have the same keys, priorities and payloads, which arrived in the same order.
spec fn are_alike<K: Key + Copy, P: Ordered + Owned, V>(
  a: KeyedQueue<K, P, V>,
  b: KeyedQueue<K, P, V>,
) -> Bool {
  is_part_of(b, a) and every key: K { (a.stored(key) is none) == (b.stored(key) is none) }
}

spec fn is_part_of<K: Key + Copy, P: Ordered + Owned, V>(
  some_of: KeyedQueue<K, P, V>,
  whole: KeyedQueue<K, P, V>,
) -> Bool {
  (every key: K {
    if some_of.stored(key) is some(entry) { whole.holds(key, entry.priority, entry.payload) }
  })
    and every key: K {
      every other: K {
        if some_of.arrived_before(key, other) { whole.arrived_before(key, other) }
      }
    }
}
