// The rules about the order that entries leave in. Each helper follows the rule that uses it.
import ../keyedqueue { Entry, KeyedQueue }
import ./calls { Call, make_call }

// The entry that's shown is the one that's taken.
pub fn peek_shows_what_pop_takes<K: Key + Copy + Owned, P: Ordered + Copy + Owned, V: Copy + Owned>(
  edit queue: KeyedQueue<K, P, V>,
) -> Bool {
  claim result

  shown = queue.peek().map(view => copy view.key)
  queue.pop()?.key == shown
}

// Nobody jumps the queue. Whatever calls come after `newcomer` is added, while it and `waiting` are
// both there, under whatever keys, it's only ever next if its priority is lower.
pub fn newcomer_waits_its_turn<K: Key + Copy + Owned, P: Ordered + Copy + Owned, V: Copy + Owned>(
  edit queue: KeyedQueue<K, P, V>,
  waiting: K,
  newcomer: Entry<K, P, V>,
  calls: [Call<K, P, V>],
) -> Bool {
  claim result

  if not queue.has(waiting) { return true }
  queue.add(newcomer.key, newcomer.priority, newcomer.payload) catch _ { return true }
  var earlier_key = copy waiting, later_key = copy newcomer.key
  for call in calls {
    invariant queue.arrived_before(earlier_key, later_key)

    earlier_key = key_after(queue, call, earlier_key)
    later_key = key_after(queue, call, later_key)
    if call is :cancel_keys(keys) and (keys.has(earlier_key) or keys.has(later_key)) { return true }
    if make_call(edit queue, call) is some(gone) {
      if gone.key == earlier_key or gone.key == later_key { return true }
    }
  }

  passed = copy (queue.get(earlier_key) else return false).priority
  taken = queue.pop() else return false
  taken.key != later_key or taken.priority < passed
}

// The key that a waiting entry will have once `call` is made.
fn key_after<K: Key + Copy + Owned, P: Ordered + Copy + Owned, V: Copy + Owned>(
  queue: KeyedQueue<K, P, V>,
  call: Call<K, P, V>,
  key: K,
) -> K {
  match call {
    :change_key(changed, new_key) if changed == key and not queue.has(new_key) => new_key
    else => key
  }
}

// A change of key costs nobody their place, even if it's refused. Any two who were waiting are
// still there, with their own priorities and payloads, and still leave in the same order.
pub fn change_of_key_moves_nobody<K: Key + Copy + Owned, P: Ordered + Copy + Owned, V: Copy + Owned>(
  edit queue: KeyedQueue<K, P, V>,
  key: K,
  new_key: K,
) {
  spec before = old queue

  claim every one: K {
    one_now = if succeeds and one == key { new_key } else { one }
    if before.stored(one) is some(entry) {
      queue.holds(one_now, entry.priority, entry.payload) and every other: K {
        other_now = if succeeds and other == key { new_key } else { other }
        if before.leaves_before(one, other) { queue.leaves_before(one_now, other_now) }
      }
    }
  }

  queue.change_key(key, new_key)
}

// Nobody is forgotten. Taking entries until there are none gives every key exactly once, with the
// priority and payload that it had, and never a lower priority after a higher one.
pub fn take_all<K: Key + Copy + Owned, P: Ordered + Copy + Owned, V: Copy + Owned>(
  edit queue: KeyedQueue<K, P, V>,
) -> List<Entry<K, P, V>> {
  spec before = old queue

  claim terminates
  claim result.size == before.size() and are_in_order(result)
  claim every entry in result { before.holds(entry.key, entry.priority, entry.payload) }
  claim every key: K {
    if before.has(key) {
      any entry in result { entry.key == key }
    }
  }

  var taken = List<Entry<K, P, V>>()
  loop {
    invariant taken.size + queue.size() == before.size() and are_in_order(taken)
    invariant every entry in taken {
      before.holds(entry.key, entry.priority, entry.payload) and queue.stored(entry.key) is none
    }

    invariant every key: K {
      identical(queue.stored(key), before.stored(key)) or any entry in taken { entry.key == key }
    }

    invariant every key: K {
      if queue.stored(key) is some(left) {
        identical(queue.stored(key), before.stored(key))
          and every entry in taken { entry.priority <= left.priority }
      }
    }

    decreases queue.size()

    taken.push(queue.pop() else return taken)
  }
}

spec fn are_in_order<K: Key, P: Ordered, V>(entries: [Entry<K, P, V>]) -> Bool {
  every later in 0..entries.size {
    every earlier in 0..later {
      entries[earlier].key != entries[later].key
        and entries[earlier].priority <= entries[later].priority
    }
  }
}
