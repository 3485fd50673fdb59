// Rules about several calls, in a user's terms. None of them mentions the arrival numbers or the
// ranks that the queue's own claims are written in. The package's users can't import this file.
import ./keyedqueue { Entry, KeyedQueue }

pub type Call<K, P, V> =
  | add(K, P, V)
  | reprioritise(K, P)
  | add_or_update(K, P, V)
  | pop
  | cancel(K)

// Makes a call, whether or not it's refused, and returns the entry that it takes out.
inline fn make_call<K: Key + Copy + Owned, P: Ordered + Copy + Owned, V: Copy + Owned>(
  edit queue: KeyedQueue<K, P, V>,
  call: Call<K, P, V>,
) -> Entry<K, P, V>? {
  match call {
    :add(key, priority, payload) => queue.add(key, priority, payload) catch _ {}
    :reprioritise(key, priority) => queue.reprioritise(key, priority) catch _ {}
    :add_or_update(key, priority, payload) => queue.add_or_update(key, priority, payload) catch _ {}
    :pop => return queue.pop()
    :cancel(key) => return queue.cancel(key)
  }

  none
}

// Nobody jumps the queue. Whatever calls come after `newcomer` is added, while it and `waiting` are
// both there, it's only ever next if its priority is lower.
pub fn newcomer_waits_its_turn<K: Key + Copy + Owned, P: Ordered + Copy + Owned, V: Copy + Owned>(
  edit queue: KeyedQueue<K, P, V>,
  waiting: K,
  newcomer: Entry<K, P, V>,
  calls: [Call<K, P, V>],
) -> Bool {
  claim result

  if not queue.has(waiting) { return true }
  queue.add(newcomer.key, newcomer.priority, newcomer.payload) catch _ { return true }
  for call in calls {
    invariant queue.stored(waiting) is some(earlier)
      and queue.stored(newcomer.key) is some(later)
      and earlier.arrival < later.arrival

    if make_call(edit queue, call) is some(gone) {
      if gone.key == waiting or gone.key == newcomer.key { return true }
    }
  }

  passed = copy (queue.get(waiting) else return false).priority
  taken = queue.pop() else return false
  taken.key != newcomer.key or taken.priority < passed
}

// Nobody is forgotten. Taking entries until there are none gives every key exactly once, with the
// priority and payload that it had, and never a lower priority after a higher one.
pub fn take_all<K: Key + Copy + Owned, P: Ordered + Copy + Owned, V: Copy + Owned>(
  edit queue: KeyedQueue<K, P, V>,
) -> List<Entry<K, P, V>> {
  spec before = old queue

  claim terminates
  claim result.size == before.size() and are_in_order(result)
  claim every entry in result { before.holds(entry.key, entry.priority, entry.payload) }
  claim every key: K {
    if before.has(key) {
      any entry in result { entry.key == key }
    }
  }

  var taken = List<Entry<K, P, V>>()
  loop {
    invariant taken.size + queue.size() == before.size() and are_in_order(taken)
    invariant every entry in taken {
      before.holds(entry.key, entry.priority, entry.payload) and queue.stored(entry.key) is none
    }

    invariant every key: K {
      identical(queue.stored(key), before.stored(key)) or any entry in taken { entry.key == key }
    }

    invariant every key: K {
      if queue.stored(key) is some(left) {
        identical(queue.stored(key), before.stored(key))
          and every entry in taken { entry.priority <= left.priority }
      }
    }

    decreases queue.size()

    taken.push(queue.pop() else return taken)
  }
}

spec fn are_in_order<K: Key, P: Ordered, V>(entries: [Entry<K, P, V>]) -> Bool {
  every later in 0..entries.size {
    every earlier in 0..later {
      entries[earlier].key != entries[later].key
        and entries[earlier].priority <= entries[later].priority
    }
  }
}

// The entry that's shown is the one that's taken.
pub fn peek_shows_what_pop_takes<K: Key + Copy + Owned, P: Ordered + Copy + Owned, V: Copy + Owned>(
  edit queue: KeyedQueue<K, P, V>,
) -> Bool {
  claim result

  shown = queue.peek().map(view => copy view.key)
  queue.pop()?.key == shown
}

// A call that takes a function is only proved for the functions that it's given. These look up
// their answers, so they stand for any function that goes by the entry that it's shown.

pub fn give_priorities<K: Key + Copy + Owned, P: Ordered + Copy + Owned, V: Copy + Owned>(
  edit queue: KeyedQueue<K, P, V>,
  priorities: Map<K, P>,
) {
  claim never panics
  claim terminates

  queue.reprioritise_all(entry => copy (priorities.get(entry.key) else entry.priority)) catch _ {}
}

pub fn cancel_keys<K: Key + Copy + Owned, P: Ordered + Copy + Owned, V: Copy + Owned>(
  edit queue: KeyedQueue<K, P, V>,
  keys: Set<K>,
) {
  claim never panics
  claim terminates

  _ = queue.cancel_where(entry => keys.has(entry.key))
}

// A generic function is only proved for the types that it's called with. These calls have all of
// the queue, and the rules above, proved for each kind of priority.

pub fn with_ints(entry: Entry<Int, Int, Int>) { use_every_call(entry) }

pub fn with_floats(entry: Entry<Text, F64, List<Text>>) { use_every_call(entry) }

pub fn with_texts(entry: Entry<Int, Text, Int>) { use_every_call(entry) }

pub fn with_tuples(entry: Entry<Int, (Int, Int), Int>) { use_every_call(entry) }

pub data Urgency { ward: Text, score: F64 }
Urgency is Ordered

pub fn with_records(entry: Entry<Int, Urgency, Int>) { use_every_call(entry) }

fn use_every_call<K: Key + Copy + Owned, P: Ordered + Copy + Owned, V: Copy + Owned>(
  entry: Entry<K, P, V>,
) {
  var queue = KeyedQueue<K, P, V>.new()
  _ = newcomer_waits_its_turn(edit queue, entry.key, entry, [])
  _ = peek_shows_what_pop_takes(edit queue)
  _ = take_all(edit queue)
  _ = (queue.size(), queue.is_empty())
  _ = (queue.place_in_line(entry.key), queue.by_arrival(), queue.first_entries(1))
  give_priorities(edit queue, Map())
  cancel_keys(edit queue, Set())
}
