// Rules about several calls, in a user's terms. None of them mentions the arrival numbers or the
// ranks that the queue's own claims are written in. The package's users can't import this file.
import ./keyedqueue { Entry, EntryView, KeyedQueue, pop_moves_the_line_up }
import ./ranking { arrivals_ran_out }

pub type Call<K: Key, P, V> =
  | add(K, P, V)
  | reprioritise(K, P)
  | add_or_update(K, P, V)
  | change_key(K, K)
  | pop
  | cancel(K)
  | cancel_keys(Set<K>)
  | give_priorities(Map<K, P>)

// Makes a call, whether or not it's refused, and returns the entry that `pop` or `cancel` takes
// out.
inline fn make_call<K: Key + Copy + Owned, P: Ordered + Copy + Owned, V: Copy + Owned>(
  edit queue: KeyedQueue<K, P, V>,
  call: Call<K, P, V>,
) -> Entry<K, P, V>? {
  match call {
    :add(key, priority, payload) => queue.add(key, priority, payload) catch _ {}
    :reprioritise(key, priority) => queue.reprioritise(key, priority) catch _ {}
    :add_or_update(key, priority, payload) => queue.add_or_update(key, priority, payload) catch _ {}
    :change_key(key, new_key) => queue.change_key(key, new_key) catch _ {}
    :pop => return queue.pop()
    :cancel(key) => return queue.cancel(key)
    :cancel_keys(keys) => cancel_keys(edit queue, keys)
    :give_priorities(priorities) => give_priorities(edit queue, priorities)
  }

  none
}

// The key that a waiting entry will have once `call` is made.
fn key_after<K: Key + Copy + Owned, P: Ordered + Copy + Owned, V: Copy + Owned>(
  queue: KeyedQueue<K, P, V>,
  call: Call<K, P, V>,
  key: K,
) -> K {
  match call {
    :change_key(changed, new_key) if changed == key and not queue.has(new_key) => new_key
    else => key
  }
}

// Nobody jumps the queue. Whatever calls come after `newcomer` is added, while it and `waiting` are
// both there, under whatever keys, it's only ever next if its priority is lower.
pub fn newcomer_waits_its_turn<K: Key + Copy + Owned, P: Ordered + Copy + Owned, V: Copy + Owned>(
  edit queue: KeyedQueue<K, P, V>,
  waiting: K,
  newcomer: Entry<K, P, V>,
  calls: [Call<K, P, V>],
) -> Bool {
  claim result

  if not queue.has(waiting) { return true }
  queue.add(newcomer.key, newcomer.priority, newcomer.payload) catch _ { return true }
  var earlier_key = copy waiting, later_key = copy newcomer.key
  for call in calls {
    invariant queue.arrived_before(earlier_key, later_key)

    earlier_key = key_after(queue, call, earlier_key)
    later_key = key_after(queue, call, later_key)
    if call is :cancel_keys(keys) and (keys.has(earlier_key) or keys.has(later_key)) { return true }
    if make_call(edit queue, call) is some(gone) {
      if gone.key == earlier_key or gone.key == later_key { return true }
    }
  }

  passed = copy (queue.get(earlier_key) else return false).priority
  taken = queue.pop() else return false
  taken.key != later_key or taken.priority < passed
}

// A change of key costs nobody their place, even if it's refused. Any two who were waiting are
// still there, with their own priorities and payloads, and still leave in the same order.
pub fn change_of_key_moves_nobody<K: Key + Copy + Owned, P: Ordered + Copy + Owned, V: Copy + Owned>(
  edit queue: KeyedQueue<K, P, V>,
  key: K,
  new_key: K,
) {
  spec before = old queue

  claim every one: K {
    one_now = if succeeds and one == key { new_key } else { one }
    if before.stored(one) is some(entry) {
      queue.holds(one_now, entry.priority, entry.payload) and every other: K {
        other_now = if succeeds and other == key { new_key } else { other }
        if before.leaves_before(one, other) { queue.leaves_before(one_now, other_now) }
      }
    }
  }

  queue.change_key(key, new_key)
}

// Nobody is forgotten. Taking entries until there are none gives every key exactly once, with the
// priority and payload that it had, and never a lower priority after a higher one.
pub fn take_all<K: Key + Copy + Owned, P: Ordered + Copy + Owned, V: Copy + Owned>(
  edit queue: KeyedQueue<K, P, V>,
) -> List<Entry<K, P, V>> {
  spec before = old queue

  claim terminates
  claim result.size == before.size() and are_in_order(result)
  claim every entry in result { before.holds(entry.key, entry.priority, entry.payload) }
  claim every key: K {
    if before.has(key) {
      any entry in result { entry.key == key }
    }
  }

  var taken = List<Entry<K, P, V>>()
  loop {
    invariant taken.size + queue.size() == before.size() and are_in_order(taken)
    invariant every entry in taken {
      before.holds(entry.key, entry.priority, entry.payload) and queue.stored(entry.key) is none
    }

    invariant every key: K {
      identical(queue.stored(key), before.stored(key)) or any entry in taken { entry.key == key }
    }

    invariant every key: K {
      if queue.stored(key) is some(left) {
        identical(queue.stored(key), before.stored(key))
          and every entry in taken { entry.priority <= left.priority }
      }
    }

    decreases queue.size()

    taken.push(queue.pop() else return taken)
  }
}

spec fn are_in_order<K: Key, P: Ordered, V>(entries: [Entry<K, P, V>]) -> Bool {
  every later in 0..entries.size {
    every earlier in 0..later {
      entries[earlier].key != entries[later].key
        and entries[earlier].priority <= entries[later].priority
    }
  }
}

// The entry that's shown is the one that's taken.
pub fn peek_shows_what_pop_takes<K: Key + Copy + Owned, P: Ordered + Copy + Owned, V: Copy + Owned>(
  edit queue: KeyedQueue<K, P, V>,
) -> Bool {
  claim result

  shown = queue.peek().map(view => copy view.key)
  queue.pop()?.key == shown
}

// The entries that are listed are the ones that are taken next, in that order.
pub fn board_shows_what_pops_take<K: Key + Copy + Owned, P: Ordered + Copy + Owned, V: Copy + Owned>(
  edit queue: KeyedQueue<K, P, V>,
  count: Int,
) -> Bool {
  claim result

  before = copy queue
  board = before.first_entries(count)
  for place, shown in board {
    invariant has_lost_first(queue, before, board, place)

    taken = queue.pop() else return false
    if taken.key != shown.key { return false }
  }

  board.size >= count or queue.is_empty()
}

// Whether `queue` is `before` without the first `count` of those on the board.
spec fn has_lost_first<K: Key + Copy, P: Ordered + Owned, V>(
  queue: KeyedQueue<K, P, V>,
  before: KeyedQueue<K, P, V>,
  board: [EntryView<K, P, V>],
  count: Int,
) -> Bool {
  count <= board.size and queue.size() == before.size() - count and every key: K {
    is_gone = any place in 0..count { board[place].key == key }
    identical(queue.stored(key), if is_gone { none } else { before.stored(key) })
  }
}

// Someone who's told their place is taken after exactly that many others.
pub fn place_counts_the_pops_before<K: Key + Copy + Owned, P: Ordered + Copy + Owned, V: Copy + Owned>(
  edit queue: KeyedQueue<K, P, V>,
  key: K,
) -> Bool {
  claim result

  place = queue.place_in_line(key) else return not queue.has(key)
  for taken in 0..place {
    invariant queue.has(key) and queue.count_ahead(key) == place - taken

    spec before = queue
    first = queue.pop() else return false
    proof pop_moves_the_line_up(before, queue, first, key)
  }

  spec before = queue
  next = queue.pop() else return false
  proof pop_moves_the_line_up(before, queue, next, key)
  next.key == key
}

// A restart costs nobody their turn. Whatever calls come after it, each takes the same key from the
// restored queue as from the original, and leaves the two alike.
pub fn restart_changes_no_turn<K: Key + Copy + Owned, P: Ordered + Copy + Owned, V: Copy + Owned>(
  edit queue: KeyedQueue<K, P, V>,
  calls: [Call<K, P, V>],
) -> Bool {
  claim result

  var restored = restore(queue)
  for call in calls {
    // This is why the next call gets the same answer from both.
    invariant are_alike(queue, restored)

    if not make_call_in_both(edit queue, edit restored, call) { return false }
  }

  true
}

fn restore<K: Key + Copy + Owned, P: Ordered + Copy + Owned, V: Copy + Owned>(
  queue: KeyedQueue<K, P, V>,
) -> KeyedQueue<K, P, V> {
  claim never panics except [arrivals_ran_out]
  claim are_alike(queue, result)

  saved = queue.by_arrival()
  var restored = KeyedQueue<K, P, V>.new()
  for done, entry in saved {
    invariant every key: K {
      restored.has(key) == any place in 0..done { saved[place].key == key }
    }

    invariant is_part_of(restored, queue)

    prove not restored.has(entry.key) and entry.priority == entry.priority
    prove every key: K {
      if restored.has(key) { queue.arrived_before(key, entry.key) }
    }

    restored.add(entry.key, entry.priority, entry.payload) catch _ {
      panic("a saved entry is never refused")
    }
  }

  restored
}

fn make_call_in_both<K: Key + Copy + Owned, P: Ordered + Copy + Owned, V: Copy + Owned>(
  edit a: KeyedQueue<K, P, V>,
  edit b: KeyedQueue<K, P, V>,
  call: Call<K, P, V>,
) -> Bool {
  proved require are_alike(a, b)
  claim result and are_alike(a, b)

  make_call(edit a, call)?.key == make_call(edit b, call)?.key
}

// Whether two queues have the same keys, priorities and payloads, which arrived in the same order.
spec fn are_alike<K: Key + Copy, P: Ordered + Owned, V>(
  a: KeyedQueue<K, P, V>,
  b: KeyedQueue<K, P, V>,
) -> Bool {
  is_part_of(b, a) and every key: K { (a.stored(key) is none) == (b.stored(key) is none) }
}

spec fn is_part_of<K: Key + Copy, P: Ordered + Owned, V>(
  some_of: KeyedQueue<K, P, V>,
  whole: KeyedQueue<K, P, V>,
) -> Bool {
  (every key: K {
    if some_of.stored(key) is some(entry) { whole.holds(key, entry.priority, entry.payload) }
  })
    and every key: K {
      every other: K {
        if some_of.arrived_before(key, other) { whole.arrived_before(key, other) }
      }
    }
}

// A call that takes a function is only proved for the functions that it's given. These look up
// their answers, so they stand for any function that goes by the entry that it's shown.

pub fn give_priorities<K: Key + Copy + Owned, P: Ordered + Copy + Owned, V: Copy + Owned>(
  edit queue: KeyedQueue<K, P, V>,
  priorities: Map<K, P>,
) {
  claim never panics
  claim terminates

  queue.reprioritise_all(entry => copy (priorities.get(entry.key) else entry.priority)) catch _ {}
}

pub fn cancel_keys<K: Key + Copy + Owned, P: Ordered + Copy + Owned, V: Copy + Owned>(
  edit queue: KeyedQueue<K, P, V>,
  keys: Set<K>,
) {
  claim never panics
  claim terminates

  _ = queue.cancel_where(entry => keys.has(entry.key))
}

// A function that counts is asked about each entry once, earliest arrival first. A restored queue
// has the same order of arrival, so it asks as the original would. These return the keys as asked.

pub fn cancel_first_asked<K: Key + Copy + Owned, P: Ordered + Copy + Owned, V: Copy + Owned>(
  edit queue: KeyedQueue<K, P, V>,
  count: Int,
) -> List<K> {
  claim are_keys_by_arrival(result, old queue)

  var asked = List<K>()
  _ = queue.cancel_where(entry => {
    asked.push(entry.key)
    asked.size <= count
  })

  asked
}

pub fn reprioritise_first_asked<K: Key + Copy + Owned, P: Ordered + Copy + Owned, V: Copy + Owned>(
  edit queue: KeyedQueue<K, P, V>,
  count: Int,
  priority: P,
) -> List<K> {
  claim are_keys_by_arrival(result, old queue)

  var asked = List<K>()
  queue.reprioritise_all(entry => {
    asked.push(entry.key)
    if asked.size <= count { copy priority } else { copy entry.priority }
  }) catch _ {}

  asked
}

spec fn are_keys_by_arrival<K: Key + Copy, P: Ordered + Owned, V>(
  keys: [K],
  queue: KeyedQueue<K, P, V>,
) -> Bool {
  keys.size == queue.size() and every later in 0..keys.size {
    queue.has(keys[later])
      and every earlier in 0..later { queue.arrived_before(keys[earlier], keys[later]) }
  }
}

// A generic function is only proved for the types that it's called with. These calls have all of
// the queue, and the rules above, proved for each kind of priority.

pub fn with_ints(entry: Entry<Int, Int, Int>) { use_every_call(entry) }

pub fn with_floats(entry: Entry<Text, F64, List<Text>>) { use_every_call(entry) }

pub fn with_texts(entry: Entry<Int, Text, Int>) { use_every_call(entry) }

pub fn with_tuples(entry: Entry<Int, (Int, Int), Int>) { use_every_call(entry) }

pub data Urgency { ward: Text, score: F64 }
Urgency is Ordered

pub fn with_records(entry: Entry<Int, Urgency, Int>) { use_every_call(entry) }

pub fn with_lists(entry: Entry<Text, List<Int>, Int>) { use_every_call(entry) }

pub fn with_arrays(entry: Entry<Int, [F64; 2], Int>) { use_every_call(entry) }

pub data Referral { level: Int, wards: List<Text> }
Referral is Ordered

pub fn with_lists_in_records(entry: Entry<Int, Referral, Int>) { use_every_call(entry) }

fn use_every_call<K: Key + Copy + Owned, P: Ordered + Copy + Owned, V: Copy + Owned>(
  entry: Entry<K, P, V>,
) {
  var queue = KeyedQueue<K, P, V>.new()
  _ = newcomer_waits_its_turn(edit queue, entry.key, entry, [])
  _ = peek_shows_what_pop_takes(edit queue)
  _ = take_all(edit queue)
  _ = (queue.size(), queue.is_empty())
  _ = board_shows_what_pops_take(edit queue, 1)
  _ = place_counts_the_pops_before(edit queue, entry.key)
  _ = restart_changes_no_turn(edit queue, [])
  _ = cancel_first_asked(edit queue, 1)
  _ = reprioritise_first_asked(edit queue, 1, entry.priority)
  change_of_key_moves_nobody(edit queue, entry.key, entry.key) catch _ {}
}

// These are among the hardest comparisons to prove anything of. They show that the queue's own
// claims, which a caller's release proves again, need only the laws in proofs/rank.stet.

pub fn with_paths(call: Call<Int, List<[F64; 2]>, Int>) { use_queue_alone(call) }

pub fn with_grids(call: Call<Int, [[F64; 3]; 3], Int>) { use_queue_alone(call) }

fn use_queue_alone<P: Ordered + Copy + Owned>(call: Call<Int, P, Int>) {
  var queue = KeyedQueue<Int, P, Int>.new()
  _ = make_call(edit queue, call)
  _ = (queue.peek(), queue.get(0), queue.place_in_line(0))
  _ = (queue.first_entries(1), queue.by_arrival())
}
