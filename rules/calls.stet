// Stands for any call that changes a queue, for the rules that hold whatever calls are made.
import ../keyedqueue { Entry, KeyedQueue }

pub type Call<K: Key, P, V> =
  | add(K, P, V)
  | reprioritise(K, P)
  | add_or_update(K, P, V)
  | change_key(K, K)
  | pop
  | cancel(K)
  | cancel_keys(Set<K>)
  | give_priorities(Map<K, P>)

// A call that takes a function is only proved for the functions that it's given. These look up
// their answers, so they stand for any function that goes by the entry that it's shown.

pub fn give_priorities<K: Key + Copy + Owned, P: Ordered + Copy + Owned, V: Copy + Owned>(
  edit queue: KeyedQueue<K, P, V>,
  priorities: Map<K, P>,
) {
  claim never panics
  claim terminates

  queue.reprioritise_all(entry => copy (priorities.get(entry.key) else entry.priority)) catch _ {}
}

pub fn cancel_keys<K: Key + Copy + Owned, P: Ordered + Copy + Owned, V: Copy + Owned>(
  edit queue: KeyedQueue<K, P, V>,
  keys: Set<K>,
) {
  claim never panics
  claim terminates

  _ = queue.cancel_where(entry => keys.has(entry.key))
}

// Makes a call, whether or not it's refused, and returns the entry that `pop` or `cancel` takes
// out.
pub inline fn make_call<K: Key + Copy + Owned, P: Ordered + Copy + Owned, V: Copy + Owned>(
  edit queue: KeyedQueue<K, P, V>,
  call: Call<K, P, V>,
) -> Entry<K, P, V>? {
  match call {
    :add(key, priority, payload) => queue.add(key, priority, payload) catch _ {}
    :reprioritise(key, priority) => queue.reprioritise(key, priority) catch _ {}
    :add_or_update(key, priority, payload) => queue.add_or_update(key, priority, payload) catch _ {}
    :change_key(key, new_key) => queue.change_key(key, new_key) catch _ {}
    :pop => return queue.pop()
    :cancel(key) => return queue.cancel(key)
    :cancel_keys(keys) => cancel_keys(edit queue, keys)
    :give_priorities(priorities) => give_priorities(edit queue, priorities)
  }

  none
}
