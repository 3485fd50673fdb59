// Keeps the Map and the ranking in step, so that an entry has the same position in both.

part of keyedqueue

fn KeyedQueue.position(self, key: K) -> u32? { u32(try @payloads.position(key)) }

// Ranks the key that was just added to the Map, as the latest arrival. It can't be a method, since
// the two are out of step when it's called.
inline fn finish_adding<K: Key, P: Ordered + Owned, V>(
  edit payloads: Map<K, V>,
  edit ranking: Ranking<P>,
  take priority: P,
) {
  proved require payloads.size == ranking.size() + 1 and priority == priority

  ranking.push(priority)
  grow_early(edit payloads)
}

inline fn KeyedQueue.remove_at(edit self, at: u32) -> Entry<K, P, V> {
  proved require at < @payloads.size
  claim result.key == (old @payloads).key_at(at) and @has_lost_only(result, old self)
  claim every other in 0..at { @payloads.key_at(other) == (old @payloads).key_at(other) }

  // In this order, the key comes from memory while the heap works, and the next row while the Map
  // does.
  key = copy @payloads.key_at(at)
  priority = @ranking.remove(at)
  payload = @payloads.swap_remove(key) else panic("a key that was just read is in the map")
  Entry { key, priority, payload }
}

fn KeyedQueue.view_at(self, at: u32) -> EntryView<K, P, V> {
  EntryView {
    key: @payloads.key_at(at),
    priority: @ranking.priority_at(at),
    payload: @payloads.value_at(at),
  }
}

// Three quarters of the way to 4,096 entries. A smaller Map is left to grow by itself.
const first_early_growth = 4096 / 4 * 3

// A Map's table doubles at each power of two, and slows down as it gets close to one. This has a
// large one double three quarters of the way there.
inline fn grow_early<K: Key, V>(edit map: Map<K, V>) {
  if map.size % first_early_growth == 0 and (map.size / 3).is_power_of_two() {
    map.reserve(room_to_add(map.size))
  }
}

// Asking for more room than a Map can have would stop the program before the queue was full.
fn room_to_add(size: Size) -> Int {
  claim size + result < 1 << 32

  min(size / 2, max_entries - size)
}

expect room_to_add(3 << 10) == 3 << 9
expect room_to_add(3 << 30) == (1 << 30) - 1
