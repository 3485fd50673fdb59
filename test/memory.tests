// Checks what the queue asks the heap for.
import keyedqueue { KeyedQueue }
import random
import sim
import ./helpers/queues { restore, take_all }

// Adds `size` entries with keys from `first_key` on, moves and cancels some, and takes the rest.
fn fill_and_empty(edit queue: KeyedQueue<Int, Int, Int>, first_key: Int, size: Int) {
  var rng = random.new(first_key)
  for key in first_key..first_key + size { queue.add(key, rng.below(1000), 0) }
  for key in first_key..first_key + size by 3 { queue.reprioritise(key, rng.below(1000)) }
  for key in first_key..first_key + size by 5 { _ = queue.cancel(key) }
  while queue.pop() is not none {}
}

// The sizes are too few for a group, a few groups, and just enough for the Map to grow early.
test "new entries reuse the memory of those that have left" {
  size = each(20, 200, 3072)
  var queue = KeyedQueue<Int, Int, Int>.new()
  expect sim.bytes_allocated(() => fill_and_empty(edit queue, 0, size)) > 0
  for round in 1..20 {
    expect sim.bytes_allocated(() => fill_and_empty(edit queue, round * size, size)) == 0
  }
}

test "a queue still reuses its memory after many entries are changed" {
  size = each(20, 200, 3072)
  var queue = KeyedQueue<Int, Int, Int>.new()
  fill_and_empty(edit queue, 0, size)
  for key in 0..size { queue.add(key, key % 7, 0) }
  queue.reprioritise_all(entry => -entry.priority)
  _ = queue.cancel_where(_ => true)
  expect sim.bytes_allocated(() => fill_and_empty(edit queue, size, size)) == 0
}

// The sizes include those at which one more entry would make the Map grow.
test "changing keys copies no priority or payload, and never grows the queue" {
  size = each(1, 20, 256, 3071, 4096)
  long_text = "long enough to be on the heap".repeat(4)
  var queue = KeyedQueue<Int, Text, Text>.new()
  for key in 0..size { queue.add(key, long_text, long_text) }

  allocated = sim.bytes_allocated(() => {
    for key in 0..20 * size { queue.change_key(key, key + size) }
  })

  expect allocated == 0
}

test "peek and get copy nothing" {
  long_text = "long enough to be on the heap".repeat(4)
  keys = List.filled_by(100, number => "{number} {long_text}")
  var queue = KeyedQueue<Text, Text, Text>.new(), shown = 0
  for key in keys { queue.add(key, key, long_text) }

  allocated = sim.bytes_allocated(() => {
    for key in keys {
      if queue.get(key) is some(view) and view.priority == key { shown += 1 }
      if queue.peek() is some(view) and view.payload == long_text { shown += 1 }
    }
  })

  expect shown == 2 * keys.size and allocated == 0
}

test "listing entries copies no key, priority or payload, and finding a place allocates nothing" {
  allocated = [1, 1000].map(length => {
    var queue = KeyedQueue<Text, Text, Text>.new()
    keys = List.filled_by(100, number => "{number} " + "x".repeat(length))
    for key in keys { queue.add(key, key, key) }

    expect sim.bytes_allocated(() => { _ = queue.place_in_line(keys[50]) }) == 0
    sim.bytes_allocated(() => { _ = (queue.first_entries(100), queue.by_arrival()) })
  })

  expect allocated[0] == allocated[1]
}

// What a copy allocates, and the keys that it then gives.
fn copy_and_empty(queue: KeyedQueue<Int, Int, Int>) -> (Int, List<Int>) {
  var copied = KeyedQueue<Int, Int, Int>.new()
  allocated = sim.bytes_allocated(() => { copied = copy queue })
  (allocated, take_all(edit copied).map(entry => entry.key))
}

test "a copy of a restored queue is small, however full the original has been" {
  set_time_limit(120s)
  size = 1_000_000
  var original = KeyedQueue<Int, Int, Int>.new(), small = copy original
  for key in 0..size { original.add(key, key, 0) }
  while original.size() > 10 { _ = original.pop() }
  for key in size - 10..size { small.add(key, key, 0) }

  (allocated, keys) = copy_and_empty(restore(original))
  expect 0 < allocated <= copy_and_empty(small).0
  expect keys == List.filled_by(10, number => 999_990 + number)
}
