// What changing a key costs doesn't depend on how long the other entries' keys are.
import keyedqueue { KeyedQueue }
import random
import sim

// Adds entries with short keys, and among them some with keys of `length` bytes. Then it cancels a
// few, which moves others. Returns the queue and the short keys that are left.
fn mixed_queue(seed: u32, size: Int, length: Int) -> (KeyedQueue<Text, Int, ()>, List<Text>) {
  var rng = random.new(seed), queue = KeyedQueue<Text, Int, ()>.new(), short_keys = List<Text>()
  for number in 0..size {
    is_long = rng.below(4) == 0
    key = if is_long { "{number} " + "x".repeat(length) } else { "{number}" }
    queue.add(key, rng.below(5), ())
    if not is_long { short_keys.push(key) }
  }

  for _ in 0..rng.below(short_keys.size / 4 + 1) {
    _ = queue.cancel(short_keys.swap_remove(rng.below(short_keys.size)))
  }

  (queue, short_keys)
}

fn change_all(edit queue: KeyedQueue<Text, Int, ()>, keys: [Text]) {
  for key in keys {
    queue.change_key(key, "n{key}") catch _ { panic("{key} can be changed") }
  }
}

test "changing keys allocates as much, however long the other keys are" (seed: u32, size: u8) {
  allocated = [1, 10_000].map(length => {
    var (queue, short_keys) = mixed_queue(seed, size, length)
    sim.bytes_allocated(() => change_all(edit queue, short_keys))
  })

  expect allocated[0] == allocated[1]
}
