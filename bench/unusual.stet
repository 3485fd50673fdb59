// Times what the loads in loads.stet leave out: tiny queues, and priorities that aren't Ints.
import keyedqueue { KeyedQueue }
import random

const steps = 1_000_000

fn report(name: Str, start: MonotonicTime, checksum: Int) {
  nanoseconds = (Clock.monotonic() - start).float_seconds() * 1e9 / F64(steps)
  Console.print("{name.pad_end(24)}{nanoseconds.to_fixed(0).pad_start(6)} ns a step  ({checksum})")
}

// Each step takes the first of `size` entries, and adds it again for a later time.
fn time_steps<P: Ordered + Owned>(name: Str, size: Int, priority_at: fn(Int) -> P) {
  var rng = random.new(1), queue = KeyedQueue<Int, P, Int>.new(), checksum = 0
  for key in 0..size {
    time = rng.below(1_000_000)
    queue.add(key, priority_at(time), time)
  }

  start = Clock.monotonic()
  for _ in 0..steps {
    entry = queue.pop() else panic("every entry is put back")
    checksum = checksum *% 31 +% entry.key
    time = entry.payload + rng.below(1_000_000)
    queue.add(entry.key, priority_at(time), time)
  }

  report("{size} of {name}", start, checksum)
}

// Each step makes a queue, adds three entries and takes them.
fn time_short_lives() {
  var rng = random.new(1), checksum = 0
  start = Clock.monotonic()
  for _ in 0..steps {
    var queue = KeyedQueue<Int, Int, ()>.new()
    for key in 0..3 { queue.add(key, rng.below(10), ()) }
    while queue.pop() is some(entry) { checksum = checksum *% 31 +% entry.key }
  }

  report("a new queue of 3", start, checksum)
}

fn main() {
  time_short_lives()
  for size in [1, 8, 30, 100] { time_steps("Int", size, time => time) }
  for size in [30, 1000, 300_000] {
    time_steps("F64", size, time => F64(time))
    time_steps("(Int, Int)", size, time => (time / 1000, time % 1000))
    time_steps("Text", size, time => time.zero_pad(14))
  }
}
