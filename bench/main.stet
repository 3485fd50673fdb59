// Times each call on a large queue. The argument is the number of entries, a million by default.
import keyedqueue { KeyedQueue }
import random

type Queue = KeyedQueue<Int, Int, Int>

const priority_range = 1 << 40

// The checksum is printed so that the compiler can't drop the work.
fn report(name: Str, calls: Int, work: fn() -> Int fails keyedqueue.Refusal) {
  start = Clock.monotonic()
  checksum = work()
  nanoseconds = (Clock.monotonic() - start).float_seconds() * 1e9 / F64(calls)
  Console.print("{name.pad_end(24)}{nanoseconds.to_fixed(0).pad_start(6)} ns a call  ({checksum})")
}

fn fill(edit queue: Queue, priorities: [Int]) -> Int {
  for key, priority in priorities { queue.add(key, priority, key) }
  queue.size()
}

fn drain(edit queue: Queue) -> Int {
  var checksum = 0
  while queue.pop() is some(entry) { checksum = checksum *% 31 +% entry.payload }
  checksum
}

// Moves every entry by a random distance, with a pop after every sixteenth to reshape the tree.
fn move_all(edit queue: Queue, edit rng: random.Rng, keys: [Int], direction: Int) -> Int {
  for count, key in keys {
    priority = copy (queue.get(key) else panic("every key is put back")).priority
    queue.reprioritise(key, priority + direction * rng.below(priority_range))
    if count % 16 == 0 and queue.pop() is some(entry) {
      queue.add(entry.key, rng.below(priority_range), entry.payload)
    }
  }

  queue.size()
}

fn cancel_all(edit queue: Queue, keys: [Int]) -> Int {
  var cancelled = 0
  for key in keys { cancelled += Int(queue.cancel(key) is not none) }
  cancelled
}

fn run(size: Int) {
  var rng = random.new(1), queue = Queue.new(), keys = List.filled_by(size, key => key)
  rng.shuffle(edit keys)
  priorities = List.filled_by(size, _ => rng.below(priority_range))

  report("add", size, () => fill(edit queue, priorities))
  report("pop", size, () => drain(edit queue))

  _ = fill(edit queue, priorities)
  report("get and lower", size, () => move_all(edit queue, edit rng, keys, -1))
  report("get and raise", size, () => move_all(edit queue, edit rng, keys, 1))
  report("cancel", size, () => cancel_all(edit queue, keys))

  _ = fill(edit queue, List.filled(size, 0))
  report("pop, all tied", size, () => drain(edit queue))

  _ = fill(edit queue, List.filled_by(size, key => -key))
  report("pop, added in reverse", size, () => drain(edit queue))
}

fn main() -> u8 {
  size = match Env.args() {
    [] => some(1_000_000)
    [number] => number.to_int()
    else => none
  }

  if size is some(entries) and entries > 0 {
    run(entries)
    return 0
  }

  Log.line("usage: bench [ENTRIES]")
  2
}
