// Runs a million entries through add, reprioritise, add_or_update, cancel and pop, and compares the
// order that they leave in with a sort. They make 30,000 groups. Rising priorities give one node
// all the others as children, and falling ones make one long chain.
import keyedqueue { KeyedQueue }
import random

const size = 1_000_000

data WrongOrder { pattern: Text }

fn check(pattern: Str, priority_at: fn(Int) -> Int) {
  // The expected keys and priorities, in order of arrival.
  var expected = List.filled_by(size, key => (key, priority_at(key)))
  var queue = KeyedQueue<Int, Int, Int>.new()
  for (key, priority) in expected { queue.add(key, priority, -key) }

  for key in 1..size by 3 {
    priority = priority_at(size - key)
    expected[key].1 = priority
    if key % 2 == 0 {
      queue.reprioritise(key, priority)
    } else {
      queue.add_or_update(key, priority, -key)
    }
  }

  for key in 0..size by 5 { _ = queue.cancel(key) }
  expected.retain(((key, _)) => key % 5 != 0)
  expected.sort_by(((_, priority)) => priority)

  for (key, priority) in expected {
    entry = queue.pop() else fail WrongOrder { pattern }
    if (entry.key, entry.priority, entry.payload) != (key, priority, -key) {
      fail WrongOrder { pattern }
    }
  }

  if not queue.is_empty() { fail WrongOrder { pattern } }
}

fn main() {
  var rng = random.new(1)
  check("rising", time => time)
  check("falling", time => -time)
  check("tied", _ => 0)
  check("scattered", _ => rng.below(1000))
}
