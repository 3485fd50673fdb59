// Limits the work of the queue's own calls, including all that they do in groups and in the Map.
//
// In a test, a limit on CPU time goes by a count of calls and loop passes, and not by a clock. So
// these tests give the same answer on any machine. Each limit is a fifth to a third over the most
// that was counted when it was set.
import keyedqueue { KeyedQueue }
import random
import sim
import tasks
import ./helpers/patterns { Pattern }

type Queue = KeyedQueue<Int, Int, Int>

// A queue whose keys start as the numbers from 0 to `size`.
type Load { queue: Queue, pattern: Pattern, rng: random.Rng, time: Int = 0 }

fn Load.new(size: Int, pattern: Pattern) -> Load {
  var load = Load { queue: Queue.new(), pattern, rng: random.new(1) }
  for key in 0..size { load.add(key) }
  load
}

fn Load.next_priority(edit self) -> Int {
  @time += 1
  @pattern.priority(@time, edit @rng)
}

fn Load.add(edit self, key: Int) {
  priority = @next_priority()
  @queue.add(key, priority, 0) catch _ { panic("{key} is a new key") }
}

// Says whether `calls` calls, which are given the numbers from 0, averaged at most `limit` units of
// work. They're made on a copy of `start`.
fn stays_within(limit: Int, start: Load, calls: Int, call: concurrent fn(edit Load, Int)) -> Bool {
  tasks.isolated(limits: tasks.Limits { cpu: :total(1us * (limit * calls / 1000)) }, () => {
    var load = copy start
    for number in 0..calls { call(edit load, number) }
  }) catch tasks.StopReport(_) {
    return false
  }

  true
}

// The base 2 logarithms of the sizes that are tried.
const log_sizes: List<Int> = [8, 11, 14]

test "work that grows with the size goes over the limit" {
  sim.allow_panics(1)
  size = 1 << 11
  expect not stays_within(1000, Load.new(size, :tied), size, (edit load, _) => {
    for key in 0..size { _ = load.queue.has(key) }
  })
}

test "peeking takes the same work at any size" {
  size = 1 << each(log_sizes)
  start = Load.new(size, each(Pattern.all))
  expect stays_within(32, start, size, (edit load, _) => { _ = load.queue.peek() })
}

// Half of the keys aren't in the queue.
test "looking up a key or asking the size takes the same work at any size" {
  size = 1 << each(log_sizes)
  expect stays_within(110, Load.new(size, :scattered), 2 * size, (edit load, key) => {
    _ = (load.queue.has(key), load.queue.get(key), load.queue.size(), load.queue.is_empty())
  })
}

test "adding takes the same work at any size" {
  size = 1 << each(log_sizes)
  start = Load.new(0, each(Pattern.all))
  expect stays_within(190, start, size, (edit load, key) => load.add(key))
}

// Given each number from 0 to `size`, this picks each key once, far from the one before. The stride
// is a prime, so it has no factor in common with the sizes here, and no key comes up twice.
fn scattered_key(number: Int, size: Int) -> Int {
  stride = 7919
  number * stride % size
}

// Which entry a call is about.
type Target = first | oldest | newest | scattered

// Given each number from 0 to `size`, this picks each key once, unless it picks the first.
fn Target.key(self, queue: Queue, size: Int, number: Int) -> Int {
  match self {
    :first => (queue.peek() else panic("the queue isn't empty")).key
    :oldest => number
    :newest => size - 1 - number
    :scattered => scattered_key(number, size)
  }
}

// Most of the work is a search of one group, and the rest is in the heap.
fn removal_limit(log_size: Int) -> Int { 550 + 30 * log_size }

test "taking every entry takes logarithmic work for each" {
  log_size = each(log_sizes)
  size = 1 << log_size
  start = Load.new(size, each(Pattern.all))
  expect stays_within(removal_limit(log_size), start, size, (edit load, _) => {
    _ = load.queue.pop()
  })
}

test "cancelling every entry takes logarithmic work for each" {
  (log_size, target) = (each(log_sizes), each(Target.all))
  size = 1 << log_size
  start = Load.new(size, each(Pattern.all))
  expect stays_within(removal_limit(log_size), start, size, (edit load, number) => {
    _ = load.queue.cancel(target.key(load.queue, size, number))
  })
}

test "reprioritising or updating takes logarithmic work for each call" {
  (log_size, target) = (each(log_sizes), each(Target.all))
  size = 1 << log_size
  start = Load.new(size, each(Pattern.all))
  expect stays_within(1200 + 30 * log_size, start, size, (edit load, number) => {
    (key, priority) = (target.key(load.queue, size, number), load.next_priority())
    if number % 2 == 0 {
      load.queue.reprioritise(key, priority) catch _ { panic("{key} is in the queue") }
    } else {
      load.queue.add_or_update(key, priority, 0) catch _ { panic("an Int can be ordered") }
    }
  })
}

// Every key changes four times, each time to one that the Map has never held.
test "changing a key takes logarithmic work for each call" {
  (log_size, target) = (each(log_sizes), each(Target.all))
  size = 1 << log_size
  start = Load.new(size, each(Pattern.all))
  expect stays_within(950 + 30 * log_size, start, 4 * size, (edit load, number) => {
    added = if target is :first { 0 } else { number / size * size }
    key = target.key(load.queue, size, number % size) + added
    load.queue.change_key(key, key + size) catch _ { panic("{key} can be changed") }
  })
}

// Given each number in turn, this adds `swing` entries to a queue of `size`, and then cancels them.
fn Load.go_up_and_down(edit self, size: Int, swing: Int, number: Int) {
  step = number % (2 * swing)
  if step < swing { @add(size + step) } else { _ = @queue.cancel(size + 2 * swing - 1 - step) }
}

// The sizes cover the first two groups, and two points at which the Map grows.
test "a queue that goes up and down by a few entries doesn't keep regrouping or growing" {
  size = each(List.filled_by(80, size => size) + [3070, 3071, 3072, 4094, 4095, 4096])
  swing = each(1, 4)
  expect stays_within(90, Load.new(size, :rising), max(4 * size, 400), (edit load, number) => {
    load.go_up_and_down(size, swing, number)
  })
}

// From one short of a whole number of groups, a swing of six makes a group and breaks it up again.
// No calls can do that more often, so this is where its cost is hardest to hide.
test "a queue that does keep regrouping takes logarithmic work for each call" {
  log_size = each(log_sizes)
  size = (1 << log_size) / 33 * 33 - 1
  start = Load.new(size, each(Pattern.all))
  expect stays_within(280 + 5 * log_size, start, 2 * size, (edit load, number) => {
    load.go_up_and_down(size, 6, number)
  })
}

// The pass is over the groups' leaders, so it's less work than looking at every entry.
test "the first entries take one pass, and logarithmic work for each" {
  log_size = each(log_sizes)
  size = 1 << log_size
  count = each(1, 10, size / 32, size)
  start = Load.new(size, each(Pattern.all))
  expect stays_within(3000 + 3 * size + count * (600 + 30 * log_size), start, 4, (edit load, _) => {
    _ = load.queue.first_entries(count)
  })
}

test "a place in line takes one pass" {
  size = 1 << each(log_sizes)
  start = Load.new(size, each(Pattern.all))
  expect stays_within(11 * size, start, 16, (edit load, number) => {
    _ = load.queue.place_in_line(scattered_key(number, size))
  })
}

// A queue in which a third of the entries have left and come back, so that it isn't kept in the
// order of arrival.
fn Load.churned(size: Int, pattern: Pattern) -> Load {
  var load = Load.new(size, pattern)
  for number in 0..size by 3 {
    key = scattered_key(number, size)
    _ = load.queue.cancel(key)
    load.add(key)
  }

  load
}

// Arrivals are Ints, so the sort is a radix sort.
test "listing by arrival takes the work of a sort" {
  size = 1 << each(log_sizes)
  start = Load.churned(size, each(Pattern.all))
  expect stays_within(135 * size, start, 4, (edit load, _) => { _ = load.queue.by_arrival() })
}

test "cancelling all that match takes the work of a sort" {
  (log_size, one_in) = (each(log_sizes), each(1, 2, 33))
  size = 1 << log_size
  start = Load.churned(size, each(Pattern.all))
  expect stays_within((430 + 15 * log_size) * size, start, 1, (edit load, _) => {
    _ = load.queue.cancel_where(entry => entry.key % one_in == 0)
  })
}

// Moving every entry far back is the hardest case, since each one in turn can be its group's
// leader.
test "reprioritising all takes no more than the work of a sort" {
  size = 1 << each(log_sizes)
  (factor, shift) = (each(1, 0, -1), each(10_000_000, 0, -10_000_000))
  expect stays_within(240 * size, Load.churned(size, each(Pattern.all)), 1, (edit load, _) => {
    load.queue.reprioritise_all(entry => entry.priority * factor + shift) catch _ {
      panic("an Int can be ordered")
    }
  })
}

test "peeking, adding and taking keep their limits after many entries are changed" {
  log_size = each(log_sizes)
  size = 1 << log_size
  var start = Load.new(2 * size, each(Pattern.all))
  _ = start.queue.cancel_where(entry => entry.key % 2 == 0)
  start.queue.reprioritise_all(entry => -entry.priority / 2)

  expect stays_within(32, start, size, (edit load, _) => { _ = load.queue.peek() })
  expect stays_within(190, start, size, (edit load, number) => load.add(2 * number))

  // This limit is from a queue that had the same changes one at a time. It's over `removal_limit`,
  // since in a new queue of tied entries half of the pops need no search.
  expect stays_within(800 + 40 * log_size, start, size, (edit load, _) => { _ = load.queue.pop() })
}
