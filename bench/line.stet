// Times the calls on the whole line, beside a copy and a sort of the queue. The argument is
// the number of entries, 100,000 by default.
import keyedqueue { KeyedQueue }
import random

type Desk = KeyedQueue<Text, Int, Text>

// Prints the quickest of five runs, each on a new copy of `start`. The checksum is printed so that
// the compiler can't drop the work.
fn report(name: Str, start: Desk, work: fn(edit Desk) -> Int fails keyedqueue.Refusal) {
  var quickest = 1h, checksum = 0
  for _ in 0..5 {
    var desk = copy start
    began = Clock.monotonic()
    checksum = work(edit desk)
    quickest = min(quickest, Clock.monotonic() - began)
  }

  milliseconds = quickest.float_seconds() * 1e3
  Console.print("  {name.pad_end(22)}{milliseconds.to_fixed(3).pad_start(9)} ms  ({checksum})")
}

// This takes an entry too, so that work which is put off until then is counted.
fn reprioritise(edit desk: Desk, change: fn(Int) -> Int) -> Int {
  desk.reprioritise_all(entry => change(entry.priority))
  desk.pop()?.priority else 0
}

fn run(pattern: Str, size: Int, priority_of: fn(Int) -> Int) {
  var start = Desk.new()
  for number in 0..size {
    start.add("{number}", priority_of(number), "broken wrist, case {number}")
  }

  // Entries that leave and come back put the queue's list out of the order of arrival.
  for number in 0..size by 3 {
    entry = start.cancel("{number}") else panic("every key is put back")
    start.add(entry.key, entry.priority, entry.payload)
  }

  Console.print(pattern)
  report("copy", start, (edit desk) => {
    var other = copy desk
    Int(other.pop() is not none)
  })

  report("sort", start, (edit desk) => {
    var entries = desk.by_arrival()
    entries.sort_with((a, b) => a.priority < b.priority)
    entries.size
  })

  report("first 10", start, (edit desk) => desk.first_entries(10).size)
  report("first all", start, (edit desk) => desk.first_entries(size).size)
  report("place in line", start, (edit desk) => desk.place_in_line("0") else -1)
  report("by arrival", start, (edit desk) => desk.by_arrival().size)
  report("cancel none", start, (edit desk) => desk.cancel_where(_ => false).size)
  report("cancel half", start, (edit desk) => {
    desk.cancel_where(entry => entry.key[entry.key.size - 1] % 2 == 0).size
  })

  report("cancel all", start, (edit desk) => desk.cancel_where(_ => true).size)
  report("raise all a little", start, (edit desk) => reprioritise(edit desk, now => now - 1))
  report("lower all a lot", start, (edit desk) => reprioritise(edit desk, now => now + (1 << 41)))
  report("reverse all", start, (edit desk) => reprioritise(edit desk, now => -now))
}

fn main() -> u8 {
  size = match Env.args() {
    [] => some(100_000)
    [number] => number.to_int()
    else => none
  }

  if size is some(entries) and entries > 0 {
    var rng = random.new(1)
    run("scattered", entries, _ => rng.below(1 << 40))
    run("five levels", entries, _ => rng.below(5))
    run("rising", entries, number => number)
    run("falling", entries, number => -number)
    return 0
  }

  Log.line("usage: line [ENTRIES]")
  2
}
