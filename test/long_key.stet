// Checks that 10,000 short keys take about as long to change beside a key of a million bytes as
// beside one of a single byte. The best of five tries allows for a busy machine.
import keyedqueue { KeyedQueue }

const size = 10_000

data TooSlow { beside_short: Duration, beside_long: Duration }

fn time_changes(last_key: Text) -> Duration {
  var queue = KeyedQueue<Text, Int, ()>.new()
  for number in 0..size { queue.add("k{number}", number % 5, ()) }
  queue.add(last_key, 9, ())

  start = Clock.monotonic()
  for number in 0..size { queue.change_key("k{number}", "n{number}") }
  time = Clock.monotonic() - start

  first_keys = queue.first_entries(3).map(entry => copy entry.key)
  if first_keys != ["n0", "n5", "n10"] or queue.place_in_line(last_key) != size {
    panic("the line is wrong")
  }

  time
}

fn main() {
  var beside_short = 1h, beside_long = 1h
  for _ in 0..5 {
    beside_short = min(beside_short, time_changes("x"))
    beside_long = min(beside_long, time_changes("x".repeat(1_000_000)))
  }

  if beside_long > beside_short * 5 { fail TooSlow { beside_short, beside_long } }
}
