// Checks that 10,000 short keys take about as long to change beside a key of a million bytes as
// beside one of a single byte. The best of five tries allows for a busy machine.
//
// A borrowed key costs nothing to copy, so only the clock can show that one is being hashed.
import keyedqueue { KeyedQueue }

const size = 10_000

data TooSlow { beside_short: Duration, beside_long: Duration }

fn time_changes<K: Key + Copy>(keys: [K], new_keys: [K], last_key: K) -> Duration {
  var queue = KeyedQueue<K, Int, ()>.new()
  for number, key in keys { queue.add(key, number % 5, ()) }
  queue.add(last_key, 9, ())

  start = Clock.monotonic()
  for number, key in keys { queue.change_key(key, new_keys[number]) }
  time = Clock.monotonic() - start

  first_keys = queue.first_entries(3).map(entry => copy entry.key)
  if first_keys != [new_keys[0], new_keys[5], new_keys[10]] { panic("the first three are wrong") }
  if queue.place_in_line(last_key) != size { panic("the last key has lost its place") }

  time
}

fn check<K: Key + Copy>(keys: [K], new_keys: [K], short_key: K, long_key: K) {
  var beside_short = 1h, beside_long = 1h
  for _ in 0..5 {
    beside_short = min(beside_short, time_changes(keys, new_keys, short_key))
    beside_long = min(beside_long, time_changes(keys, new_keys, long_key))
  }

  if beside_long > beside_short * 5 { fail TooSlow { beside_short, beside_long } }
}

fn main() {
  keys = List.filled_by(size, number => "k{number}")
  new_keys = List.filled_by(size, number => "n{number}")
  long_key = "x".repeat(1_000_000)
  check<Str>(keys.map(key => key[..]), new_keys.map(key => key[..]), "x", long_key)
  check<Text>(keys, new_keys, "x", long_key)
}
