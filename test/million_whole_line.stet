// Runs a million entries through each call on the whole line, and through changes of key.
import keyedqueue { EntryView, KeyedQueue }

const size = 1_000_000

data WrongAnswer { call: Text }

fn check(call: Str, is_right: Bool) {
  if not is_right { fail WrongAnswer { call } }
}

fn keys_of(views: [EntryView<Int, Int, Int>]) -> List<Int> { views.map(view => view.key) }

// The keys with that parity, ordered by `priority_of` and then by arrival.
fn expected_line(parity: Int, priority_of: fn(Int) -> Int) -> List<Int> {
  List.filled_by(size / 2, half => 2 * half + parity).sorted_by(priority_of)
}

fn manage_whole_line() {
  var queue = KeyedQueue<Int, Int, Int>.new()
  for key in 0..size { queue.add(key, key % 5, -key) }
  check("first_entries", keys_of(queue.first_entries(3)) == [0, 5, 10])
  check("place_in_line", queue.place_in_line(1) == 200_000)

  cancelled = queue.cancel_where(entry => entry.key % 2 == 1)
  keys = cancelled.map(entry => entry.key)
  check(
    "cancel_where",
    keys.size == 500_000 and keys[..3] == [5, 15, 25] and keys.last() == 999_999,
  )
  check("cancel_where", keys == expected_line(1, key => key % 5))
  check("cancel_where", cancelled.all(entry => entry.payload == -entry.key))

  queue.reprioritise_all(entry => 4 - entry.priority)
  line = expected_line(0, key => 4 - key % 5)
  check("first_entries", keys_of(queue.first_entries(3)) == [4, 14, 24])
  check("first_entries", keys_of(queue.first_entries(size)) == line)
  check("place_in_line", queue.place_in_line(0) == 400_000)
  check("by_arrival", keys_of(queue.by_arrival()) == List.filled_by(size / 2, half => 2 * half))

  for key in line {
    check("pop", queue.pop() is some(entry) and entry.key == key and entry.payload == -key)
  }

  check("pop", queue.is_empty())
}

fn new_key_of(key: Int) -> Int {
  if key % 2 == 0 { key + size } else { key }
}

fn change_even_keys() {
  var queue = KeyedQueue<Int, Int, Int>.new()
  for key in 0..size { queue.add(key, key % 5, -key) }
  for key in 0..size by 2 { queue.change_key(key, key + size) }

  check("size", queue.size() == size)
  check("first_entries", keys_of(queue.first_entries(3)) == [1_000_000, 5, 1_000_010])
  check("place_in_line", queue.place_in_line(1) == 200_000)
  check("place_in_line", queue.place_in_line(1_000_002) == 400_000)
  check("place_in_line", queue.place_in_line(2) is none)

  arrivals = keys_of(queue.by_arrival())
  check("by_arrival", arrivals[..3] == [1_000_000, 1, 1_000_002])
  check("by_arrival", arrivals == List.filled_by(size, new_key_of))

  for key in List.filled_by(size, key => key).sorted_by(key => key % 5) {
    entry = queue.pop() else fail WrongAnswer { call: "pop" }
    check("pop", entry.key == new_key_of(key) and entry.payload == -key)
  }
}

fn main() {
  manage_whole_line()
  change_even_keys()
}
