// Runs a million entries through each call on the whole line.
import keyedqueue { KeyedQueue }
import ./helpers/answers { check, keys_of }

const size = 1_000_000

// The keys with that parity, ordered by `priority_of` and then by arrival.
fn expected_line(parity: Int, priority_of: fn(Int) -> Int) -> List<Int> {
  List.filled_by(size / 2, half => 2 * half + parity).sorted_by(priority_of)
}

fn main() {
  var queue = KeyedQueue<Int, Int, Int>.new()
  for key in 0..size { queue.add(key, key % 5, -key) }
  check("first_entries", keys_of(queue.first_entries(3)) == [0, 5, 10])
  check("place_in_line", queue.place_in_line(1) == 200_000)

  cancelled = queue.cancel_where(entry => entry.key % 2 == 1)
  keys = cancelled.map(entry => entry.key)
  check(
    "cancel_where",
    keys.size == 500_000 and keys[..3] == [5, 15, 25] and keys.last() == 999_999,
  )
  check("cancel_where", keys == expected_line(1, key => key % 5))
  check("cancel_where", cancelled.all(entry => entry.payload == -entry.key))

  queue.reprioritise_all(entry => 4 - entry.priority)
  line = expected_line(0, key => 4 - key % 5)
  check("first_entries", keys_of(queue.first_entries(3)) == [4, 14, 24])
  check("first_entries", keys_of(queue.first_entries(size)) == line)
  check("place_in_line", queue.place_in_line(0) == 400_000)
  check("by_arrival", keys_of(queue.by_arrival()) == List.filled_by(size / 2, half => 2 * half))

  for key in line {
    check("pop", queue.pop() is some(entry) and entry.key == key and entry.payload == -key)
  }

  check("pop", queue.is_empty())
}
