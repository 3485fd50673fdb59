// Changes every even key of a million entries, and checks that each entry keeps its turn.
import keyedqueue { KeyedQueue }
import ./helpers/answers { WrongAnswer, check, keys_of }

const size = 1_000_000

fn new_key_of(key: Int) -> Int {
  if key % 2 == 0 { key + size } else { key }
}

fn main() {
  var queue = KeyedQueue<Int, Int, Int>.new()
  for key in 0..size { queue.add(key, key % 5, -key) }
  for key in 0..size by 2 { queue.change_key(key, key + size) }

  check("size", queue.size() == size)
  check("first_entries", keys_of(queue.first_entries(3)) == [1_000_000, 5, 1_000_010])
  check("place_in_line", queue.place_in_line(1) == 200_000)
  check("place_in_line", queue.place_in_line(1_000_002) == 400_000)
  check("place_in_line", queue.place_in_line(2) is none)

  arrivals = keys_of(queue.by_arrival())
  check("by_arrival", arrivals[..3] == [1_000_000, 1, 1_000_002])
  check("by_arrival", arrivals == List.filled_by(size, new_key_of))

  for key in List.filled_by(size, key => key).sorted_by(key => key % 5) {
    entry = queue.pop() else fail WrongAnswer { call: "pop" }
    check("pop", entry.key == new_key_of(key) and entry.payload == -key)
  }
}
