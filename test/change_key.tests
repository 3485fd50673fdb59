// Changing an entry's key, on small examples, and beside other entries whose keys are long.
import keyedqueue { KeyedQueue }
import random
import sim
import ./helpers/beds { Bed, released }
import ./helpers/queues { described, five_waiting, original_or_restored, patients, shown, take_all }

test "an entry with a new key keeps its priority, payload and place, and its old key is gone" {
  var desk = five_waiting()
  desk.change_key("Ben", "Zoe")
  expect desk.size() == 5 and desk.place_in_line("Zoe") == 1
  expect shown([try desk.get("Zoe")]) == "Zoe:2(Ben's notes)"
  expect not desk.has("Ben")
  expect desk.reprioritise("Ben", 1) fails :unknown_key
  expect described(take_all(edit desk)) == "Dev:1 Zoe:2(Ben's notes) Eve:2 Ada:3 Cho:3"
}

test "the first entry and the newest can change keys, and one can change twice" {
  var desk = five_waiting()
  desk.change_key("Dev", "Fay")
  expect shown([try desk.peek()]) == "Fay:1(Dev's notes)"

  desk.change_key("Fay", "Gus")
  desk.change_key("Eve", "Hal")
  expect shown(desk.first_entries(9)) == "Gus:1(Dev's notes) Ben:2 Hal:2(Eve's notes) Ada:3 Cho:3"
  expect shown(desk.by_arrival()) == "Ada:3 Ben:2 Cho:3 Gus:1(Dev's notes) Hal:2(Eve's notes)"
}

test "an entry with a new key keeps its arrival, and adding its old key is a new one" {
  var desk = five_waiting()
  desk.change_key("Ada", "Zoe")
  desk.add("Ada", 2, "new")
  desk.reprioritise("Zoe", 2)
  expect shown(desk.first_entries(9)) == "Dev:1 Zoe:2(Ada's notes) Ben:2 Eve:2 Ada:2(new) Cho:3"
}

test "two entries can swap keys by way of a third, and keep their turns" {
  var queue = KeyedQueue<Int, Int, Int>.new()
  for key in 0..100 { queue.add(key, 1, key) }
  queue.change_key(0, 100)
  queue.change_key(99, 0)
  queue.change_key(100, 99)

  first_three = queue.first_entries(3).map(entry => (copy entry.key, copy entry.payload))
  expect first_three == [(99, 0), (1, 1), (2, 2)]
  expect queue.place_in_line(0) == 99 and not queue.has(100)
}

test "a key that isn't there can't be changed, and changing one to itself does nothing" {
  var desk = five_waiting()
  expect desk.change_key("Zed", each("Fay", "Zed", "Ada")) fails :unknown_key
  expect desk.pop()?.key == "Dev"
  expect desk.change_key("Dev", "Fay") fails :unknown_key
  expect desk.change_key("Cho", "Cho") succeeds
  expect shown(desk.first_entries(9)) == "Ben:2 Eve:2 Ada:3 Cho:3"
}

test "an entry can't be given another's key until that one has left" {
  var desk = five_waiting()
  expect desk.change_key("Ben", each("Ada", "Dev", "Eve")) fails :duplicate_key
  expect shown(desk.by_arrival()) == "Ada:3 Ben:2 Cho:3 Dev:1 Eve:2"

  _ = desk.cancel("Ada")
  desk.change_key("Ben", "Ada")
  expect described(take_all(edit desk)) == "Dev:1 Ada:2(Ben's notes) Eve:2 Cho:3"
}

test "an entry with a new key keeps its turn in a restored queue" {
  var desk = five_waiting()
  desk.change_key("Cho", "Abe")

  desk = original_or_restored(desk)
  desk.reprioritise_all(_ => 7)
  expect described(take_all(edit desk)) == "Ada:7 Ben:7 Abe:7(Cho's notes) Dev:7 Eve:7"
}

test "changing a key runs no payload's cleanup, even if it's refused" {
  var desk = KeyedQueue<Text, Int, Bed>.new()
  for (name, priority) in patients { desk.add(name, priority, Bed(name)) }

  expect desk.change_key("Ben", "Eve") fails :duplicate_key
  desk.change_key("Ben", "Zoe")
  expect desk.cancel("Ben") is none
  cancelled = try desk.cancel("Zoe")
  expect cancelled.key == "Zoe" and cancelled.priority == 2 and cancelled.payload.name == "Ben"
  expect released() == ""

  _ = take cancelled
  expect released() == "Ben" and desk.size() == 4
}

test "a borrowed key can be changed, and only the new one is kept" {
  sheet: Text = "Ada Ben Zoe"
  var queue = KeyedQueue<Str, Int, ()>.new()
  queue.add(sheet[..3], 1, ())
  queue.add(sheet[4..7], 1, ())

  var asked: Text = "Ada"
  queue.change_key(asked, sheet[8..])
  asked.clear()
  expect queue.pop()?.key == "Zoe" and queue.pop()?.key == "Ben"
}

// Adds entries with short keys, and among them some with keys of `length` bytes. Then it cancels a
// few, which moves others. Returns the queue and the short keys that are left.
fn mixed_queue(seed: u32, size: Int, length: Int) -> (KeyedQueue<Text, Int, ()>, List<Text>) {
  var rng = random.new(seed), queue = KeyedQueue<Text, Int, ()>.new(), short_keys = List<Text>()
  for number in 0..size {
    is_long = rng.below(4) == 0
    key = if is_long { "{number} " + "x".repeat(length) } else { "{number}" }
    queue.add(key, rng.below(5), ())
    if not is_long { short_keys.push(key) }
  }

  for _ in 0..rng.below(short_keys.size / 4 + 1) {
    _ = queue.cancel(short_keys.swap_remove(rng.below(short_keys.size)))
  }

  (queue, short_keys)
}

fn change_all(edit queue: KeyedQueue<Text, Int, ()>, keys: [Text]) {
  for key in keys {
    queue.change_key(key, "n{key}") catch _ { panic("{key} can be changed") }
  }
}

test "changing keys allocates as much, however long the other keys are" (seed: u32, size: u8) {
  allocated = [1, 10_000].map(length => {
    var (queue, short_keys) = mixed_queue(seed, size, length)
    sim.bytes_allocated(() => change_all(edit queue, short_keys))
  })

  expect allocated[0] == allocated[1]
}
