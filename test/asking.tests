// A user's function is asked about entries by arrival, so one that counts gets the same answers
// from a restored queue as from the original.
import keyedqueue { KeyedQueue }

type Desk = KeyedQueue<Text, Int, ()>

// Runs the rest of the test on the original, and again on a queue that's restored from it.
fn original_or_restored<K: Key + Copy + Owned>(
  take original: KeyedQueue<K, Int, ()>,
) -> KeyedQueue<K, Int, ()> {
  if each(true, false) { return original }

  var restored = KeyedQueue<K, Int, ()>.new()
  for entry in original.by_arrival() { restored.add(entry.key, entry.priority, ()) }
  restored
}

// Cancels with a function that says yes the first `count` times, and returns the keys.
fn send_away(edit desk: Desk, count: Int) -> List<Text> {
  var asked = 0
  cancelled = desk.cancel_where(_ => {
    asked += 1
    asked <= count
  })

  cancelled.map(entry => copy entry.key)
}

fn take_all(edit desk: Desk) -> List<Text> {
  var taken = List<Text>()
  while desk.pop() is some(entry) { taken.push(entry.key) }
  taken
}

test "a function that says yes once sends away the earliest arrival" {
  var desk = Desk.new()
  for name in ["Ada", "Ben", "Cho"] { desk.add(name, 1, ()) }
  expect desk.pop()?.key == "Ada"

  desk = original_or_restored(desk)
  expect send_away(edit desk, 1) == ["Ben"]
  expect take_all(edit desk) == ["Cho"]
}

// By arrival, these are Zoe at 2, Cho at 0, Dev at 1, Eve at 2 and Ada at 1.
fn busy_desk() -> Desk {
  var desk = Desk.new()
  for (name, priority) in [("Ada", 3), ("Ben", 2), ("Cho", 3), ("Dev", 1), ("Eve", 2)] {
    desk.add(name, priority, ())
  }

  _ = desk.cancel("Ada")
  desk.add("Ada", 1, ())
  desk.change_key("Ben", "Zoe")
  desk.reprioritise("Cho", 0)
  desk
}

test "reprioritising all asks by arrival, whatever has happened to the entries" {
  var desk = original_or_restored(busy_desk()), asked = List<Text>()
  desk.reprioritise_all(entry => {
    asked.push(entry.key)
    6 - asked.size
  })

  expect asked == ["Zoe", "Cho", "Dev", "Eve", "Ada"]
  expect take_all(edit desk) == ["Ada", "Eve", "Dev", "Cho", "Zoe"]
}

test "cancelling asks by arrival, and hands entries back in the order that they would have left" {
  var desk = original_or_restored(busy_desk())
  expect send_away(edit desk, 3) == ["Cho", "Dev", "Zoe"]
  expect take_all(edit desk) == ["Ada", "Eve"]
}

test "a function that says yes every 200th time counts by arrival" {
  var queue = KeyedQueue<Int, Int, ()>.new(), asked = 0
  for key in 0..1000 { queue.add(key, 4 - key % 5, ()) }
  for _ in 0..200 { _ = queue.pop() }

  queue = original_or_restored(queue)
  cancelled = queue.cancel_where(_ => {
    asked += 1
    asked % 200 == 0
  })

  expect asked == 800
  expect cancelled.map(entry => entry.key) == [248, 498, 748, 998]
}
