// A user's function is asked about entries by arrival, so one that counts gets the same answers
// from a restored queue as from the original.
import keyedqueue { KeyedQueue }
import ./helpers/queues { Desk, desk_of, five_waiting, names, original_or_restored, take_all }

// Cancels with a function that says yes the first `count` times, and returns the names.
fn send_away(edit desk: Desk, count: Int) -> Text {
  var asked = 0
  cancelled = desk.cancel_where(_ => {
    asked += 1
    asked <= count
  })

  names(cancelled)
}

test "a function that says yes once sends away the earliest arrival" {
  var desk = desk_of([("Ada", 1), ("Ben", 1), ("Cho", 1)])
  expect desk.pop()?.key == "Ada"

  desk = original_or_restored(desk)
  expect send_away(edit desk, 1) == "Ben"
  expect names(take_all(edit desk)) == "Cho"
}

// By arrival, these are Zoe at 2, Cho at 0, Dev at 1, Eve at 2 and Ada at 1.
fn busy_desk() -> Desk {
  var desk = five_waiting()
  _ = desk.cancel("Ada")
  desk.add("Ada", 1, "new")
  desk.change_key("Ben", "Zoe")
  desk.reprioritise("Cho", 0)
  desk
}

test "reprioritising all asks by arrival, whatever has happened to the entries" {
  var desk = original_or_restored(busy_desk()), asked = List<Text>()
  desk.reprioritise_all(entry => {
    asked.push(entry.key)
    6 - asked.size
  })

  expect asked == ["Zoe", "Cho", "Dev", "Eve", "Ada"]
  expect names(take_all(edit desk)) == "Ada Eve Dev Cho Zoe"
}

test "cancelling asks by arrival, and hands entries back in the order that they would have left" {
  var desk = original_or_restored(busy_desk())
  expect send_away(edit desk, 3) == "Cho Dev Zoe"
  expect names(take_all(edit desk)) == "Ada Eve"
}

test "a function that says yes every 200th time counts by arrival" {
  var queue = KeyedQueue<Int, Int, ()>.new(), asked = 0
  for key in 0..1000 { queue.add(key, 4 - key % 5, ()) }
  for _ in 0..200 { _ = queue.pop() }

  queue = original_or_restored(queue)
  cancelled = queue.cancel_where(_ => {
    asked += 1
    asked % 200 == 0
  })

  expect asked == 800
  expect cancelled.map(entry => entry.key) == [248, 498, 748, 998]
}
