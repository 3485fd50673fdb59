// The calls on one entry, on small examples, using only what a user of the package can see.
import keyedqueue { Entry, KeyedQueue, Refusal }
import ./helpers/beds { Bed, released }
import ./helpers/queues { desk_of, names, take_all }

test "an empty queue has nothing to peek at or take" {
  var queue = desk_of([])
  expect queue.is_empty() and queue.size() == 0
  expect queue.peek() is none and queue.pop() is none
}

test "entries leave by priority, and ties by arrival" {
  var queue = desk_of([("d", 2), ("c", 1), ("b", 2), ("a", 1)])
  expect names(take_all(edit queue)) == "c a d b"
}

test "peek shows the entry that pop then takes" {
  var queue = desk_of([("a", 2), ("b", 1)])
  first = try queue.peek()
  expect first.key == "b" and first.priority == 1 and first.payload == "b's notes"
  expect queue.size() == 2
  expect queue.pop() == Entry<Text, Int, Text> { key: "b", priority: 1, payload: "b's notes" }
  expect queue.size() == 1
}

test "a key that's already there is refused, and keeps its priority, payload and arrival" {
  var queue = desk_of([("a", 1), ("b", 1)])
  expect queue.add("a", 0, "other") fails :duplicate_key
  expect queue.add("b", 0, "other") fails :duplicate_key
  expect queue.pop() == Entry<Text, Int, Text> { key: "a", priority: 1, payload: "a's notes" }
  expect names(take_all(edit queue)) == "b"
}

test "an entry can be looked up by its key until it leaves" {
  var queue = desk_of([("a", 1), ("b", 2)])
  found = try queue.get("b")
  expect found.key == "b" and found.priority == 2 and found.payload == "b's notes"
  _ = queue.pop()
  expect queue.has("b") and not queue.has("a") and queue.get("a") is none
}

test "cancelling returns the entry once, and leaves the others in order" {
  var queue = desk_of([("a", 1), ("b", 2), ("c", 3)])
  expect queue.cancel("b") == Entry<Text, Int, Text> { key: "b", priority: 2, payload: "b's notes" }
  expect queue.cancel("b") is none
  expect names(take_all(edit queue)) == "a c"
}

test "cancelling and adding again is a new arrival" {
  var queue = desk_of([("a", 1), ("b", 1), ("c", 1)])
  entry = try queue.cancel("a")
  queue.add(entry.key, entry.priority, entry.payload)
  expect names(take_all(edit queue)) == "b c a"
}

test "an entry that becomes more urgent keeps its arrival" {
  var queue = desk_of([("a", 1), ("b", 9), ("c", 1)])
  queue.reprioritise("b", 1)
  expect names(take_all(edit queue)) == "a b c"
}

test "an entry that becomes less urgent keeps its arrival" {
  var queue = desk_of([("a", 9), ("b", 1), ("c", 9)])
  queue.reprioritise("b", 9)
  expect names(take_all(edit queue)) == "a b c"
}

test "an entry that's moved away and back has its old place" {
  var queue = desk_of([("a", 5), ("b", 5), ("c", 5)])
  key = each("a", "b", "c")
  queue.reprioritise(key, each(0, 5, 9))
  queue.reprioritise(key, 5)
  expect names(take_all(edit queue)) == "a b c"
}

test "a key that isn't there can't be reprioritised" {
  var queue = desk_of([("a", 1), ("b", 2)])
  _ = queue.pop()
  expect queue.reprioritise("a", 0) fails :unknown_key
  expect names(take_all(edit queue)) == "b"
}

test "add_or_update adds a new key, and updates an old one without changing its arrival" {
  var queue = desk_of([("a", 9), ("b", 1)])
  queue.add_or_update("c", 1, "added")
  queue.add_or_update("a", 1, "updated")
  expect queue.pop() == Entry<Text, Int, Text> { key: "a", priority: 1, payload: "updated" }
  expect names(take_all(edit queue)) == "b c"
}

test "the lowest and highest Ints are priorities like any other" {
  var queue = desk_of([("a", Int.max_value()), ("b", 0), ("c", Int.min_value())])
  expect names(take_all(edit queue)) == "c b a"
}

test "infinite priorities are ordered, and the two zeros tie" {
  var queue = KeyedQueue<Text, F64, ()>.new()
  queue.add("a", F64.infinity(), ())
  queue.add("b", 0.0, ())
  queue.add("c", -0.0, ())
  queue.add("d", -F64.infinity(), ())
  expect names(take_all(edit queue)) == "d b c a"
}

test "NaN is refused, even inside a tuple" {
  var queue = KeyedQueue<Text, (Int, F64), ()>.new()
  expect queue.add("a", (1, 0.0 / 0.0), ()) fails :unordered_priority
  expect queue.is_empty()

  queue.add("a", (1, 2.5), ())
  expect queue.reprioritise("a", (1, 0.0 / 0.0)) fails :unordered_priority
  expect queue.add_or_update(each("a", "b"), (1, 0.0 / 0.0), ()) fails :unordered_priority
  expect (try queue.pop()).priority == (1, 2.5)
  expect queue.is_empty()
}

test "NaN is the reason for a refusal, even if the key is a duplicate or isn't there" {
  var queue = KeyedQueue<Text, F64, ()>.new()
  queue.add("Ada", 1.0, ())
  expect queue.add("Ada", 0.0 / 0.0, ()) fails :unordered_priority
  expect queue.reprioritise("Zed", 0.0 / 0.0) fails :unordered_priority
  expect take_all(edit queue) == [Entry<Text, F64, ()> { key: "Ada", priority: 1.0, payload: () }]
}

test "lists of floats are ordered item by item, and one that holds NaN is refused" {
  var queue = KeyedQueue<Text, List<F64>, ()>.new()
  queue.add("Ada", [0.0, 1.0], ())
  queue.add("Ben", [0.0], ())
  queue.add("Cho", [-0.0], ())
  queue.add("Dev", [], ())
  expect queue.add("Eve", [5.0, 0.0 / 0.0], ()) fails :unordered_priority
  expect queue.first_entries(9).map(entry => copy entry.key) == ["Dev", "Ben", "Cho", "Ada"]
  expect names(take_all(edit queue)) == "Dev Ben Cho Ada"
}

test "a copy and its original don't see each other's changes" {
  var original = desk_of([("Ada", 2), ("Ben", 1), ("Cho", 2)]), copied = copy original
  _ = copied.pop()
  copied.change_key("Ada", "Zoe")
  copied.add("Ben", 2, "new")
  original.reprioritise("Cho", 0)
  expect names(take_all(edit original)) == "Cho Ben Ada"
  expect names(take_all(edit copied)) == "Zoe Cho Ben"
}

test "a payload is cleaned up once, when it's refused, replaced or dropped with the queue" {
  var queue = KeyedQueue<Text, Int, Bed>.new()
  queue.add("Ada", 1, Bed("A"))
  expect queue.add("Ada", 1, Bed("B")) fails :duplicate_key
  expect released() == "B"

  queue.add_or_update("Ada", 1, Bed("C"))
  expect released() == "B A"

  _ = take queue
  expect released() == "B A C"
}

data Urgency { level: Int, ward: Text }
Urgency is Ordered

unique type Ticket { number: Int }

test "a priority can be a record, and a payload needn't be copyable" {
  var queue = KeyedQueue<(Int, Text), Urgency, Ticket>.new()
  queue.add((1, "a"), Urgency { level: 1, ward: "west" }, Ticket { number: 7 })
  queue.add((1, "b"), Urgency { level: 1, ward: "east" }, Ticket { number: 8 })
  expect (try queue.peek()).payload.number == 8
  expect (try queue.pop()).payload.number == 8
  expect (try queue.pop()).payload.number == 7
}

test "a key and a payload can borrow from the caller's text" {
  sheet: Text = "Ada:headache Ben:wrist Cho:rash"
  var queue = KeyedQueue<Str, Int, Str>.new()
  for line in sheet.words() {
    (name, complaint) = line.cut(':')
    queue.add(name, 1, try complaint)
  }

  // A key that's only looked up isn't kept, so its text is free to change.
  var asked: Text = "Cho"
  queue.reprioritise(asked, 0)
  asked = "Ben"
  cancelled = try queue.cancel(asked)
  asked.clear()

  expect cancelled == Entry<Str, Int, Str> { key: "Ben", priority: 1, payload: "wrist" }
  expect queue.pop() == Entry<Str, Int, Str> { key: "Cho", priority: 0, payload: "rash" }
  expect queue.pop() == Entry<Str, Int, Str> { key: "Ada", priority: 1, payload: "headache" }
}

test "each refusal says what was wrong" {
  expect "{Refusal.duplicate_key}" == "the key is already in the queue"
  expect "{Refusal.unknown_key}" == "the key isn't in the queue"
  expect "{Refusal.unordered_priority}".contains("NaN")
}
