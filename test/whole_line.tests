// The calls that see or change the whole line, on small examples.
import keyedqueue { KeyedQueue }
import ./helpers/beds { Bed, released }
import ./helpers/queues {
  Desk, described, five_waiting, original_or_restored, patients, shown, take_all,
}

test "the first entries are listed in the order that they would leave" {
  var desk = five_waiting()
  expect shown(desk.first_entries(3)) == "Dev:1 Ben:2 Eve:2"
  expect shown(desk.first_entries(each(5, 99, Int.max_value()))) == "Dev:1 Ben:2 Eve:2 Ada:3 Cho:3"
  expect desk.first_entries(each(0, -1, Int.min_value())).is_empty()
  expect described(take_all(edit desk)) == "Dev:1 Ben:2 Eve:2 Ada:3 Cho:3"
}

test "a place in line is the number of entries ahead" {
  var desk = five_waiting()
  expect desk.place_in_line("Dev") == 0
  expect desk.place_in_line("Eve") == 2
  expect desk.place_in_line("Cho") == 4
  expect desk.place_in_line("Zed") is none
  expect described(take_all(edit desk)) == "Dev:1 Ben:2 Eve:2 Ada:3 Cho:3"
}

test "the list by arrival has each entry's present priority and payload" {
  var desk = five_waiting()
  desk.reprioritise("Ada", 2)
  _ = desk.cancel("Ben")
  desk.add("Ben", 2, "Ben's notes")
  desk.add_or_update("Cho", 3, "new")
  expect shown(desk.by_arrival()) == "Ada:2 Cho:3(new) Dev:1 Eve:2 Ben:2"
  expect shown(desk.first_entries(5)) == "Dev:1 Ada:2 Eve:2 Ben:2 Cho:3(new)"
}

test "a restored queue breaks later ties as the original does" {
  var desk = original_or_restored(five_waiting())
  desk.reprioritise("Cho", 2)
  desk.add("Fay", 2, "Fay's notes")
  expect described(take_all(edit desk)) == "Dev:1 Ben:2 Cho:2 Eve:2 Fay:2 Ada:3"
}

test "cancelling all that match hands them back in the order that they would have left" {
  var desk = five_waiting()
  cancelled = desk.cancel_where(entry => entry.priority >= 2 and entry.key != "Eve")
  expect described(cancelled) == "Ben:2 Ada:3 Cho:3"
  expect desk.size() == 2

  desk.add("Ben", 2, "Ben's notes")
  expect described(take_all(edit desk)) == "Dev:1 Eve:2 Ben:2"
}

test "a payload that's cancelled with others isn't cleaned up until the caller drops it" {
  var desk = KeyedQueue<Text, Int, Bed>.new()
  for (name, priority) in patients { desk.add(name, priority, Bed(name)) }

  cancelled = desk.cancel_where(entry => entry.priority >= 2 and entry.payload.name != "Eve")
  expect cancelled.map(entry => copy entry.payload.name) == ["Ben", "Ada", "Cho"]
  expect desk.size() == 2 and released() == ""

  _ = take cancelled
  expect released() == "Ben Ada Cho"

  desk.add("Ben", 2, Bed("Ben"))
  expect desk.first_entries(5).map(entry => copy entry.payload.name) == ["Dev", "Eve", "Ben"]
}

test "after reprioritising all, new ties go by arrival and not by the earlier order" {
  var desk = five_waiting()
  desk.reprioritise_all(entry => max(entry.priority - 1, 1))
  expect shown(desk.first_entries(5)) == "Ben:1 Dev:1 Eve:1 Ada:2 Cho:2"
  desk.reprioritise_all(_ => 7)
  expect described(take_all(edit desk)) == "Ada:7 Ben:7 Cho:7 Dev:7 Eve:7"
}

test "one NaN refuses every new priority, though each entry is still asked about" {
  var desk = KeyedQueue<Text, F64, Text>.new(), asked = List<Text>()
  for (name, priority) in patients { desk.add(name, F64(priority), "{name}'s notes") }

  unlucky = each("Ada", "Cho", "Eve")
  expect desk.reprioritise_all(entry => {
    asked.push(entry.key)
    if entry.key == unlucky { 0.0 / 0.0 } else { 0.0 }
  }) fails :unordered_priority

  expect asked == ["Ada", "Ben", "Cho", "Dev", "Eve"]
  expect shown(desk.first_entries(5)) == "Dev:1 Ben:2 Eve:2 Ada:3 Cho:3"
}

test "an empty queue has no line" {
  var desk = Desk.new()
  expect desk.first_entries(5).is_empty() and desk.by_arrival().is_empty()
  expect desk.place_in_line("Ada") is none
  expect desk.cancel_where(_ => panic("there's nobody to ask about")).is_empty()
  expect desk.reprioritise_all(_ => panic("there's nobody to ask about")) succeeds
}
