// The calls that see or change the whole line, on small examples.
import keyedqueue { EntryView, KeyedQueue }

type Desk = KeyedQueue<Text, Int, Text>

const patients: List<(Text, Int)> = [("Ada", 3), ("Ben", 2), ("Cho", 3), ("Dev", 1), ("Eve", 2)]

fn five_waiting() -> Desk {
  var desk = Desk.new()
  for (name, priority) in patients { desk.add(name, priority, "{name}'s notes") }
  desk
}

// Writes an entry as "Ada:3", followed by its payload if that isn't the one that it started with.
fn describe<P: Shown>(name: Str, priority: P, payload: Str) -> Text {
  "{name}:{priority}" + if payload == "{name}'s notes" { "" } else { "({payload})" }
}

fn shown<P: Shown>(views: [EntryView<Text, P, Text>]) -> Text {
  views.map(view => describe(view.key, view.priority, view.payload)).join(" ")
}

fn take_all(edit desk: Desk) -> Text {
  var taken = List<Text>()
  while desk.pop() is some(entry) {
    taken.push(describe(entry.key, entry.priority, entry.payload))
  }

  taken.join(" ")
}

test "the first entries are listed in the order that they would leave" {
  var desk = five_waiting()
  expect shown(desk.first_entries(3)) == "Dev:1 Ben:2 Eve:2"
  expect shown(desk.first_entries(each(5, 99, Int.max_value()))) == "Dev:1 Ben:2 Eve:2 Ada:3 Cho:3"
  expect desk.first_entries(each(0, -1, Int.min_value())).is_empty()
  expect take_all(edit desk) == "Dev:1 Ben:2 Eve:2 Ada:3 Cho:3"
}

test "a place in line is the number of entries ahead" {
  var desk = five_waiting()
  expect desk.place_in_line("Dev") == 0
  expect desk.place_in_line("Eve") == 2
  expect desk.place_in_line("Cho") == 4
  expect desk.place_in_line("Zed") is none
  expect take_all(edit desk) == "Dev:1 Ben:2 Eve:2 Ada:3 Cho:3"
}

test "the list by arrival has each entry's present priority and payload" {
  var desk = five_waiting()
  desk.reprioritise("Ada", 2)
  _ = desk.cancel("Ben")
  desk.add("Ben", 2, "Ben's notes")
  desk.add_or_update("Cho", 3, "new")
  expect shown(desk.by_arrival()) == "Ada:2 Cho:3(new) Dev:1 Eve:2 Ben:2"
  expect shown(desk.first_entries(5)) == "Dev:1 Ada:2 Eve:2 Ben:2 Cho:3(new)"
}

test "a restored queue breaks later ties as the original does" {
  var original = five_waiting(), restored = Desk.new()
  for entry in original.by_arrival() { restored.add(entry.key, entry.priority, entry.payload) }

  edit desk = if each(true, false) { original } else { restored }
  desk.reprioritise("Cho", 2)
  desk.add("Fay", 2, "Fay's notes")
  expect take_all(edit desk) == "Dev:1 Ben:2 Cho:2 Eve:2 Fay:2 Ada:3"
}

test "an empty queue has no line" {
  desk = Desk.new()
  expect desk.first_entries(5).is_empty() and desk.by_arrival().is_empty()
  expect desk.place_in_line("Ada") is none
}
