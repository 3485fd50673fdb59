// What the tests do with any queue, and the clinic's desk that most of their examples use.
import keyedqueue { Entry, EntryView, KeyedQueue }

// Empties a queue, and returns its entries in the order that they left.
pub fn take_all<K: Key + Copy + Owned, P: Ordered + Owned, V: Owned>(
  edit queue: KeyedQueue<K, P, V>,
) -> List<Entry<K, P, V>> {
  var entries = List<Entry<K, P, V>>()
  while queue.pop() is some(entry) { entries.push(entry) }
  entries
}

// Makes a new queue from the list by arrival, as README.md tells a user to.
pub fn restore<K: Key + Copy + Owned, P: Ordered + Copy + Owned, V: Copy + Owned>(
  original: KeyedQueue<K, P, V>,
) -> KeyedQueue<K, P, V> {
  var restored = KeyedQueue<K, P, V>.new()
  for entry in original.by_arrival() { restored.add(entry.key, entry.priority, entry.payload) }
  restored
}

// Runs the rest of the test on the original, and again on a queue that's restored from it.
pub fn original_or_restored<K: Key + Copy + Owned, P: Ordered + Copy + Owned, V: Copy + Owned>(
  take original: KeyedQueue<K, P, V>,
) -> KeyedQueue<K, P, V> {
  if each(true, false) { original } else { restore(original) }
}

// The key is a patient's name, and the payload is their notes.
pub type Desk = KeyedQueue<Text, Int, Text>

pub const patients: List<(Text, Int)> = [("Ada", 3), ("Ben", 2), ("Cho", 3), ("Dev", 1), ("Eve", 2)]

pub fn desk_of(arrivals: [(Text, Int)]) -> Desk {
  var desk = Desk.new()
  for (name, priority) in arrivals { desk.add(name, priority, "{name}'s notes") }
  desk
}

pub fn five_waiting() -> Desk { desk_of(patients) }

// Writes entries as "Ada Ben".
pub fn names<P, V>(entries: [Entry<Text, P, V>]) -> Text {
  entries.map(entry => copy entry.key).join(" ")
}

// These two write entries as "Ada:3 Ben:2(new)". A payload is only shown if it isn't the one that
// `desk_of` gives to that name.

pub fn described<P: Shown>(entries: [Entry<Text, P, Text>]) -> Text {
  entries.map(entry => describe(entry.key, entry.priority, entry.payload)).join(" ")
}

pub fn shown<P: Shown>(views: [EntryView<Text, P, Text>]) -> Text {
  views.map(view => describe(view.key, view.priority, view.payload)).join(" ")
}

fn describe<P: Shown>(name: Str, priority: P, payload: Str) -> Text {
  "{name}:{priority}" + if payload == "{name}'s notes" { "" } else { "({payload})" }
}
