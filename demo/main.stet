// Two programs that use the package: a clinic's triage desk, and a route planner.
import json { Json }
import keyedqueue { KeyedQueue }

type Urgency = critical | urgent | routine

// The key is a patient's name, and the payload is their complaint. A variant has no ordering of its
// own, so the priority is the position of its case.
type Desk = KeyedQueue<Text, Int, Text>

fn show_board(waiting: Desk) {
  Console.print("Next: {waiting.first_entries(3).map(patient => copy patient.key).join(", ")}")
}

data SavedPatient { name: Text, urgency: Int, complaint: Text }
SavedPatient is Json

// The order of the list is all that's needed to bring the arrivals back.
fn save(waiting: Desk) -> Text {
  json.encode(waiting.by_arrival().map(patient => {
    SavedPatient { name: patient.key, urgency: patient.priority, complaint: patient.payload }
  }))
}

fn restore(saved: Str) -> Desk {
  var waiting = Desk.new()
  for patient in json.decode<List<SavedPatient>>(saved) {
    waiting.add(patient.name, patient.urgency, patient.complaint)
  }

  waiting
}

fn run_triage_desk() {
  var waiting = Desk.new()
  waiting.add("Ada", Int(Urgency.routine), "headache")
  waiting.add("Ben", Int(Urgency.urgent), "broken wrist")
  waiting.add("Cho", Int(Urgency.routine), "rash")
  waiting.add("Unknown 1", Int(Urgency.critical), "chest pain")

  waiting.add("Ben", Int(Urgency.critical), "tired of waiting") catch :duplicate_key {
    Console.print("Ben is already waiting")
  }

  show_board(waiting)
  if waiting.place_in_line("Cho") is some(ahead) { Console.print("Cho has {ahead} ahead") }

  // The patient who couldn't give a name is identified, and keeps their turn.
  waiting.change_key("Unknown 1", "Dev")
  Console.print("Unknown 1 is identified as Dev")

  // A real desk would keep this text in a file.
  saved = save(waiting)
  Console.print("The desk restarts")
  waiting = restore(saved)

  // Ada gets worse. She came in before Ben, so she's now ahead of him.
  waiting.reprioritise("Ada", Int(Urgency.urgent))
  show_board(waiting)

  if waiting.cancel("Cho") is some(patient) { Console.print("{patient.key} went home") }

  while waiting.pop() is some(patient) {
    Console.print("{patient.key} is seen for: {patient.payload}")
  }
}

data Road { start: Str, end: Str, km: F64 }
data Route { km: F64, towns: List<Text> }

// Dijkstra's algorithm, on one-way roads. The key is a town, the priority is the shortest distance
// to it that's been found so far, and the payload is the towns on the way there.
fn shortest_route(roads: [Road], start: Str, goal: Str) -> Route? {
  var frontier = KeyedQueue<Text, F64, List<Text>>.new(), settled = Set<Text>()
  frontier.add(start, 0.0, [start])
  while frontier.pop() is some(town) {
    if town.key == goal { return Route { km: town.priority, towns: town.payload } }
    settled.add(town.key)

    for road in roads {
      if road.start != town.key or settled.has(road.end) { continue }
      km = town.priority + road.km
      if frontier.get(road.end) is some(known) and known.priority <= km { continue }
      frontier.add_or_update(road.end, km, town.payload + [road.end])
    }
  }

  none
}

fn run_route_planner() {
  roads = [
    Road { start: "Ash", end: "Cove", km: 9.0 },
    Road { start: "Ash", end: "Bray", km: 2.5 },
    Road { start: "Bray", end: "Cove", km: 3.0 },
    Road { start: "Bray", end: "Dale", km: 12.0 },
    Road { start: "Cove", end: "Dale", km: 4.0 },
  ]

  match shortest_route(roads, "Ash", "Dale") {
    some(route) => Console.print("{route.towns.join(" > ")} is {route.km} km")
    none => Console.print("There's no route")
  }
}

fn main() {
  run_triage_desk()
  run_route_planner()
}
