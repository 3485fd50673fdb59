// Times the queue under three callers' loads. The argument names the load: route, scheduler or
// triage. Each prints a checksum of the order in which its entries left, for comparing two builds.
import keyedqueue { KeyedQueue }
import random

fn mix(edit checksum: Int, number: Int) { checksum = checksum *% 1_000_003 +% number }

// The lengths of the roads that lead east and south from a junction.
data Roads { east: u16, south: u16 }

const unreached: u32 = 0xffff_ffff

fn offer(edit frontier: KeyedQueue<Int, Int, ()>, edit best: [u32], junction: Int, distance: Int) {
  if distance >= best[junction] { return }
  best[junction] = u32(distance)
  frontier.add_or_update(junction, distance, ())
}

// Dijkstra's algorithm on a square grid, from a corner, the centre and the middle of an edge.
fn plan_routes(side: Int) -> Int {
  var rng = random.new(1), checksum = 0
  size = side * side
  roads = List.filled_by(size, _ => {
    Roads { east: u16(10 + rng.below(990)), south: u16(10 + rng.below(990)) }
  })

  for start in [0, size / 2 + side / 2, side / 2] {
    var best = List.filled(size, unreached), frontier = KeyedQueue<Int, Int, ()>.new()
    offer(edit frontier, edit best, start, 0)
    while frontier.pop() is some(nearest) {
      (at, distance) = (nearest.key, nearest.priority)
      mix(edit checksum, at + distance)

      column = at % side
      if column + 1 < side {
        offer(edit frontier, edit best, at + 1, distance + roads[at].east)
      }

      if column > 0 {
        offer(edit frontier, edit best, at - 1, distance + roads[at - 1].east)
      }

      if at + side < size {
        offer(edit frontier, edit best, at + side, distance + roads[at].south)
      }

      if at >= side {
        offer(edit frontier, edit best, at - side, distance + roads[at - side].south)
      }
    }
  }

  checksum
}

// How far ahead a job can be due.
const horizon = 1_000_000_000

// The multiplier is odd, so no two jobs have the same key.
fn job_key(number: Int) -> Int { number *% 0x5851_f42d_4c95_7f2d }

// A job's payload is its place in `keys`, which the job that replaces it takes over.
fn schedule_jobs(waiting: Int, steps: Int) -> Int {
  var rng = random.new(2), jobs = KeyedQueue<Int, Int, Int>.new(), now = 0, checksum = 0
  var keys = List.filled_by(waiting, job_key)
  for place, key in keys { jobs.add(key, rng.below(horizon), place) }

  for number in waiting..waiting + steps {
    action = rng.below(4)
    if action == 0 {
      jobs.reprioritise(keys[rng.below(waiting)], now + rng.below(horizon))
      continue
    }

    gone = if action == 1 { jobs.cancel(keys[rng.below(waiting)]) } else { jobs.pop() }
    job = gone else panic("every job that leaves is replaced")
    if action != 1 { now = job.priority }
    mix(edit checksum, job.key)
    keys[job.payload] = job_key(number)
    jobs.add(job_key(number), now + 1 + rng.below(horizon), job.payload)
  }

  while jobs.pop() is some(job) { mix(edit checksum, job.key) }
  checksum
}

type Desk = KeyedQueue<Text, Int, Text>

const urgencies = 5
const complaints: List<Text> = ["headache", "broken wrist", "rash", "chest pain", "a high fever"]

fn patient_key(seat: Int, arrival: Int) -> Text { "{seat}-{arrival}" }

// Calls the next patient, takes them, and returns the seat that they leave.
fn see_patient(edit desk: Desk, edit checksum: Int) -> Int {
  called = desk.peek() else panic("someone is waiting")
  mix(edit checksum, called.priority + called.payload.size)
  patient = desk.pop() else panic("someone is waiting")
  seat = patient.key.cut('-').0.to_int() else panic("a key starts with a seat")
  mix(edit checksum, seat)
  seat
}

// Once the seats are full, each arrival takes the seat of someone who was seen or went home.
fn run_triage(seats: Int, arrivals: Int, days: Int) -> Int {
  var rng = random.new(3), checksum = 0
  for _ in 0..days {
    var desk = Desk.new(), seated = List.filled(seats, 0)
    for arrival in 0..arrivals {
      var seat = arrival
      if arrival >= seats and rng.below(10) == 0 {
        seat = rng.below(seats)
        patient = desk.cancel(patient_key(seat, seated[seat])) else panic("every seat is taken")
        mix(edit checksum, patient.priority)
      } else if arrival >= seats {
        seat = see_patient(edit desk, edit checksum)
      }

      seated[seat] = arrival
      note = "{complaints[rng.below(complaints.size)]}, case {arrival}"
      desk.add(patient_key(seat, arrival), rng.below(urgencies), note)

      if rng.below(3) == 0 {
        other = rng.below(min(arrival + 1, seats))
        desk.reprioritise(patient_key(other, seated[other]), rng.below(urgencies))
      }
    }

    while not desk.is_empty() { _ = see_patient(edit desk, edit checksum) }
  }

  checksum
}

fn main() -> u8 {
  start = Clock.monotonic()
  checksum = match Env.args() {
    ["route"] => plan_routes(side: 2000)
    ["scheduler"] => schedule_jobs(waiting: 1_000_000, steps: 5_000_000)
    ["triage"] => run_triage(seats: 100_000, arrivals: 2_000_000, days: 4)
    else => {
      Log.line("usage: loads route|scheduler|triage")
      return 2
    }
  }

  Console.print("{checksum}")
  Log.line("{(Clock.monotonic() - start).ms()} ms")
  0
}
