// Compares the queue with a plain list, which is written from SPEC.md's words alone.
import keyedqueue { Entry, EntryView, KeyedQueue, Refusal }
import random

// The entries in the order that they arrived. A payload is the number of the step that gave it.
type Model<K: Key + Copy, P: Ordered + Copy + Owned> { items: List<Entry<K, P, Int>> = [] }

fn Model.position(self, key: K) -> Int? { @items.find_where(item => item.key == key) }

// The sort is stable, so ties stay in arrival order.
fn Model.sorted(self) -> List<Entry<K, P, Int>> {
  var items = copy @items
  items.sort_with((a, b) => a.priority < b.priority)
  items
}

fn is_nan<P: Ordered>(priority: P) -> Bool { not (priority <= priority) }

fn Model.add(edit self, item: Entry<K, P, Int>) -> Refusal? {
  from item

  if is_nan(item.priority) { return :unordered_priority }
  if @position(item.key) is not none { return :duplicate_key }
  @items.push(item)
  none
}

fn Model.reprioritise(edit self, key: K, priority: P) -> Refusal? {
  if is_nan(priority) { return :unordered_priority }
  at = @position(key) else return :unknown_key
  @items[at].priority = priority
  none
}

fn Model.add_or_update(edit self, item: Entry<K, P, Int>) -> Refusal? {
  from item

  if is_nan(item.priority) { return :unordered_priority }
  if @position(item.key) is some(at) { @items[at] = item } else { @items.push(item) }
  none
}

fn Model.change_key(edit self, key: K, new_key: K) -> Refusal? {
  from new_key

  at = @position(key) else return :unknown_key
  if @position(new_key) is some(other) and other != at { return :duplicate_key }
  @items[at].key = new_key
  none
}

fn Model.remove(edit self, key: K) -> Entry<K, P, Int>? { @items.remove(try @position(key)) }

fn Model.pop(edit self) -> Entry<K, P, Int>? { @remove((try @sorted().first()).key) }

fn Model.cancel_where(edit self, rule: Rule) -> List<Entry<K, P, Int>> {
  picked = @sorted().filter(item => rule.picks(item.payload))
  for item in picked { _ = @remove(item.key) }
  picked
}

fn Model.reprioritise_all(edit self, rule: Rule, choices: [P]) -> Refusal? {
  var changed = copy self
  for item in @items {
    priority = rule.new_priority(choices, item.priority, item.payload)
    if changed.reprioritise(item.key, priority) is some(refusal) { return refusal }
  }

  self = changed
  none
}

// Checks what a user's function is shown, and returns the payload, which no other entry has.
fn Model.check_shown<K, P, V: Numbered>(self, view: EntryView<K, P, V>) -> Int {
  expect item_shown(some(view)) == @position(view.key).map(at => @items[at])
  view.payload.number()
}

// A user's function is asked about each entry once, earliest arrival first.
fn Model.payloads_by_arrival(self) -> List<Int> { @items.map(item => item.payload) }

fn refusal_of(call: fn() fails Refusal) -> Refusal? {
  call() catch refusal { return refusal }
  none
}

// Picks entries by their payloads: those that leave `remainder` when divided by `divisor`.
data Rule { divisor: Divisor, remainder: Small }
type Divisor = Int where 1 <= it <= 20

fn Rule.picks(self, payload: Int) -> Bool { payload % @divisor == @remainder }

// An entry that's picked gets one of the choices, and any other keeps its priority.
fn Rule.new_priority<P: Copy + Owned>(self, choices: [P], priority: P, payload: Int) -> P {
  if choices.is_empty() or not @picks(payload) { return priority }
  choices[payload / @divisor % choices.size]
}

type Step<K, P> =
  | add(K, P)
  | reprioritise(K, P)
  | add_or_update(K, P)
  | change_key(K, K)
  | pop
  | cancel(K)
  | get(K)
  | first_entries(Int)
  | place_in_line(K)
  | by_arrival
  | restart
  | cancel_where(Rule)
  | reprioritise_all(Rule, List<P>)

// A payload that carries a step's number. A ticket can't be copied or compared, and a note holds a
// borrow.
trait Numbered {
  with_number(number: Int) -> Self
  number(self) -> Int
}

unique type Ticket { printed: Text }
type Note { heading: Str, step: Int }

Int is Numbered {
  fn with_number(number: Int) -> Int { number }
  fn number(self) -> Int { self }
}

Ticket is Numbered {
  fn with_number(number: Int) -> Ticket { Ticket { printed: "{number}" } }
  fn number(self) -> Int { @printed.to_int() else panic("a ticket has a number on it") }
}

Note is Numbered {
  fn with_number(number: Int) -> Note { Note { heading: "step", step: number } }
  fn number(self) -> Int { @step }
}

fn item_taken<K: Copy, P: Copy, V: Numbered>(entry: Entry<K, P, V>?) -> Entry<K, P, Int>? {
  entry.map(it => Entry { key: it.key, priority: it.priority, payload: it.payload.number() })
}

fn item_shown<K: Copy, P: Copy, V: Numbered>(view: EntryView<K, P, V>?) -> Entry<K, P, Int>? {
  view.map(it => Entry<K, P, Int> {
    key: it.key,
    priority: it.priority,
    payload: it.payload.number(),
  })
}

fn items_shown<K: Copy, P: Copy, V: Numbered>(
  views: [EntryView<K, P, V>],
) -> List<Entry<K, P, Int>> {
  views.filter_map(view => item_shown(some(view)))
}

// Takes each step in both, and then empties the queue. Returns the most entries that it held.
// It asks no more of keys and payloads than SPEC.md does, so it only compiles if no call does.
fn agrees_with_model<K: Key + Copy, P: Ordered + Copy + Owned, V: Numbered>(
  steps: [Step<K, P>],
) -> ignorable Int {
  var queue = KeyedQueue<K, P, V>.new(), model = Model<K, P> {}, most_entries = 0
  for payload, step in steps {
    match step {
      :add(key, priority) => {
        refusal = refusal_of(() => queue.add(key, priority, V.with_number(payload)))
        expect refusal == model.add(Entry { key, priority, payload })
      }
      :reprioritise(key, priority) => {
        refusal = refusal_of(() => queue.reprioritise(key, priority))
        expect refusal == model.reprioritise(key, priority)
      }
      :add_or_update(key, priority) => {
        refusal = refusal_of(() => queue.add_or_update(key, priority, V.with_number(payload)))
        expect refusal == model.add_or_update(Entry { key, priority, payload })
      }
      :change_key(key, new_key) => {
        refusal = refusal_of(() => queue.change_key(key, new_key))
        expect refusal == model.change_key(key, new_key)
      }
      :pop => expect item_taken(queue.pop()) == model.pop()
      :cancel(key) => expect item_taken(queue.cancel(key)) == model.remove(key)
      :get(key) => {
        expected = model.position(key).map(at => model.items[at])
        expect item_shown(queue.get(key)) == expected
        expect queue.has(key) == (expected is not none)
      }
      :first_entries(count) => {
        expect items_shown(queue.first_entries(count)) == model.sorted().first_items(max(count, 0))
      }
      :place_in_line(key) => {
        expect queue.place_in_line(key) == model.sorted().find_where(item => item.key == key)
      }
      :by_arrival => expect items_shown(queue.by_arrival()) == model.items
      // The model carries on as it was, so from here on it stands for the original queue.
      :restart => {
        expect items_shown(queue.by_arrival()) == model.items
        queue = KeyedQueue.new()
        for item in model.items {
          queue.add(item.key, item.priority, V.with_number(item.payload))
        }
      }
      :cancel_where(rule) => {
        var asked = List<Int>()
        entries = queue.cancel_where(view => {
          asked.push(model.check_shown(view))
          rule.picks(view.payload.number())
        })

        var cancelled = List<Entry<K, P, Int>?>()
        for entry in take entries { cancelled.push(item_taken(some(entry))) }
        expect asked == model.payloads_by_arrival()
        expect cancelled == model.cancel_where(rule).map(item => some(item))
      }
      :reprioritise_all(rule, choices) => {
        var asked = List<Int>()
        refusal = refusal_of(() => queue.reprioritise_all(view => {
          asked.push(model.check_shown(view))
          rule.new_priority(choices, view.priority, view.payload.number())
        }))

        expect asked == model.payloads_by_arrival()
        expect refusal == model.reprioritise_all(rule, choices)
      }
    }

    expect queue.size() == model.items.size and queue.is_empty() == model.items.is_empty()
    expect item_shown(queue.peek()) == model.sorted().first()
    most_entries = max(most_entries, queue.size())
  }

  for item in model.sorted() { expect item_taken(queue.pop()) == item }
  expect queue.pop() is none
  most_entries
}

fn Step.map<K, P, NewKey, NewPriority>(
  self,
  key_of: fn(K) -> NewKey,
  priority_of: fn(P) -> NewPriority,
) -> Step<NewKey, NewPriority> {
  match self {
    :add(key, priority) => :add(key_of(key), priority_of(priority))
    :reprioritise(key, priority) => :reprioritise(key_of(key), priority_of(priority))
    :add_or_update(key, priority) => :add_or_update(key_of(key), priority_of(priority))
    :change_key(key, new_key) => :change_key(key_of(key), key_of(new_key))
    :pop => :pop
    :cancel(key) => :cancel(key_of(key))
    :get(key) => :get(key_of(key))
    :first_entries(count) => :first_entries(count)
    :place_in_line(key) => :place_in_line(key_of(key))
    :by_arrival => :by_arrival
    :restart => :restart
    :cancel_where(rule) => :cancel_where(rule)
    :reprioritise_all(rule, choices) => :reprioritise_all(rule, choices.map(priority_of))
  }
}

// With so few numbers, steps often share a key or a priority.
type Small = Int where 0 <= it <= 5

test "short runs agree with a sorted list" (steps: List<Step<Small, Small>>) {
  agrees_with_model<Int, Int, Int>(
    steps.map(step => step.map(key => Int(key), priority => Int(priority)))
  )
}

fn random_step(edit rng: random.Rng, keys: Int, priorities: Int) -> Step<Int, Int> {
  key = rng.below(keys)
  priority = rng.below(priorities)
  match rng.below(14) {
    0 => :pop
    1 => :cancel(key)
    2 => :get(key)
    3..=6 => :reprioritise(key, priority)
    7..=8 => :add_or_update(key, priority)
    else => :add(key, priority)
  }
}

fn random_rule(edit rng: random.Rng) -> Rule {
  divisor = 1 + rng.below(if rng.below(2) == 0 { 3 } else { 20 })
  Rule { divisor, remainder: rng.below(2) }
}

// Returns the steps as they are, and then with changes of key and calls on the whole line mixed in.
// Those can shrink or reshape the queue, so the first run reaches states that the other doesn't.
fn both_runs(
  edit rng: random.Rng,
  steps: [Step<Int, Int>],
  keys: Int,
  priorities: Int,
) -> List<List<Step<Int, Int>>> {
  var mixed = List<Step<Int, Int>>()
  for step in steps {
    mixed.push(step)
    match rng.below(100) {
      0..=9 => mixed.push(:place_in_line(rng.below(keys)))
      10..=14 => mixed.push(:first_entries(rng.below(keys)))
      15..=17 => mixed.push(:by_arrival)
      18 => mixed.push(:restart)
      19 => mixed.push(:cancel_where(random_rule(edit rng)))
      20..=21 => {
        choices = List.filled_by(1 + rng.below(8), _ => rng.below(priorities))
        mixed.push(:reprioritise_all(random_rule(edit rng), choices))
      }
      22..=41 => mixed.push(:change_key(rng.below(keys), rng.below(keys)))
      else => {}
    }
  }

  [steps, mixed]
}

// Generated lists are too short to grow a deep tree.
test "long runs agree with a sorted list" (seed: u32, has_many_ties: Bool) {
  var rng = random.new(seed)
  priorities = if has_many_ties { 3 } else { 1000 }
  steps = List.filled_by(600, _ => random_step(edit rng, 100, priorities))
  for run in both_runs(edit rng, steps, 100, priorities) { agrees_with_model<Int, Int, Int>(run) }
}

test "borrowed keys and payloads agree with a sorted list" (seed: u32) {
  var rng = random.new(seed)
  names = List.filled_by(200, name_of)
  steps = List.filled_by(600, _ => random_step(edit rng, names.size, 5))
  for run in both_runs(edit rng, steps, names.size, 5) {
    agrees_with_model<Str, Int, Note>(
      run.map(step => step.map(key => names[key][..], priority => priority))
    )
  }
}

// Adds `size` entries, keeps about that many waiting through a mix of calls, and takes them all.
// Each priority is up to `spread` after a time that rises by `pace` with each step.
fn steady_load(size: Int, spread: Int, pace: Int) -> List<Step<Int, Int>> {
  var rng = random.new(1), steps = List<Step<Int, Int>>()
  for key in 0..4 * size {
    steps.push(:add(key, key * pace + rng.below(spread)))
    if key < size { continue }

    steps.push(:reprioritise(key - rng.below(size), key * pace + rng.below(spread)))
    steps.push(if rng.below(3) == 0 { :cancel(key - rng.below(size)) } else { :pop })
  }

  steps
}

test "a scheduler's load agrees with a sorted list" {
  agrees_with_model<Int, Int, Int>(steady_load(size: 300, spread: 3000, pace: 10))
}

test "a triage desk's load agrees with a sorted list" {
  agrees_with_model<Int, Int, Int>(steady_load(size: 300, spread: 5, pace: 0))
}

// Fills the queue, and then takes entries out faster than they come, so that groups are made and
// broken up. The queue has to hold four groups of 33, or its heap would have little to do.
fn agrees_for_types<K: Key + Copy, P: Ordered + Copy + Owned>(
  seed: u32,
  key_of: fn(Int) -> K,
  priorities: [P],
) {
  keys = 200
  var rng = random.new(seed), steps = List<Step<Int, Int>>()
  for key in 0..keys { steps.push(:add(key, rng.below(priorities.size))) }
  for _ in 0..150 {
    steps.push(random_step(edit rng, keys, priorities.size))
    steps.push(if rng.below(2) == 0 { :pop } else { :cancel(rng.below(keys)) })
  }

  (filling, rest) = (steps[..keys], steps[keys..])
  for run in both_runs(edit rng, rest, keys, priorities.size) {
    typed = (filling + run).map(step => step.map(key_of, choice => copy priorities[choice]))
    expect agrees_with_model<K, P, Ticket>(typed) >= 4 * 33 + 5
  }
}

const nan = 0.0 / 0.0

// The two zeros tie, and NaN is refused.
const odd_floats: List<F64> = [
  nan,
  -F64.infinity(),
  -F64.max_value(),
  -1.5,
  -5e-324,
  -0.0,
  0.0,
  5e-324,
  0.1,
  1.0,
  1.0 + F64.epsilon(),
  1e18,
  F64.max_value(),
  F64.infinity(),
]

const odd_texts: List<Text> = ["", " ", "B", "a", "a ", "ab", "b", "é", "z".repeat(40)]

fn name_of(key: Int) -> Text { "patient number {key} of the day" }

test "float priorities agree with a sorted list" (seed: u32, has_many_ties: Bool) {
  others = List.filled_by(if has_many_ties { 0 } else { 200 }, n => F64(n - 100) / 7.0)
  agrees_for_types(seed, name_of, odd_floats + others)
}

test "tuple priorities agree with a sorted list" (seed: u32) {
  levels = [Int.min_value(), 0, Int.max_value()]
  priorities = levels.flat_map(level => odd_floats.map(distance => (level, distance)))
  agrees_for_types(seed, key => (key % 7, name_of(key / 7)), priorities)
}

test "text priorities agree with a sorted list" (seed: u32) {
  agrees_for_types(seed, key => u8(key), odd_texts)
}

data Urgency { ward: Text, score: F64 }
Urgency is Ordered

data Bed { floor: Int, number: Int }

test "record priorities agree with a sorted list" (seed: u32) {
  priorities = odd_texts.flat_map(ward => odd_floats.map(score => Urgency { ward, score }))
  agrees_for_types(seed, key => Bed { floor: key / 10, number: key % 10 }, priorities)
}
