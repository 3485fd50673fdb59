// Compares the queue with a plain list, which is written from SPEC.md's words alone.
import keyedqueue { Entry, EntryView, KeyedQueue, Refusal }
import random

type Queue = KeyedQueue<Int, Int, Int>
type Item = Entry<Int, Int, Int>

// The entries in the order that they arrived.
type Model { items: List<Item> = [] }

fn Model.position(self, key: Int) -> Int? { @items.find_where(item => item.key == key) }

// The sort is stable, so ties stay in arrival order.
fn Model.sorted(self) -> List<Item> { @items.sorted_by(item => item.priority) }

fn Model.add(edit self, item: Item) -> Refusal? {
  if @position(item.key) is not none { return :duplicate_key }
  @items.push(item)
  none
}

fn Model.reprioritise(edit self, key: Int, priority: Int) -> Refusal? {
  at = @position(key) else return :unknown_key
  @items[at].priority = priority
  none
}

fn Model.add_or_update(edit self, item: Item) {
  if @position(item.key) is some(at) { @items[at] = item } else { @items.push(item) }
}

fn Model.remove(edit self, key: Int) -> Item? { @items.remove(try @position(key)) }

fn Model.pop(edit self) -> Item? { @remove((try @sorted().first()).key) }

fn item_of(view: EntryView<Int, Int, Int>) -> Item {
  Entry { key: view.key, priority: view.priority, payload: view.payload }
}

fn refusal_of(call: fn() fails Refusal) -> Refusal? {
  call() catch refusal { return refusal }
  none
}

// The numbers are a key and a priority.
type Step<N> = add(N, N) | reprioritise(N, N) | add_or_update(N, N) | pop | cancel(N) | get(N)

// Takes each step in both, and then empties the queue. A payload is the number of its step.
fn agrees_with_model(steps: [Step<Int>]) {
  var queue = Queue.new(), model = Model {}
  for payload, step in steps {
    match step {
      :add(key, priority) => {
        refusal = refusal_of(() => queue.add(key, priority, payload))
        expect refusal == model.add(Entry { key, priority, payload })
      }
      :reprioritise(key, priority) => {
        refusal = refusal_of(() => queue.reprioritise(key, priority))
        expect refusal == model.reprioritise(key, priority)
      }
      :add_or_update(key, priority) => {
        queue.add_or_update(key, priority, payload)
        model.add_or_update(Entry { key, priority, payload })
      }
      :pop => expect queue.pop() == model.pop()
      :cancel(key) => expect queue.cancel(key) == model.remove(key)
      :get(key) => {
        expected = model.position(key).map(at => model.items[at])
        expect queue.get(key).map(item_of) == expected
        expect queue.has(key) == (expected is not none)
      }
    }

    expect queue.size() == model.items.size and queue.is_empty() == model.items.is_empty()
    expect queue.peek().map(item_of) == model.sorted().first()
  }

  for item in model.sorted() { expect queue.pop() == item }
  expect queue.pop() is none
}

// With so few numbers, steps often share a key or a priority.
type Small = Int where 0 <= it <= 5

fn widened(step: Step<Small>) -> Step<Int> {
  match step {
    :add(key, priority) => :add(key, priority)
    :reprioritise(key, priority) => :reprioritise(key, priority)
    :add_or_update(key, priority) => :add_or_update(key, priority)
    :pop => :pop
    :cancel(key) => :cancel(key)
    :get(key) => :get(key)
  }
}

test "short runs agree with a sorted list" (steps: List<Step<Small>>) {
  agrees_with_model(steps.map(widened))
}

fn random_step(edit rng: random.Rng, keys: Int, priorities: Int) -> Step<Int> {
  key = rng.below(keys)
  priority = rng.below(priorities)
  match rng.below(14) {
    0 => :pop
    1 => :cancel(key)
    2 => :get(key)
    3..=6 => :reprioritise(key, priority)
    7..=8 => :add_or_update(key, priority)
    else => :add(key, priority)
  }
}

// Generated lists are too short to grow a deep tree.
test "long runs agree with a sorted list" (seed: u32, has_many_ties: Bool) {
  var rng = random.new(seed)
  priorities = if has_many_ties { 3 } else { 1000 }
  agrees_with_model(List.filled_by(600, _ => random_step(edit rng, 100, priorities)))
}

// Adds `size` entries, keeps about that many waiting through a mix of calls, and takes them all.
// Each priority is up to `spread` after a time that rises by `pace` with each step.
fn steady_load(size: Int, spread: Int, pace: Int) -> List<Step<Int>> {
  var rng = random.new(1), steps = List<Step<Int>>()
  for key in 0..4 * size {
    steps.push(:add(key, key * pace + rng.below(spread)))
    if key < size { continue }

    steps.push(:reprioritise(key - rng.below(size), key * pace + rng.below(spread)))
    steps.push(if rng.below(3) == 0 { :cancel(key - rng.below(size)) } else { :pop })
  }

  steps
}

test "a scheduler's load agrees with a sorted list" {
  agrees_with_model(steady_load(size: 300, spread: 3000, pace: 10))
}

test "a triage desk's load agrees with a sorted list" {
  agrees_with_model(steady_load(size: 300, spread: 5, pace: 0))
}
