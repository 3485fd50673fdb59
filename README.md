# keyedqueue

A priority queue whose entries can be reprioritised or cancelled by key. The lowest priority leaves
first, and ties leave in the order that they arrived. It's built on a pairing heap, in which each node
stands for a group of 33 entries (ranking.stet).

Add it to your project with `stet add DIR my/keyedqueue`, where DIR is this folder.

```stet
import my/keyedqueue { KeyedQueue }

fn main() {
  // The types are those of the key, the priority and the payload.
  var waiting = KeyedQueue<Text, Int, Text>.new()
  waiting.add("Ada", 3, "headache")
  waiting.add("Ben", 2, "broken wrist")
  waiting.add("Cho", 3, "rash")

  waiting.reprioritise("Ada", 2)  // She ties with Ben, and she arrived first.
  _ = waiting.cancel("Cho")

  // Prints "Ada: headache", and then "Ben: broken wrist".
  while waiting.pop() is some(entry) { Console.print("{entry.key}: {entry.payload}") }
}
```

demo/main.stet has a fuller triage desk, and a route planner. To build and run it:
`stet build demo/main.stet -o tmp/demo && tmp/demo`.

## Calls

| Call | What it does | Time |
|-|-|-|
| `add(key, priority, payload)` | Adds an entry. Fails with `:duplicate_key` if the key is there already. | Amortised constant |
| `peek()` | Shows the first entry, or returns none if the queue is empty. | Constant |
| `pop()` | Takes the first entry out and returns it, or returns none if the queue is empty. | Amortised logarithmic |
| `reprioritise(key, priority)` | Raises or lowers a priority. The entry keeps its arrival. Fails with `:unknown_key` if the key isn't there. | Amortised logarithmic |
| `add_or_update(key, priority, payload)` | Adds an entry, or replaces the priority and payload of one that's there, which keeps its arrival. | Amortised logarithmic |
| `cancel(key)` | Takes a key's entry out and returns it, or returns none if it isn't there. Adding it again is a new arrival. | Amortised logarithmic |
| `get(key)`, `has(key)` | Shows a key's entry, or says whether there is one. | A hash lookup |
| `size()`, `is_empty()` | Says how many entries there are, or whether there are none. | Constant |

An entry has a `key`, a `priority` and a `payload`. `peek` and `get` lend them, with no copy.

- **A key** is anything that can be the key of a Map, and **a payload** is any owned value.
- **A priority** is anything that has `<`: a number, a text, a time, a tuple, or a record that says
  `is Ordered`. For the highest number first, negate it. For a variant, pass `Int(case)`. A priority
  that is or contains NaN is refused with `:unordered_priority`.
- **A refused call changes nothing** in the queue. It drops the payload that it was given, so if
  yours can't be copied, ask `has` before you `add`.
- **An occasional call is slow.** The first `pop` after a million `add`s may visit every group.
- **Memory** is reused as entries leave, and is freed when the queue is dropped. Like a Map, a queue
  holds up to 2^32 - 1 entries.

## Speed

With a million random Int priorities, `add` took about 0.1 µs, `pop` 0.4 µs, and `reprioritise` or
`cancel` 0.2 to 0.3 µs. To measure your own machine:
`stet build bench/main.stet -o tmp/bench && tmp/bench 1000000`.

bench/loads.stet has three whole callers. These figures include the callers' own work and data, and
each range runs from a quiet machine to a busy one.

| Load | Time | Peak memory |
|-|-|-|
| `route`: three searches of a grid of four million junctions | 1.6 to 2.9 s | 32 MB |
| `scheduler`: a million jobs, through five million steps | 2.4 to 4.2 s | 69 MB |
| `triage`: 100,000 waiting, through four days of two million arrivals | 4.0 to 6.3 s | 21 MB |

**A number makes the fastest priority.** A `pop` compares all the priorities in one group, which for
Ints takes a few vector instructions. With a thousand entries, Text priorities took four or five
times as long as F64s (bench/unusual.stet).

## What's proved

These hold for every call that returns. They're proved for a queue of Ints, and for the calls that
the demo makes with Text keys and Int or F64 priorities.

- `add` is refused exactly when the key is there already or the priority is NaN. `reprioritise` is
  refused exactly when the key is missing or the priority is NaN, and `add_or_update` only for NaN.
  A refusal changes nothing.
- A new entry has the priority and payload that it was given, and a later arrival than every other
  entry, even if its key was in the queue before.
- `reprioritise` changes just the entry's priority, and `add_or_update` just its priority and payload.
- `get`, `has` and `cancel` find a key exactly when it's there.
- An entry that's returned was in the queue, with that priority and payload. After `pop` or `cancel`
  returns it, its key is gone.
- No call adds, removes or changes the entry of any other key.

## What's only tested

- **The order in which entries leave,** and that `peek` and `pop` find an entry whenever there is
  one. Generated runs of calls are compared with a plain sorted list (tests/model.tests), and so are
  a million entries (test/million.stet). After each step, pairing_heap.tests checks the whole tree,
  and ranking.tests checks where each entry is kept and which is first.
- **The times.** A test counts the nodes that long runs of the heap's calls visit, against a
  logarithmic limit. It leaves out the work within a group, which the group's size limits.
- **Which reason a refusal gives.**
- **That calls end, and don't panic.** Each link between nodes is checked to be in range at run time.
