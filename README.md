# keyedqueue

A priority queue whose entries can be reprioritised or cancelled by key. The lowest priority leaves
first, and ties leave in the order that they arrived. It's built on a pairing heap, in which each node
stands for a group of 33 entries (ranking.stet).

Add it to your project with `stet add DIR my/keyedqueue`, where DIR is this folder.

```stet
import my/keyedqueue { KeyedQueue }

fn main() {
  // The types are those of the key, the priority and the payload.
  var waiting = KeyedQueue<Text, Int, Text>.new()
  waiting.add("Unknown 1", 3, "headache")
  waiting.add("Ben", 2, "broken wrist")
  waiting.add("Cho", 3, "rash")

  waiting.change_key("Unknown 1", "Ada")  // She's identified, and keeps her turn.
  waiting.reprioritise("Ada", 2)  // She ties with Ben, and she arrived first.

  // Prints "Next: Ada", "Next: Ben", and then "Cho has 2 ahead".
  for entry in waiting.first_entries(2) { Console.print("Next: {entry.key}") }
  if waiting.place_in_line("Cho") is some(ahead) { Console.print("Cho has {ahead} ahead") }

  _ = waiting.cancel_where(entry => entry.payload == "rash")
  waiting.reprioritise_all(entry => max(entry.priority - 1, 1))

  // Prints "Ada: headache", and then "Ben: broken wrist".
  while waiting.pop() is some(entry) { Console.print("{entry.key}: {entry.payload}") }
}
```

demo/main.stet has a fuller triage desk, which is saved and restored, and a route planner. To build
and run it: `stet build demo/main.stet -o tmp/demo && tmp/demo`.

## Calls

| Call | What it does | Time |
|-|-|-|
| `add(key, priority, payload)` | Adds an entry. Fails with `:duplicate_key` if the key is there already. | Amortised constant |
| `peek()` | Shows the first entry, or returns none if the queue is empty. | Constant |
| `pop()` | Takes the first entry out and returns it, or returns none if the queue is empty. | Amortised logarithmic |
| `reprioritise(key, priority)` | Raises or lowers a priority. The entry keeps its arrival. Fails with `:unknown_key` if the key isn't there. | Amortised logarithmic |
| `add_or_update(key, priority, payload)` | Adds an entry, or replaces the priority and payload of one that's there, which keeps its arrival. | Amortised logarithmic |
| `change_key(key, new_key)` | Gives an entry a new key, and frees the old one. The entry keeps its priority, payload and arrival. Fails with `:unknown_key` if `key` isn't there, or else with `:duplicate_key` if another entry has `new_key`. Giving an entry its own key changes nothing. | Amortised logarithmic |
| `cancel(key)` | Takes a key's entry out and returns it, or returns none if it isn't there. Adding it again is a new arrival. | Amortised logarithmic |
| `get(key)`, `has(key)` | Shows a key's entry, or says whether there is one. | A hash lookup |
| `size()`, `is_empty()` | Says how many entries there are, or whether there are none. | Constant |
| `first_entries(count)` | Lists the first `count` entries in the order that they would leave, or all of them if there are fewer. Zero or less lists none. | At most one pass, and logarithmic for each entry listed |
| `place_in_line(key)` | Says how many entries would leave before a key's, so the first has 0. Returns none if the key isn't there. | One pass |
| `by_arrival()` | Lists every entry, earliest arrival first, with its present priority and payload. | n log n, as a sort |
| `cancel_where(matches)` | Takes out every entry that `matches`, and returns them in the order that they would have left. Adding one again is a new arrival. | n log n, as a sort |
| `reprioritise_all(new_priority)` | Gives each entry the priority that the function returns for it. Entries keep their arrivals, so new ties go by arrival. If any is NaN, it fails with `:unordered_priority` and no entry changes. | n log n, as a sort |

An entry has a `key`, a `priority` and a `payload`. `peek`, `get`, `first_entries` and `by_arrival`
lend them, with no copy, and so do the two calls that show entries to a function of yours.

- **A key** is anything that can be the key of a Map, and **a payload** is any value that doesn't say
  `must finish`. Either can be a borrow, such as a Str. To use a Str from an entry that's lent while
  you change the queue, first copy it to a Text.
- **A priority** is any owned value that has `<`: a number, a Text, a time, a tuple, or a record that
  says `is Ordered`. For the highest number first, negate it. For a variant, pass `Int(case)`. A
  priority that is or contains NaN is refused with `:unordered_priority`.
- **A refused call changes nothing** in the queue. It drops the payload that it was given, which runs
  its cleanup if it has one, as a file does. So if yours can't be copied, check for the key and for NaN
  before you `add`. `add_or_update` also drops the payload that it replaces.
- **To save a queue,** write out `by_arrival()`. Adding those entries to an empty queue, in that order,
  restores it. Don't save it in the order of leaving, which loses the arrivals.
- **Your function** is asked exactly once about each entry, earliest arrival first, before anything
  changes. So it can count, and still gives a restored queue the same answers. It can't fail.
- **An occasional call is slow.** The first `pop` after a million `add`s may visit every group.
- **A queue holds up to 2^32 - 1 entries,** like a Map. Built as a script (`--js`) and run on node, it
  holds up to 2^24, which is 16,777,216, and adding one more stops the program with "ran out of memory".
  There, if entries keep leaving and arriving, that can happen with just over eight million waiting.
- **Memory** is reused as entries leave, and is freed when the queue is dropped.
- **A copy costs as much as the queue at its fullest,** however few entries are left. Restoring from
  `by_arrival()` gives a small one, so do that before you keep many copies, as for undo.

## Speed

With a million random Int priorities, `add` took about 0.1 µs, `pop` 0.4 µs, and `reprioritise` or
`cancel` 0.2 to 0.3 µs. To measure your own machine:
`stet build bench/main.stet -o tmp/bench && tmp/bench 1000000`.

bench/loads.stet has three whole callers. These figures include the callers' own work and data, and
each range runs from a quiet machine to a busy one.

| Load | Time | Peak memory |
|-|-|-|
| `route`: three searches of a grid of four million junctions | 1.6 to 2.9 s | 32 MB |
| `scheduler`: a million jobs, through five million steps | 2.4 to 4.2 s | 69 MB |
| `triage`: 100,000 waiting, through four days of two million arrivals | 4.0 to 6.3 s | 21 MB |

With 100,000 waiting, and text keys and payloads, bench/line.stet measured these on a busy machine:

| Call | Time |
|-|-|
| For comparison, copying the queue | 4 to 8 ms |
| For comparison, listing it and sorting the list | 5 to 17 ms |
| `first_entries(10)` | 0.02 to 0.04 ms |
| `first_entries(100_000)` | 11 to 32 ms |
| `place_in_line` | 0.5 ms |
| `by_arrival` | 2 to 4 ms |
| `reprioritise_all` | 3 to 6 ms |
| `cancel_where` | 2 to 4 ms, and 0.3 to 0.5 µs for each entry that it takes out |

`change_key` took about 0.4 µs with 100,000 short text keys, and 0.6 µs with a million. The lengths of
the other entries' keys make no difference.

**A number makes the fastest priority.** A `pop` compares all the priorities in one group, which for
Ints takes a few vector instructions. With a thousand entries, Text priorities took four or five
times as long as F64s (bench/unusual.stet).

## What's proved

**The order.**
- `peek` and `pop` give the entry with the lowest priority, and of those the one that arrived first.
  They return none exactly when the queue is empty, and `pop` takes the entry that `peek` showed.
- Nobody jumps the queue. Whatever calls are made, an entry is never taken ahead of one that was
  waiting when it was added, unless its priority is then lower. That holds if their keys change, too.
- A change of key costs nobody their place. Everyone is still waiting, to leave in the same order.
- Nobody is forgotten. Taking entries until there are none gives each key once, with its own priority
  and payload, and never a lower priority after a higher one.

**The whole line.**
- `first_entries` lists the entries that `pop` would take next, in that order, with their priorities
  and payloads. It lists as many as were asked for, or all that there are.
- `place_in_line` is the number of `pop`s that come before a key's, and is none exactly when the key
  isn't there.
- `by_arrival` lists every entry once, earliest first. Adding them to an empty queue is never refused,
  and gives it the same entries in the same order of arrival.
- A restored queue stays like the original when the same calls are made on both. Each `pop` or
  `cancel` takes the same key from both.
- `cancel_where` takes out exactly the entries that match, and leaves the others as they were. It
  returns each one once, with its priority and payload, in the order that they would have left.
- `reprioritise_all` is refused exactly when a new priority is NaN, and then changes nothing.
  Otherwise each entry gets its new priority, and keeps its payload and arrival.
- Both of those ask about each entry exactly once, earliest arrival first.

**What each call on one entry changes.**
- `add` is refused exactly when the key is there already or the priority is NaN. `reprioritise` is
  refused exactly when the key is missing or the priority is NaN, and `add_or_update` only for NaN.
  A refusal gives the right reason, which is NaN if both apply, and changes nothing.
- A new entry has the priority and payload that it was given, and a later arrival than every other
  entry, even if its key was in the queue before.
- `reprioritise` changes just the entry's priority, and `add_or_update` just its priority and payload.
- `change_key` is refused exactly when the key is missing or another entry has the new one. It gives the
  right reason, which is the missing key if both apply, and changes nothing. Otherwise the new key has
  the entry's priority, payload and arrival, and the old key is gone. If they're the same key, nothing
  changes.
- `get`, `has` and `cancel` find a key exactly when it's there.
- An entry that's returned was in the queue, with that priority and payload. After `pop` or `cancel`
  returns it, its key is gone.
- None of these calls adds, removes or changes the entry of any other key.

**Every call ends, and none panics,** except that adding an entry panics once a queue has counted
2^63 - 1 arrivals, and that a function which you pass in may panic or not end. `stet add` still tells
you of panics, guards and loops in the package, since it counts them without reading the claims. Those
guards are still checked at run time. A program that says `must not panic` can't use the queue, but
one that says `must only panic explicitly` can.

The claims are in keyedqueue.stet, and those about several calls are in proved.stet.

### Where the proofs stop

- **They're for particular types.** Every call is proved with each of these kinds of priority: Int,
  F64, Text, a pair of Ints, a list of Ints, an array of two F64s, a record of a Text and an F64, and a
  record that holds a list of Texts. The keys are Ints or Texts, and the payloads Ints or lists of
  Texts. Other types run the same code.
- **Your release may prove them again.** If your program has a claim, even one that isn't about the
  queue, Stet proves some of the queue's claims for your types. That works for priorities that are or
  hold lists or arrays, and test/list_priorities.sh and slow/list_priorities.sh release such programs.
  It does need Stet to prove that your type's `<` is an order, and that's known to fail for some arrays
  of arrays of floats: `[[F64; 3]; 3]` and `[[[F64; 2]; 2]; 2]`. A flat array of the same numbers sorts
  the same way, and the flat arrays that were tried all release.
- **They're for particular functions.** `cancel_where` is proved with a function that looks the key up
  in any Set, and `reprioritise_all` with one that looks it up in any Map. Those stand for any
  function that goes only by the entry that it's shown. The order of asking is proved with functions
  that count. That each answer of such a function goes to the right entry is only tested.
- They take std's claims about Map, List, Heap and sorting as given.
- They say nothing about time, memory or a payload's cleanup. Running out of memory stops the program,
  and so does adding to a queue that's full.

## What's only tested

- **The times.** test/costs.tests counts all the work in long runs of the queue's calls, with up to
  16,384 Int entries and five patterns of priorities. `peek`, `add`, the lookups and `size` have a
  constant limit. The calls that take, cancel, reprioritise or change a key have a logarithmic limit. A
  queue that goes up and down by four entries or fewer doesn't keep regrouping, and one that does keep
  regrouping has a logarithmic limit too. The calls on the whole line have the limits in the table, and
  `peek`, `add` and `pop` are counted after them too. pairing_heap.tests limits the nodes that the heap
  visits. The three test/million_*.stet scripts run a million entries through the built code, and
  test/first_entries_speed.stet checks that a board of ten is at least ten times quicker than a copy.
- **That other entries' long keys cost `change_key` nothing.** test/change_key_speed.stet times it, and
  test/change_key.tests compares what it allocates.
- **Memory.** test/memory.tests checks that a queue which is filled again allocates nothing more, that
  the calls which lend entries copy nothing, that `change_key` copies no priority or payload, and that
  a copy of a restored queue is small. test/whole_line.tests and test/change_key.tests check that `cancel_where` and `change_key` run
  no payload's cleanup.
- **What a function that counts does to a queue,** whether it's restored or not, in test/asking.tests.
- **Other types.** test/model.tests compares runs of calls with a plain sorted list, on queues that
  are large enough to use the heap. It adds tuple and record keys, tuples that hold floats, borrowed
  keys and payloads, and payloads that can't be copied.
- **The words of a refusal's message.**
- **The example above.** test/readme.sh releases it in a new project, and checks that doing so needs
  none of the proofs.
