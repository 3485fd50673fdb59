# keyedqueue

This Stet package is a priority queue for waiting work that can change in urgency or be called off,
such as the patients at a clinic's triage desk or the towns in a route planner. Each entry has a key,
a priority and a payload. The lowest priority leaves first, and ties leave in the order that they
arrived. You can find any entry by its key, to give it a new priority or to cancel it.

## Getting started

These commands make a new program and add the package to it. DIR is the path of this folder.

```sh
stet new app tool empty
cd app
stet add DIR my/keyedqueue
```

Put this in src/main.stet:

```stet
import my/keyedqueue { KeyedQueue }

fn main() {
  // The types are those of the key, the priority and the payload.
  var waiting = KeyedQueue<Text, Int, Text>.new()
  waiting.add("Unknown 1", 3, "headache")
  waiting.add("Ben", 2, "broken wrist")
  waiting.add("Cho", 3, "rash")

  waiting.change_key("Unknown 1", "Ada")  // She's identified, and keeps her turn.
  waiting.reprioritise("Ada", 2)  // She ties with Ben, and she arrived first.

  for entry in waiting.first_entries(2) { Console.print("Next: {entry.key}") }
  if waiting.place_in_line("Cho") is some(ahead) { Console.print("Cho has {ahead} ahead") }

  _ = waiting.cancel_where(entry => entry.payload == "rash")
  waiting.reprioritise_all(entry => max(entry.priority - 1, 1))

  while waiting.pop() is some(entry) { Console.print("{entry.key}: {entry.payload}") }
}
```

Build it with `stet release`, and run `out/main`. It prints:

```text
Next: Ada
Next: Ben
Cho has 2 ahead
Ada: headache
Ben: broken wrist
```

demo/main.stet has a fuller triage desk, which is saved and restored, and a route planner. To try it,
run `stet build demo/main.stet -o tmp/demo && tmp/demo` in this folder.

## Calls

`KeyedQueue<K, P, V>.new()` makes an empty queue, with keys of type K, priorities of type P and payloads
of type V.

- **A key** is anything that can be the key of a Map, and **a payload** is any value that doesn't say
  `must finish`. Either can be a borrow, such as a Str.
- **A priority** is any owned value that has `<`: a number, a Text, a time, a tuple, or a record that
  says `is Ordered`. For the highest number first, negate it. For a variant, pass `Int(case)`. A
  priority that is or contains NaN is refused with `:unordered_priority`.

| Call | What it does | Time |
|-|-|-|
| `add(key, priority, payload)` | Adds an entry. Fails with `:duplicate_key` if the key is there already. | Amortised constant |
| `peek()` | Shows the first entry, or returns none if the queue is empty. | Constant |
| `pop()` | Takes the first entry out and returns it, or returns none if the queue is empty. | Amortised logarithmic |
| `reprioritise(key, priority)` | Raises or lowers a priority. The entry keeps its arrival. Fails with `:unknown_key` if the key isn't there. | Amortised logarithmic |
| `add_or_update(key, priority, payload)` | Adds an entry, or replaces the priority and payload of one that's there, which keeps its arrival. | Amortised logarithmic |
| `change_key(key, new_key)` | Gives an entry a new key, and frees the old one. The entry keeps its priority, payload and arrival. Fails with `:unknown_key` if `key` isn't there, or else with `:duplicate_key` if another entry has `new_key`. Giving an entry its own key changes nothing. | Amortised logarithmic |
| `cancel(key)` | Takes a key's entry out and returns it, or returns none if it isn't there. Adding it again is a new arrival. | Amortised logarithmic |
| `get(key)`, `has(key)` | Shows a key's entry, or says whether there is one. | A hash lookup |
| `size()`, `is_empty()` | Says how many entries there are, or whether there are none. | Constant |
| `first_entries(count)` | Lists the first `count` entries in the order that they would leave, or all of them if there are fewer. Zero or less lists none. | At most one pass, and logarithmic for each entry listed |
| `place_in_line(key)` | Says how many entries would leave before a key's, so the first has 0. Returns none if the key isn't there. | One pass |
| `by_arrival()` | Lists every entry, earliest arrival first, with its present priority and payload. | n log n, as a sort |
| `cancel_where(matches)` | Takes out every entry that `matches`, and returns them in the order that they would have left. Adding one again is a new arrival. | n log n, as a sort |
| `reprioritise_all(new_priority)` | Gives each entry the priority that the function returns for it. Entries keep their arrivals, so new ties go by arrival. If any is NaN, it fails with `:unordered_priority` and no entry changes. | n log n, as a sort |

- **An entry** has a `key`, a `priority` and a `payload`. `peek`, `get`, `first_entries` and
  `by_arrival` lend them, with no copy, and so do the two calls that show entries to a function of yours.
- **A refused call changes nothing** in the queue.
- **Your function** is asked exactly once about each entry, earliest arrival first, before anything
  changes. So it can count, and still gives a restored queue the same answers. It can't fail.
- **To save a queue,** write out `by_arrival()`. Adding those entries to an empty queue, in that order,
  restores it.

## Limits and warnings

### Using it
- **Don't save a queue in the order of leaving,** since that loses the arrivals. Use `by_arrival()`.
- **A refused call drops the payload that it was given,** which runs its cleanup if it has one, as a file
  does. So if yours can't be copied, check for the key and for NaN before you `add`. `add_or_update` also
  drops the payload that it replaces.
- **You can't use a lent entry while you change the queue.** To keep a Str from one, first copy it to a
  Text.

### Time
- **An occasional call is slow.** The first `pop` after a million `add`s may have to visit the whole
  heap.
- **A very long Text priority can slow calls on other entries.** Beside one priority of a million bytes,
  100,000 reprioritisings took 11 s, and beside one of a thousand bytes they took under 0.1 s. If
  strangers can choose your priorities, limit their length.

### Size and memory
- **A queue holds up to 2^32 - 1 entries,** like a Map. Adding to a queue that's full stops the program,
  and so does running out of memory.
- **On node it holds fewer.** Built as a script (`--js`), it holds up to 2^24, which is 16,777,216, and
  adding one more stops the program with "ran out of memory". There, if entries keep leaving and arriving,
  that can happen with just over eight million waiting.
- **A queue never shrinks.** Its memory is reused as entries leave, and is freed when it's dropped.
- **A copy costs as much as the queue at its fullest,** however few entries are left. Restoring from
  `by_arrival()` gives a small one, so do that before you keep many copies, as for undo.
- **A queue counts up to 2^63 - 1 arrivals** in its life, and adding an entry after that panics.

### Releasing your program
- **Your release may prove the queue again.** If your program has a claim, even one that isn't about the
  queue, Stet proves some of the queue's claims for your types. That works for priorities that are or
  hold lists or arrays, so long as Stet can prove that your type's `<` is an order. The queue doesn't
  assume that it is.
- **Some arrays of arrays of floats can't be the priorities of a program that has a claim,** since Stet
  can't prove that of them, and the release fails. It's known to fail for `[[F64; 3]; 3]` and
  `[[[F64; 2]; 2]; 2]`. Use a flat array of the same numbers, such as `[F64; 9]`, which sorts the same
  way. The flat arrays that were tried all release.
- **A program that says `must not panic` can't use the queue,** but one that says
  `must only panic explicitly` can.
- **`stet add` tells you of panics, guards and loops in the package,** since it counts them without
  reading the claims. Those guards are still checked at run time.

## Speed

With a million random Int priorities, `add` took about 0.1 µs, `pop` 0.4 µs, and `reprioritise` or
`cancel` 0.2 to 0.3 µs. To measure your own machine, run
`stet build bench/main.stet -o tmp/bench && tmp/bench 1000000` in this folder.

bench/loads.stet has three whole callers. These figures include the callers' own work and data, and
each range runs from a quiet machine to a busy one.

| Load | Time | Peak memory |
|-|-|-|
| `route`: three searches of a grid of four million junctions | 1.6 to 2.9 s | 32 MB |
| `scheduler`: a million jobs, through five million steps | 2.4 to 4.2 s | 69 MB |
| `triage`: 100,000 waiting, through four days of two million arrivals | 4.0 to 6.3 s | 21 MB |

With 100,000 waiting, and text keys and payloads, bench/line.stet measured these on a busy machine:

| Call | Time |
|-|-|
| For comparison, copying the queue | 4 to 8 ms |
| For comparison, listing it and sorting the list | 5 to 17 ms |
| `first_entries(10)` | 0.02 to 0.04 ms |
| `first_entries(100_000)` | 11 to 32 ms |
| `place_in_line` | 0.5 ms |
| `by_arrival` | 2 to 4 ms |
| `reprioritise_all` | 3 to 6 ms |
| `cancel_where` | 2 to 4 ms, and 0.3 to 0.5 µs for each entry that it takes out |

`change_key` took about 0.4 µs with 100,000 short text keys, and 0.6 µs with a million. The lengths of
the other entries' keys make no difference.

**A number makes the fastest priority.** A `pop` compares all the priorities in a group of 33
entries, which for Ints takes a few vector instructions. With a thousand entries, Text priorities took
four or five times as long as F64s (bench/unusual.stet).

## What's proved

A rule about one call is a claim on that call, in keyedqueue.stet. A rule about several calls is a
function in rules/, which is named below in brackets.

**The order** (rules/order.stet).
- `peek` and `pop` give the entry with the lowest priority, and of those the one that arrived first.
  They return none exactly when the queue is empty, and `pop` takes the entry that `peek` showed
  (`peek_shows_what_pop_takes`).
- Nobody jumps the queue. Whatever calls are made, an entry is never taken ahead of one that was
  waiting when it was added, unless its priority is then lower. That holds if their keys change, too
  (`newcomer_waits_its_turn`).
- A change of key costs nobody their place. Everyone is still waiting, to leave in the same order
  (`change_of_key_moves_nobody`).
- Nobody is forgotten. Taking entries until there are none gives each key once, with its own priority
  and payload, and never a lower priority after a higher one (`take_all`).

**Seeing the line** (rules/line.stet).
- `first_entries` lists the entries that `pop` would take next, in that order, with their priorities
  and payloads. It lists as many as were asked for, or all that there are (`board_shows_what_pops_take`).
- `place_in_line` is the number of `pop`s that come before a key's, and is none exactly when the key
  isn't there (`place_counts_the_pops_before`).

**Saving and restoring** (rules/restart.stet).
- `by_arrival` lists every entry once, earliest first. Adding them to an empty queue is never refused,
  and gives it the same entries in the same order of arrival (`restore`).
- A restored queue stays like the original when the same calls are made on both. Each `pop` or
  `cancel` takes the same key from both (`restart_changes_no_turn`).

**Changing many entries** (rules/asking.stet).
- `cancel_where` takes out exactly the entries that match, and leaves the others as they were. It
  returns each one once, with its priority and payload, in the order that they would have left.
- `reprioritise_all` is refused exactly when a new priority is NaN, and then changes nothing.
  Otherwise each entry gets its new priority, and keeps its payload and arrival.
- Both of those ask about each entry exactly once, earliest arrival first (`cancel_first_asked` and
  `reprioritise_first_asked`).

**What each call on one entry changes.**
- `add` is refused exactly when the key is there already or the priority is NaN. `reprioritise` is
  refused exactly when the key is missing or the priority is NaN, and `add_or_update` only for NaN.
  A refusal gives the right reason, which is NaN if both apply, and changes nothing.
- A new entry has the priority and payload that it was given, and a later arrival than every other
  entry, even if its key was in the queue before.
- `reprioritise` changes just the entry's priority, and `add_or_update` just its priority and payload.
- `change_key` is refused exactly when the key is missing or another entry has the new one. It gives the
  right reason, which is the missing key if both apply, and changes nothing. Otherwise the new key has
  the entry's priority, payload and arrival, and the old key is gone. If they're the same key, nothing
  changes.
- `get`, `has` and `cancel` find a key exactly when it's there.
- An entry that's returned was in the queue, with that priority and payload. After `pop` or `cancel`
  returns it, its key is gone.
- None of these calls adds, removes or changes the entry of any other key.

**Every call ends, and none panics,** except that adding an entry panics once a queue has counted
2^63 - 1 arrivals, and that a function which you pass in may panic or not end. For the two calls that
take a function, those claims are in rules/calls.stet (`cancel_keys` and `give_priorities`).

### Where the proofs stop

- **They're for particular types,** which proved.stet lists. Every call is proved with each of these kinds
  of priority: Int, F64, Text, a pair of Ints, a list of Ints, an array of two F64s, a record of a Text and
  an F64, and a record that holds a list of Texts. The keys are Ints or Texts, and the payloads Ints or
  lists of Texts. Other types run the same code.
- **They're for particular functions.** `cancel_where` is proved with a function that looks the key up
  in any Set, and `reprioritise_all` with one that looks it up in any Map. Those stand for any
  function that goes only by the entry that it's shown. The order of asking is proved with functions
  that count. That each answer of such a function goes to the right entry is only tested.
- They take std's claims about Map, List, Heap and sorting as given.
- They say nothing about time, memory or a payload's cleanup.

## What's only tested

- **The times are counted** in test/costs.tests, which adds up all the work in long runs of the queue's
  calls, with up to 16,384 Int entries and five patterns of priorities. `peek`, `add`, the lookups and
  `size` have a constant limit. The calls that take, cancel, reprioritise or change a key have a
  logarithmic limit. A queue that goes up and down by four entries or fewer doesn't keep regrouping its
  entries, and one that does keep regrouping has a logarithmic limit too. The calls on the whole line
  have the limits in the table, and `peek`, `add` and `pop` are counted after them too.
  pairing_heap.tests limits the nodes that the heap visits.
- **A million entries** go through the built code in the three test/million_*.stet scripts.
  test/first_entries_speed.stet checks that listing ten of 100,000 is at least ten times quicker than a
  copy.
- **Other entries' long keys cost `change_key` nothing.** test/change_key_speed.stet times it, and
  test/change_key.tests compares what it allocates.
- **Memory is reused.** test/memory.tests checks that a queue which is filled again allocates nothing
  more, that the calls which lend entries copy nothing, that `change_key` copies no priority or payload,
  and that a copy of a restored queue is small.
- **A payload's cleanup runs once,** when it's refused, replaced or dropped with the queue
  (test/one_entry.tests). `cancel_where` and `change_key` run none (test/whole_line.tests and
  test/change_key.tests).
- **A function that counts changes the same entries** whether or not the queue is restored
  (test/asking.tests).
- **Other types behave the same.** test/model.tests compares runs of calls with a plain sorted list, on
  queues that are large enough to use the heap. It adds tuple and record keys, tuples that hold floats,
  borrowed keys and payloads, and payloads that can't be copied.
- **A program with a claim can be released** when its priorities are or hold lists or arrays.
  test/list_priorities.sh, test/flat_array_priorities.sh and slow/list_priorities.sh release such programs.
- **Each refusal's message says what was wrong** (test/one_entry.tests).
- **The example above runs as shown.** test/readme.sh releases it in a new project, and checks that doing
  so needs none of the proofs.

## Working on the package

The queue is a Map beside a pairing heap, in which each node stands for a group of 33 entries.

| Where | What's there |
|-|-|
| keyedqueue.stet | The public calls and their claims. The two keyedqueue_*.stet files have their machinery. |
| rank.stet | The order that entries leave in. |
| ranking.stet | The groups, which it keeps in pairing_heap.stet, rank_rows.stet and rank_stack.stet. ranking_listing.stet lists their entries. |
| rules/ | The proved rules about several calls. |
| proved.stet | The types that everything is proved for. |
| proofs/ | The lemmas, and the proofs that Stet has saved. |
| test/, slow/ | The tests and scripts. A private module's tests are beside it. |

A change has to pass `stet prove --thorough` and `stet test --thorough --scripts`. After you change a claim
or a proof, also run slow/list_priorities.sh, which takes about ten minutes.
