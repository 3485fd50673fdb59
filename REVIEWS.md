# Reviews

## 2027-01-06, at 01ed1de

One bug, which stops some callers from releasing. I found no wrong answer, lost entry or panic.

### Bug: a program with list priorities and a claim of its own can't be released

**Input.** Run `stet new app tool empty`, add the package as README.md says, put this in
src/main.stet, and run `stet release`.

```stet
import my/keyedqueue { KeyedQueue }

fn larger(a: Int, b: Int) -> Int {
  claim result >= a

  max(a, b)
}

fn main() {
  var queue = KeyedQueue<Text, List<Int>, Text>.new()
  queue.add("Ada", [larger(1, 2)], "headache")
  Console.print("{queue.first_entries(1).size}")
}
```

**The right answer** is a release that prints 1. SPEC.md allows any priority with a consistent
ordering, and README.md allows "any owned value that has `<`", as a list does. The caller's claim is
true, and isn't about the queue.

**What happened.** No release is built, because of one of the package's own claims:

```
deps/my.keyedqueue/ranking.stet:193: not proved: no proof was found.
  This is for `Ranking.add_followers<List<Int>>`.
release: FAILED: the claim at deps/my.keyedqueue/ranking.stet:193 isn't proved.
```

Priorities of `List<Text>`, `[Int; 2]` and a record that holds a `List<Int>` fail in the same way. The
program above releases without its claim, with `by_arrival` in place of `first_entries`, or with Int
priorities. `stet build` works, and prints 1. Callers with a claim and every call of the queue did
release with numbers, Bools, Texts, `List<u8>`, times, and tuples and records that hold no list.

### Known gaps, for the owner to decide

- **One long key slows every `change_key`.** With 100,000 short keys waiting, changing them all took
  0.02 s. If one more entry was added last, it took 0.04 s when that key was 1 KB, 3.4 s at 100 KB and
  44 s at 1 MB. README.md warns of it. It matters if strangers can choose keys of any length.
- **A function that counts can cancel someone else after a restart.** Add Ada, Ben and Cho at 1, take
  Ada, and restore a second queue from `by_arrival`. A `cancel_where` that says yes just once, as in
  "send one patient next door", takes Cho from the original and Ben from the restored queue. README.md
  and NOTES.md both warn of it.

### What I tried

All of it was from separate projects that added the package.
- Every call that changes or lists the queue, against a new list model, in the built code: 240,000
  steps for each of 23 pairs of key and priority types, growing to as many as 1,100 entries and
  shrinking again. That had many ties, each integer type's extremes, infinities, NaN inside lists,
  boxes and records, empty and NUL text, copies and restores.
- Twenty million entries with a known order, with half of their keys changed, and then restored.
- Times at 20,000 and two million entries, for patterned keys, constant regrouping, one entry moved
  from end to end, a lent key passed back in, and a queue that had shrunk. None grew out of line.
- Borrowed keys with payloads that have a cleanup. Each cleanup ran exactly once. That includes the
  payload of a refused `add`, which is dropped, as the owner has settled.
- The demo, and callers that say `must only panic explicitly` or `must not panic`.

I didn't try a full queue of 2^32 - 1 entries, which needs more memory than I had.

## 2027-01-06, at 09c1541

A second review, of what the first didn't try. I found no new bug. The one above is still there.

### Gaps, for the owner to decide

README.md doesn't warn of these. None gives a wrong answer, and I don't count them as bugs, since they
follow from what a Map or a comparison costs.

- **A copy costs as much as the queue's busiest moment.** Add a million Int entries, take all but ten,
  and keep 100 copies, as for undo. That took 0.44 s and 1.7 GB, against 0.1 ms and 13 MB if the queue
  only ever had ten. After 100,000 entries it took 210 MB. A plain Map does the same at half the cost.
  Copies of a queue that's restored from `by_arrival` are cheap again.
- **One long priority slows calls on other entries.** Add an entry whose priority is a long run of "m",
  and then the keys 0 to 99 at "z". Reprioritise key 3 to "a" and "b" in turn, 100,000 times. That took
  0.04 s when the long priority was 1 KB, 0.85 s at 100 KB and 8.6 s at 1 MB, though its first letter
  tells it from every other. It matters if strangers can choose Text priorities of any length.
- **Built as JavaScript, a queue holds 2^24 entries,** and not the 2^32 - 1 in README.md. On node,
  adding entry 16,777,217 stopped the program with "ran out of memory". That's node's limit for a Map.

### What I tried

All of it was from separate projects that added the package.
- Other builds. A new list model ran 48,000 steps for each of 12 sets of types, with up to 340 entries,
  in a plain build, a release, `--dev`, `--min`, `--no-avx512` and JavaScript. All agreed with it.
- Other types, in that model: `()`, optionals, recursive variants, Decimals, refined and distinct types,
  Frozen values, i128, Ints around 2^53, and text that sorts differently in UTF-16.
- A triage desk built as a Wasm and as a JavaScript library, against a model written in JavaScript that
  also checked each refusal's reason. Reusing a few keys took about as long with 300,000 waiting as
  with 1,000.
- 500 random patterns of repeated calls, aimed at the groups and their leaders, starting from 5,000 and
  from 500,000 entries. The worst averaged 0.11 and 0.27 µs a step.
- Fifty tasks sharing a queue, a queue that's a constant, functions as payloads, and queues inside
  queues, to a depth of 200,000.
- Misuse: reading a lent entry after a change, using the queue inside its own `reprioritise_all`, and
  changing to a borrowed key that doesn't live long enough. None of those compiles.
- Releases of 21 callers that have claims, which all passed. Some pass functions that count, loop, may
  panic, or use the clock or random numbers. Others have payloads with Maps, claims or cleanups. One
  proves rules of its own from the queue's claims.

I didn't try other processors, a host other than node, or a full queue of 2^32 - 1 entries.
