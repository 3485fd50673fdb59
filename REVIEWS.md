# Reviews

## 2027-01-06, at 01ed1de

One bug, which stops some callers from releasing. I found no wrong answer, lost entry or panic.

### Bug: a program with list priorities and a claim of its own can't be released

**Input.** Run `stet new app tool empty`, add the package as README.md says, put this in
src/main.stet, and run `stet release`.

```stet
import my/keyedqueue { KeyedQueue }

fn larger(a: Int, b: Int) -> Int {
  claim result >= a

  max(a, b)
}

fn main() {
  var queue = KeyedQueue<Text, List<Int>, Text>.new()
  queue.add("Ada", [larger(1, 2)], "headache")
  Console.print("{queue.first_entries(1).size}")
}
```

**The right answer** is a release that prints 1. SPEC.md allows any priority with a consistent
ordering, and README.md allows "any owned value that has `<`", as a list does. The caller's claim is
true, and isn't about the queue.

**What happened.** No release is built, because of one of the package's own claims:

```
deps/my.keyedqueue/ranking.stet:193: not proved: no proof was found.
  This is for `Ranking.add_followers<List<Int>>`.
release: FAILED: the claim at deps/my.keyedqueue/ranking.stet:193 isn't proved.
```

Priorities of `List<Text>`, `[Int; 2]` and a record that holds a `List<Int>` fail in the same way. The
program above releases without its claim, with `by_arrival` in place of `first_entries`, or with Int
priorities. `stet build` works, and prints 1. Callers with a claim and every call of the queue did
release with numbers, Bools, Texts, `List<u8>`, times, and tuples and records that hold no list.

### Known gaps, for the owner to decide

- **One long key slows every `change_key`.** With 100,000 short keys waiting, changing them all took
  0.02 s. If one more entry was added last, it took 0.04 s when that key was 1 KB, 3.4 s at 100 KB and
  44 s at 1 MB. README.md warns of it. It matters if strangers can choose keys of any length.
- **A function that counts can cancel someone else after a restart.** Add Ada, Ben and Cho at 1, take
  Ada, and restore a second queue from `by_arrival`. A `cancel_where` that says yes just once, as in
  "send one patient next door", takes Cho from the original and Ben from the restored queue. README.md
  and NOTES.md both warn of it.

### What I tried

All of it was from separate projects that added the package.
- Every call that changes or lists the queue, against a new list model, in the built code: 240,000
  steps for each of 23 pairs of key and priority types, growing to as many as 1,100 entries and
  shrinking again. That had many ties, each integer type's extremes, infinities, NaN inside lists,
  boxes and records, empty and NUL text, copies and restores.
- Twenty million entries with a known order, with half of their keys changed, and then restored.
- Times at 20,000 and two million entries, for patterned keys, constant regrouping, one entry moved
  from end to end, a lent key passed back in, and a queue that had shrunk. None grew out of line.
- Borrowed keys with payloads that have a cleanup. Each cleanup ran exactly once. That includes the
  payload of a refused `add`, which is dropped, as the owner has settled.
- The demo, and callers that say `must only panic explicitly` or `must not panic`.

I didn't try a full queue of 2^32 - 1 entries, which needs more memory than I had.
