# Notes

## Open questions
- Rule 13 isn't met for some arrays of arrays of floats, such as `[[F64; 3]; 3]`, since a release can't
  prove that their `<` is an order. Should the queue assume that of every type? Less would be proved, so
  it doesn't, and a program with those priorities and a claim can't be released.

## Rules that must always hold
1. Entries leave exactly as they would from a list sorted by priority and then by arrival.
2. No entry is lost. It stays, with its own priority and payload, until it's taken or cancelled, and
   then it never comes back.
3. A key is in the queue at most once. Adding it again is refused, and so is giving it to another
   entry. A refusal changes nothing.
4. Reprioritising keeps an entry's arrival. Cancelling it and adding it again is a new arrival.
5. Peeking takes constant time and adding is cheap. Taking, cancelling and reprioritising take
   amortised logarithmic time, whatever the order of the calls, including those on the whole line.
6. The listed line, and each place in it, are exactly what taking entries one by one would give.
7. A queue that's restored from its list by arrival answers every later call as the original would,
   even with a function that counts.
8. Changing many entries leaves the queue as the same changes made one at a time would, or is refused
   and changes nothing. The user's function is asked exactly once about each entry, by arrival,
   earliest first, and before anything changes.
9. Listing entries or finding a place changes nothing, copies no payload and uses up no arrival.
10. A place in line costs at most one pass, and the first n one pass plus logarithmic work for each
    entry listed. Listing by arrival and changing many entries cost no more than a sort, which
    means n log n and not a time on the clock.
11. An entry whose key is changed keeps its turn, also in later ties and in a queue that's saved and
    restored. It keeps its priority, payload and arrival, and its old key is free for a new arrival.
12. Changing a key takes amortised logarithmic time or better, copies no payload and runs no payload's
    cleanup. What it costs doesn't depend on how long the other entries' keys are.
13. A claim of the user's own doesn't stop their release when their priorities are, or hold, lists or
    arrays.

## Other rules
- If a call has both a NaN priority and a duplicate or unknown key, it's refused for the priority.
- Changing a key that isn't there is refused for an unknown key, even if the new key is taken.
- The priorities 0.0 and -0.0 tie, and infinities are allowed.
- Reprioritising all asks about every entry even if an earlier answer was NaN.
