# Notes

## Rules that must always hold
1. Entries leave exactly as they would from a list sorted by priority and then by arrival.
2. No entry is lost. It stays, with its own priority and payload, until it's taken or cancelled, and
   then it never comes back.
3. A key is in the queue at most once. Adding it again is refused, and so is giving it to another
   entry. A refusal changes nothing.
4. An entry keeps its arrival when it's reprioritised or its key is changed, and so keeps its turn in
   later ties and in a queue that's saved and restored. A change of key also keeps its priority and
   payload, and frees the old key. Adding a key that was cancelled or freed is a new arrival.
5. Each call keeps to its time, whatever the order of the calls, including those on the whole line.
   - Peeking takes constant time and adding is cheap.
   - Taking, cancelling, reprioritising and changing a key take amortised logarithmic time or better.
     What changing a key costs doesn't depend on how long the other entries' keys are.
   - A place in line costs at most one pass, and the first n one pass plus logarithmic work for each
     entry listed.
   - Listing by arrival and changing many entries cost no more than a sort, which means n log n and
     not a time on the clock.
6. The listed line, and each place in it, are exactly what taking entries one by one would give.
7. A queue that's restored from its list by arrival answers every later call as the original would,
   even with a function that counts.
8. Changing many entries leaves the queue as the same changes made one at a time would, or is refused
   and changes nothing. The user's function is asked exactly once about each entry, by arrival,
   earliest first, and before anything changes.
9. Listing entries or finding a place changes nothing and uses up no arrival. Neither of those, nor
   changing a key, copies a payload or runs its cleanup.
10. A claim of the user's own doesn't stop their release when their priorities are, or hold, lists or
    arrays, so long as Stet can prove that their `<` is an order. The queue never assumes that it is,
    so some arrays of arrays of floats don't release. README.md gives that limit and the way round it.

## Other rules
- The priorities 0.0 and -0.0 tie, and infinities are allowed.
- Reprioritising all asks about every entry even if an earlier answer was NaN.
