# Notes

## Open questions
- Does "on a pairing heap" mean a node for each entry? For speed, a node stands for a fixed group of
  33 entries, and is ranked by the first of them. Up to 37 more wait outside the heap until they fill
  a group. It's still a two-pass pairing heap that orders the groups and gives the time bounds.
- Which end of the ordering is urgent? SPEC.md says "sorted by priority", so the lowest priority
  leaves first, as a route planner needs.
- What if a priority has no consistent ordering? SPEC.md leaves that to the user, but one NaN would
  quietly put other entries out of order. So a priority that isn't equal to itself is refused.
- Should a refused `add` hand its payload back? Today it's dropped, so a file is closed and a cleanup
  runs, though the queue doesn't change. Handing it back would make the refusal a result that callers
  match on. It's also one thing that a `must finish` payload would need, and SPEC.md says "any payload".
- Should a priority be allowed to be a borrow, such as a Str? Keys and payloads can be. A priority has
  to be owned, so a Str is copied to a Text.
- Should adding to a full queue be refused? At 2^32 - 1 entries it stops the program, as a Map does.
  A refusal would give every caller one more case to handle.

## Rules that must always hold
1. Entries leave exactly as they would from a list sorted by priority and then by arrival.
2. No entry is lost. It stays, with its own priority and payload, until it's taken or cancelled, and
   then it never comes back.
3. A key is in the queue at most once. Adding it again is refused, and a refusal changes nothing.
4. Reprioritising keeps an entry's arrival. Cancelling it and adding it again is a new arrival.
5. Peeking takes constant time and adding is cheap. Taking, cancelling and reprioritising take
   amortised logarithmic time, whatever the order of the calls.

## Other rules
- If a call has both a NaN priority and a duplicate or unknown key, it's refused for the priority.
- The priorities 0.0 and -0.0 tie, and infinities are allowed.
