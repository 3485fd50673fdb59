# Notes

## Open questions
- Does "on a pairing heap" mean a node for each entry? For speed, a node stands for a fixed group of
  33 entries, and is ranked by the first of them. Up to 37 more wait outside the heap until they fill
  a group. It's still a two-pass pairing heap that orders the groups and gives the time bounds.
- Which end of the ordering is urgent? SPEC.md says "sorted by priority", so the lowest priority
  leaves first, as a route planner needs.
- What if a priority has no consistent ordering? SPEC.md leaves that to the user, but one NaN would
  quietly put other entries out of order. So a priority that isn't equal to itself is refused.

## Rules that must always hold
1. Entries leave exactly as they would from a list sorted by priority and then by arrival.
2. No entry is lost. It stays, with its own priority and payload, until it's taken or cancelled, and
   then it never comes back.
3. A key is in the queue at most once. Adding it again is refused, and a refusal changes nothing.
4. Reprioritising keeps an entry's arrival. Cancelling it and adding it again is a new arrival.
5. Peeking takes constant time and adding is cheap. Taking, cancelling and reprioritising take
   amortised logarithmic time, whatever the order of the calls.

## Other rules
- If a call has both a NaN priority and a duplicate or unknown key, it's refused for the priority.
- The priorities 0.0 and -0.0 tie, and infinities are allowed.
