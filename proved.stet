// The types that the queue is proved for. A generic function is only proved for the types that it's
// called with, so this file makes every call with each of them. Stet looks for it by this name.
//
// What's proved is elsewhere. Each call's claims are in keyedqueue.stet, and the rules about
// several calls are in rules/, in a user's terms. proofs/ has only the lemmas that the prover needs
// on the way. The package's users can't import this file or those in rules/.
import ./keyedqueue { Entry, KeyedQueue }
import ./rules/asking
import ./rules/calls { Call, make_call }
import ./rules/line
import ./rules/order
import ./rules/restart

// These have all of the queue, and all of the rules, proved for each kind of priority.

pub fn with_ints(entry: Entry<Int, Int, Int>) { use_every_call(entry) }

pub fn with_floats(entry: Entry<Text, F64, List<Text>>) { use_every_call(entry) }

pub fn with_texts(entry: Entry<Int, Text, Int>) { use_every_call(entry) }

pub fn with_tuples(entry: Entry<Int, (Int, Int), Int>) { use_every_call(entry) }

pub data Urgency { ward: Text, score: F64 }
Urgency is Ordered

pub fn with_records(entry: Entry<Int, Urgency, Int>) { use_every_call(entry) }

pub fn with_lists(entry: Entry<Text, List<Int>, Int>) { use_every_call(entry) }

pub fn with_arrays(entry: Entry<Int, [F64; 2], Int>) { use_every_call(entry) }

pub data Referral { level: Int, wards: List<Text> }
Referral is Ordered

pub fn with_lists_in_records(entry: Entry<Int, Referral, Int>) { use_every_call(entry) }

fn use_every_call<K: Key + Copy + Owned, P: Ordered + Copy + Owned, V: Copy + Owned>(
  entry: Entry<K, P, V>,
) {
  var queue = KeyedQueue<K, P, V>.new()
  _ = order.newcomer_waits_its_turn(edit queue, entry.key, entry, [])
  _ = order.peek_shows_what_pop_takes(edit queue)
  _ = order.take_all(edit queue)
  _ = (queue.size(), queue.is_empty())
  _ = line.board_shows_what_pops_take(edit queue, 1)
  _ = line.place_counts_the_pops_before(edit queue, entry.key)
  _ = restart.restart_changes_no_turn(edit queue, [])
  _ = asking.cancel_first_asked(edit queue, 1)
  _ = asking.reprioritise_first_asked(edit queue, 1, entry.priority)
  order.change_of_key_moves_nobody(edit queue, entry.key, entry.key) catch _ {}
}

// These are among the hardest comparisons to prove anything of. They show that the queue's own
// claims, which a caller's release proves again, need only the laws in proofs/rank.stet.

pub fn with_paths(call: Call<Int, List<[F64; 2]>, Int>) { use_queue_alone(call) }

pub fn with_grids(call: Call<Int, [[F64; 3]; 3], Int>) { use_queue_alone(call) }

fn use_queue_alone<P: Ordered + Copy + Owned>(call: Call<Int, P, Int>) {
  var queue = KeyedQueue<Int, P, Int>.new()
  _ = make_call(edit queue, call)
  _ = (queue.peek(), queue.get(0), queue.place_in_line(0))
  _ = (queue.first_entries(1), queue.by_arrival())
}
