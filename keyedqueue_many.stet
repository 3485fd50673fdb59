// How `cancel_where` and `reprioritise_all` ask about every entry, and take out those that match.

part of keyedqueue

// Returns the user's answer for each position. It asks by arrival, since a restored queue has its
// entries at other positions. Nothing changes until all of the answers are in, so a function that
// panics leaves the queue whole.
inline fn KeyedQueue.ask_about_each<K, P, V, Answer: Owned>(
  self,
  ask: fn(EntryView<K, P, V>) -> Answer,
) -> List<Answer> {
  positions = @ranking.positions_by_arrival()
  var answers = List<Answer?>.filled_by(positions.size, _ => none)
  for done, at in positions {
    invariant answers.size == @size()
      and every asked in positions[..done] { identical(answers[asked], some(ask(@view_at(asked)))) }

    answers[at] = some(ask(@view_at(at)))
  }

  // Every position was listed, so each has its answer.
  prove every at in 0..@size() { identical(answers[at], some(ask(@view_at(u32(at))))) }
  values_of(answers)
}

// The `require` means that the panic below is never reached, but an optional can't be opened
// without an `else`. Don't drop the `require` either: without it, the proof that `cancel_where`
// never panics took five minutes longer.
fn values_of<T: Owned>(take answers: List<T?>) -> List<T> {
  require answers.all(answer => answer is not none)
  claim never panics
  claim result.size == (old answers).size
  claim every at in 0..result.size { identical(some(result[at]), (old answers)[at]) }

  var values = List<T>()
  values.reserve(answers.size)
  for answer in take answers { values.push(answer else panic("none is missing")) }

  values
}

// An entry that matched and was taken out, with the arrival that it had.
data Match<K, P: Ordered, V> { entry: Entry<K, P, V>, arrival: Int }

inline fn Match.comes_before(self, other: Match<K, P, V>) -> Bool {
  comes_before(@entry.priority, @arrival, other.entry.priority, other.arrival)
}

// Takes out the entry at each position where `is_match` is true.
fn KeyedQueue.remove_matches(edit self, is_match: [Bool]) -> List<Match<K, P, V>> {
  from self
  proved require is_match.size == @size()
  spec before = old self

  claim never panics
  claim terminates
  claim @has_lost_matches(before, is_match, 0, result)

  // A removal moves the last entry into the gap, so going backwards only moves those that stay.
  var matched = List<Match<K, P, V>>()
  for at in reverse 0..is_match.size {
    invariant @has_lost_matches(before, is_match, at, matched)
    invariant at <= @size()
      and every other in 0..at { @payloads.key_at(other) == before.payloads.key_at(other) }

    if not is_match[at] { continue }
    arrival = @ranking.arrival_at(u32(at))
    matched.push(Match { arrival, entry: @remove_at(u32(at)) })
  }

  matched
}

fn entries_of<K, P: Ordered, V>(take matched: List<Match<K, P, V>>) -> List<Entry<K, P, V>> {
  claim never panics
  claim identical(result, (old matched).map(one => one.entry))

  var entries = List<Entry<K, P, V>>()
  entries.reserve(matched.size)
  for one in take matched { entries.push(take one.entry) }
  entries
}
