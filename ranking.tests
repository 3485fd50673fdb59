// With so few priorities, many entries tie.
type Priority = Int where 0 <= it <= 5

// A u8 picks one of the entries.
type Step = push(Priority) | remove_first | remove(u8) | set_priority(u8, Priority)

test "every step leaves each entry where a Map would have it, and knows the first" (
  start: List<Priority>,
  steps: List<Step>,
) {
  var ranking = Ranking<Int>.new(), ranks = List<(Int, Int)>()
  for step in start.map(priority => Step.push(priority)) + steps {
    match step {
      :push(priority) => {
        ranking.push(priority)
        ranks.push((priority, ranking.next_arrival - 1))
      }
      :remove_first => if ranking.first() is some(at) {
        expect ranking.remove(at) == ranks.swap_remove(at).0
      }
      :remove(pick) => if not ranks.is_empty() {
        at = u32(Int(pick) % ranks.size)
        expect ranking.remove(at) == ranks.swap_remove(at).0
      }
      :set_priority(pick, priority) => if not ranks.is_empty() {
        at = u32(Int(pick) % ranks.size)
        ranking.set_priority(at, priority)
        ranks[at].0 = priority
      }
    }

    expect ranking.first().map(at => Int(at)) == ranks.find_min_by(rank => rank)
    expect ranking.heap.ranks.map(rank => (rank.priority, rank.arrival)) == ranks
  }
}
