const max_ranks = 12

// With so few priorities, many ranks tie.
type Priority = Int where 0 <= it <= 3

// A u8 picks one of the ranks.
type Step = push(Priority) | push_early(Priority) | pop | set_priority(u8, Priority) | turn_over

test "the stack knows its first rank after every step" (start: List<Priority>, steps: List<Step>) {
  var stack = RankStack<Int, max_ranks>.new(), ranks = List<(Int, Int)>()
  for arrival, step in start.map(priority => Step.push(priority)) + steps {
    match step {
      :push(priority) => if ranks.size < max_ranks {
        stack.push_latest(Rank { priority, arrival })
        ranks.push((priority, arrival))
      }
      :push_early(priority) => if ranks.size < max_ranks {
        stack.push(Rank { priority, arrival: -arrival })
        ranks.push((priority, -arrival))
      }
      :pop => expect stack.pop().map(rank => (rank.priority, rank.arrival)) == ranks.pop()
      :set_priority(pick, priority) => if not ranks.is_empty() {
        at = Int(pick) % ranks.size
        stack.edit_from(at, (edit all) => { all[at].priority = priority })
        ranks[at].0 = priority
      }
      :turn_over => {
        stack.edit_from(0, (edit all) => all.reverse())
        ranks.reverse()
      }
    }

    expect stack.first() == ranks.find_min_by(rank => rank)
  }
}
