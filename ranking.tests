import random

// With so few priorities, many entries tie.
type Priority = Int where 0 <= it <= 5

// A u8 picks one of the entries.
type Step<N> = push(N) | remove_first | remove(u8) | set_priority(u8, N) | move_to_end(u8)

// Each entry's priority and arrival, in the list's order.
fn pairs_in(ranking: Ranking<Int>) -> List<(Int, Int)> {
  var pairs = List<(Int, Int)>()
  for group, leader in ranking.leaders {
    for place in group * row_size..(group + 1) * row_size {
      pairs.push((ranking.rows.priorities[place], ranking.rows.arrivals[place]))
    }

    pairs.push((ranking.heap.ranks[group].priority, ranking.heap.ranks[group].arrival))
    pairs.swap(group * group_size + leader, pairs.size - 1)
  }

  pairs + ranking.ungrouped.ranks.map(rank => (rank.priority, rank.arrival))
}

// Takes a step in both the ranking and a plain list of priorities and arrivals, and compares them.
fn take_step(edit ranking: Ranking<Int>, edit pairs: List<(Int, Int)>, step: Step<Int>) {
  match step {
    :push(priority) => {
      pairs.push((priority, ranking.next_arrival))
      ranking.push(priority)
    }
    :remove_first => if ranking.first() is some(at) {
      expect ranking.remove(at) == pairs.swap_remove(at).0
    }
    :remove(pick) => if not pairs.is_empty() {
      at = u32(Int(pick) % pairs.size)
      expect ranking.remove(at) == pairs.swap_remove(at).0
    }
    :set_priority(pick, priority) => if not pairs.is_empty() {
      at = u32(Int(pick) % pairs.size)
      expect ranking.priority_at(at) == pairs[at].0
      ranking.set_priority(at, priority)
      pairs[at].0 = priority
    }
    :move_to_end(pick) => if not pairs.is_empty() {
      at = u32(Int(pick) % pairs.size)
      ranking.move_to_end(at)
      pairs.swap(at, pairs.size - 1)
    }
  }

  expect ranking.first().map(at => Int(at)) == pairs.find_min_by(pair => pair)
  expect pairs_in(ranking) == pairs
}

fn widened(step: Step<Priority>) -> Step<Int> {
  match step {
    :push(priority) => :push(priority)
    :remove_first => :remove_first
    :remove(pick) => :remove(pick)
    :set_priority(pick, priority) => :set_priority(pick, priority)
    :move_to_end(pick) => :move_to_end(pick)
  }
}

test "every step leaves each entry where a Map would have it, and knows the first" (
  size: u8,
  seed: u32,
  steps: List<Step<Priority>>,
) {
  var ranking = Ranking<Int>.new(), pairs = List<(Int, Int)>(), rng = random.new(seed)
  for _ in 0..size { take_step(edit ranking, edit pairs, :push(rng.below(6))) }
  for step in steps { take_step(edit ranking, edit pairs, widened(step)) }
}

test "groups are made and broken up as the list fills and empties" (seed: u32, has_ties: Bool) {
  var ranking = Ranking<Int>.new(), pairs = List<(Int, Int)>(), rng = random.new(seed)
  priorities = if has_ties { 3 } else { 1000 }
  for goal in [6 * group_size, group_size, 4 * group_size, 0] {
    while pairs.size != goal {
      step: Step<Int> = if rng.below(3) == 0 {
        :set_priority(u8(rng.below(256)), rng.below(priorities))
      } else if pairs.size < goal {
        :push(rng.below(priorities))
      } else if rng.below(2) == 0 {
        :remove(u8(rng.below(256)))
      } else {
        :remove_first
      }

      take_step(edit ranking, edit pairs, step)
    }
  }
}

test "an entry at any position can become the first, fall behind again and leave" {
  size = 2 * group_size + 7
  pick = u8(each(0..size))
  var ranking = Ranking<Int>.new(), pairs = List<(Int, Int)>()
  for _ in 0..size { take_step(edit ranking, edit pairs, :push(1)) }
  for priority in [0, 1, 2, 0] {
    take_step(edit ranking, edit pairs, :set_priority(pick, priority))
  }

  take_step(edit ranking, edit pairs, :remove_first)
}

// Five removals leave no entry outside a group, and the sixth breaks one up.
test "an entry at any position can move to the end" {
  size = 2 * group_size + 5
  var ranking = Ranking<Int>.new(), pairs = List<(Int, Int)>()
  for number in 0..size { take_step(edit ranking, edit pairs, :push(number * 7 % 5)) }
  for _ in 0..each(0..=6) { take_step(edit ranking, edit pairs, :remove_first) }
  take_step(edit ranking, edit pairs, :move_to_end(u8(each(0..size))))
}
