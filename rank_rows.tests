import random

// Fills three rows with priorities from `choices`, which arrive in a random order.
fn agrees_with_plain_search<P: Ordered + Owned + Copy>(seed: u32, choices: [P]) {
  var rng = random.new(seed), arrivals = List.filled_by(3 * row_size, arrival => arrival << 40)
  rng.shuffle(edit arrivals)
  ranks = arrivals.map(arrival => Rank<P> { priority: choices[rng.below(choices.size)], arrival })

  var rows = RankRows<P>.new(), rest = copy ranks
  for _ in 0..3 { rows.push_row(edit rest) }

  pairs = ranks.map(rank => (copy rank.priority, rank.arrival))
  for row in 0..3 {
    expect rows.first_in(row) == pairs.chunk(row, row_size).find_min_by(pair => pair)
  }

  for at, pair in pairs { expect rows.comes_before(at, ranks[0]) == (pair < pairs[0]) }
  for row in reverse 0..3 {
    rows.pop_row(edit rest)
    expect rest.take() == ranks.chunk(row, row_size)
  }

  expect rows.priorities.is_empty() and rows.arrivals.is_empty()
}

test "a row's first rank is found among few ties or many" (seed: u32, highest: u8) {
  agrees_with_plain_search(seed, List.filled_by(Int(highest) + 1, priority => priority))
}

test "a row's first rank is found among extreme Ints, floats and texts" (seed: u32) {
  agrees_with_plain_search(seed, [Int.max_value()])
  agrees_with_plain_search(seed, [Int.min_value(), -1, 0, Int.max_value()])
  agrees_with_plain_search(seed, [0.0, -0.0, 1.5, F64.infinity()])
  agrees_with_plain_search<Text>(seed, ["", "a", "ab", "b"])
}
