// The rules that the listed line, and a place in it, match what taking entries would give.
import ../keyedqueue { EntryView, KeyedQueue, pop_moves_the_line_up }

// The entries that are listed are the ones that are taken next, in that order.
pub fn board_shows_what_pops_take<K: Key + Copy + Owned, P: Ordered + Copy + Owned, V: Copy + Owned>(
  edit queue: KeyedQueue<K, P, V>,
  count: Int,
) -> Bool {
  claim result

  before = copy queue
  board = before.first_entries(count)
  for place, shown in board {
    invariant has_lost_first(queue, before, board, place)

    taken = queue.pop() else return false
    if taken.key != shown.key { return false }
  }

  board.size >= count or queue.is_empty()
}

// Whether `queue` is `before` without the first `count` of those on the board.
spec fn has_lost_first<K: Key + Copy, P: Ordered + Owned, V>(
  queue: KeyedQueue<K, P, V>,
  before: KeyedQueue<K, P, V>,
  board: [EntryView<K, P, V>],
  count: Int,
) -> Bool {
  count <= board.size and queue.size() == before.size() - count and every key: K {
    is_gone = any place in 0..count { board[place].key == key }
    identical(queue.stored(key), if is_gone { none } else { before.stored(key) })
  }
}

// Someone who's told their place is taken after exactly that many others.
pub fn place_counts_the_pops_before<K: Key + Copy + Owned, P: Ordered + Copy + Owned, V: Copy + Owned>(
  edit queue: KeyedQueue<K, P, V>,
  key: K,
) -> Bool {
  claim result

  place = queue.place_in_line(key) else return not queue.has(key)
  for taken in 0..place {
    invariant queue.has(key) and queue.count_ahead(key) == place - taken

    spec before = queue
    first = queue.pop() else return false
    proof pop_moves_the_line_up(before, queue, first, key)
  }

  spec before = queue
  next = queue.pop() else return false
  proof pop_moves_the_line_up(before, queue, next, key)
  next.key == key
}
