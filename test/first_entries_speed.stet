// Checks that with 100,000 waiting, a board of ten is at least ten times quicker than copying the
// queue. It's usually over a hundred times quicker, and the best of 20 tries allows for a busy
// machine.
import keyedqueue { KeyedQueue }
import random

data TooSlow { pattern: Text, board: Duration, copying: Duration }

fn check(pattern: Str, priority_at: fn(Int) -> Int) {
  var desk = KeyedQueue<Int, Int, Text>.new(), board = 1h, copying = 1h
  for key in 0..100_000 { desk.add(key, priority_at(key), "broken wrist, case {key}") }

  for _ in 0..20 {
    start = Clock.monotonic()
    listed = desk.first_entries(10)
    middle = Clock.monotonic()
    var other = copy desk
    end = Clock.monotonic()

    // Using both answers keeps the compiler from dropping the work.
    if listed.any(view => other.pop()?.key != view.key) { panic("the board is wrong") }
    board = min(board, middle - start)
    copying = min(copying, end - middle)
  }

  if board * 10 > copying { fail TooSlow { pattern, board, copying } }
}

fn main() {
  var rng = random.new(1)
  check("rising", time => time)
  check("falling", time => -time)
  check("tied", _ => 0)
  check("scattered", _ => rng.below(1000))
}
