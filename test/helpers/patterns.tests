// The runs of priorities that the tests of cost are made with.
import random

// How the priorities go as time passes.
pub type Pattern = rising | falling | tied | zigzag | scattered

// This is inline so that costs.tests, which counts calls, doesn't count it as the queue's work.
pub inline fn Pattern.priority(self, time: Int, edit rng: random.Rng) -> Int {
  match self {
    :rising => time
    :falling => -time
    :tied => 0
    :zigzag => if time % 2 == 0 { time } else { -time }
    :scattered => rng.below(1_000_000)
  }
}
