// The laws of the order. Other proofs cite these, and don't look into how a priority compares.

part of rank

pub proof fn two_priorities_compare<P: Ordered + Owned>(a: P, b: P) {
  claim if a < b { a != b and not (b < a) }
  claim (a == b) == (b == a)
  claim if a == a and b == b { a < b or a == b or b < a }
}

pub proof fn three_priorities_compare<P: Ordered + Owned>(a: P, b: P, c: P) {
  claim if a < b and b < c { a < c }
  claim if a == b and b < c { a < c }
  claim if a < b and b == c { a < c }
  claim if a == b and b == c { a == c }
}

pub proof fn priority_goes_first<P: Ordered + Owned>(a: Rank<P>, b: Rank<P>) {
  claim a.precedes(b)
    == (a.priority < b.priority or (a.priority == b.priority and a.arrival < b.arrival))

  unfold a.precedes(b)  // The other laws go through this one, and leave `precedes` closed.
  two_priorities_compare(a.priority, b.priority)  // A lower priority is never an equal one too.
}

proof fn order_is_transitive<P: Ordered + Owned>(a: Rank<P>, b: Rank<P>, c: Rank<P>) {
  about a.precedes(b), b.precedes(c)
  claim if a.precedes(b) and b.precedes(c) { a.precedes(c) }

  priority_goes_first(a, b)
  priority_goes_first(b, c)
  priority_goes_first(a, c)
  three_priorities_compare(a.priority, b.priority, c.priority)
}

proof fn one_comes_first<P: Ordered + Owned>(a: Rank<P>, b: Rank<P>) {
  about a.precedes(b)
  claim not (a.precedes(b) and b.precedes(a))
  claim if a.priority == a.priority and b.priority == b.priority and a.arrival != b.arrival {
    a.precedes(b) or b.precedes(a)
  }

  priority_goes_first(a, b)
  priority_goes_first(b, a)
  two_priorities_compare(a.priority, b.priority)
  two_priorities_compare(b.priority, a.priority)
}

// What a sort or a Heap needs of any three of its items.
pub proof fn order_is_strict_and_weak<P: Ordered + Owned>(a: Rank<P>, b: Rank<P>, c: Rank<P>) {
  require a.priority == a.priority, b.priority == b.priority
  claim not (a.comes_before(b) and b.comes_before(a))
  claim not a.comes_before(c) or a.comes_before(b) or b.comes_before(c)

  two_priorities_compare(a.priority, b.priority)
  two_priorities_compare(b.priority, a.priority)
  three_priorities_compare(b.priority, a.priority, c.priority)
}

pub proof fn lowest_comes_first<P: Ordered + Owned>(a: Rank<P>, b: Rank<P>, lowest: P) {
  require a.priority == lowest
  claim if lowest < b.priority { a.precedes(b) }
  claim if b.priority == lowest and a.arrival < b.arrival { a.precedes(b) }

  priority_goes_first(a, b)
  two_priorities_compare(b.priority, lowest)
  three_priorities_compare(a.priority, lowest, b.priority)
}
