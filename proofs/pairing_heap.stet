// Describes the heap's links to the prover, by the place that each node has in a list.

part of pairing_heap

// A node's children are the list that has that node's position as its number. A root is in no list,
// and the other two lists only have nodes while `merge_children` runs.
const no_list = -1
const unpaired_list = -2
const stack_list = -3

// A list's last node has seat 1, the one before it has seat 2, and so on.
spec data Place { list: Int, seat: Int }

// The place of each node.
type Places = ProofOnly<List<Place>>

spec fn is_in(places: [Place], node: Int, list: Int) -> Bool {
  0 <= node < places.size and places[node].list == list
}

spec fn seat_of(places: [Place], node: Int) -> Int {
  if 0 <= node < places.size { places[node].seat } else { 0 }
}

// Whether `first` is the first node of a list, or is `nowhere` and the list is empty.
spec fn starts_at(places: [Place], list: Int, first: Int) -> Bool {
  (first == nowhere or is_in(places, first, list)) and every node in 0..places.size {
    if places[node].list == list { places[node].seat <= seat_of(places, first) }
  }
}

// Whether a node that's in a list has the links that its place calls for.
spec fn is_linked(places: [Place], place: Place, link: Links) -> Bool {
  stack_list <= place.list < places.size
    and place.seat >= 1
    and (place.list < 0 or link.parent == place.list)
    and (link.next == nowhere or is_in(places, link.next, place.list))
    and seat_of(places, link.next) == place.seat - 1
}

// Whether following the links visits each list's nodes in the order of their seats.
spec fn agree(links: [Links], places: [Place]) -> Bool {
  links.size == places.size <= nowhere
    and (every node in 0..places.size {
      places[node].list == no_list or is_linked(places, places[node], links[node])
    })
    and (every node in 0..places.size { starts_at(places, node, links[node].child) })
    and every a in 0..places.size {
      every b in 0..places.size {
        a == b or places[a].list == no_list or places[a] != places[b]
      }
    }
}

// Whether the links agree with the places, and each node is either a root or a child.
spec fn is_forest(links: [Links], places: [Place]) -> Bool {
  agree(links, places) and every node in 0..places.size { places[node].list >= no_list }
}

// How each edit changes the places.

spec fn with_first(places: [Place], node: Int, list: Int, old_first: Int) -> [Place] {
  require 0 <= node < places.size

  places.with_item_at(node, Place { list, seat: seat_of(places, old_first) + 1 })
}

spec fn with_children_unpaired(places: [Place], parent: Int) -> [Place] {
  places.map(place => if place.list == parent {
    Place { ..place, list: unpaired_list }
  } else {
    place
  })
}

spec fn without(places: [Place], node: Int) -> [Place] {
  require 0 <= node < places.size

  gone = places[node]
  closed_up = places.map(place => {
    if place.list == gone.list and place.seat > gone.seat {
      Place { ..place, seat: place.seat - 1 }
    } else {
      place
    }
  })

  closed_up.with_item_at(node, Place { list: no_list, seat: 0 })
}

// Whether `node` is now in `list`, and every other node is where it was.
spec fn has_only_moved(places: [Place], before: [Place], node: Int, list: Int) -> Bool {
  places.size == before.size
    and is_in(places, node, list)
    and every other in 0..places.size { other == node or places[other] == before[other] }
}

// Whether only the children of `parent` have moved, and each of those but `root` is still waiting
// in a list, or is now the child of another that precedes it.
spec fn has_only_merged<P: Ordered + Owned>(
  ranks: [Rank<P>],
  places: [Place],
  before: [Place],
  parent: Int,
  root: Int,
) -> Bool {
  ranks.size == places.size == before.size and every node in 0..places.size {
    list = places[node].list
    if before[node].list != parent {
      list == before[node].list
    } else if node != root and list >= no_list {
      is_in(before, list, parent)
        and (not have_one_order(ranks) or ranks[list].precedes(ranks[node]))
    } else {
      true
    }
  }
}

// The order within the tree.

spec fn has_earlier_parent<P: Ordered + Owned>(
  ranks: [Rank<P>],
  places: [Place],
  node: Int,
) -> Bool {
  require ranks.size == places.size, 0 <= node < places.size

  parent = places[node].list
  0 <= parent < ranks.size and ranks[parent].precedes(ranks[node])
}

spec fn is_ordered_tree<P: Ordered + Owned>(ranks: [Rank<P>], places: [Place], root: Int) -> Bool {
  ranks.size == places.size
    and every node in 0..ranks.size { node == root or has_earlier_parent(ranks, places, node) }
}

spec fn PairingHeap.follows_parent(self, node: Int) -> Bool {
  require 0 <= node < @ranks.size

  node == @root or not have_one_order(@ranks) or has_earlier_parent(@ranks, @places, node)
}

// Whether each node that has moved now follows its parent. One that was cut loose stays as it was.
spec fn PairingHeap.has_only_improved(self, before: PairingHeap<P>) -> Bool {
  identical(@ranks, before.ranks) and @root != nowhere and every node in 0..@ranks.size {
    list = @places[node].list
    was_loose = before.places[node].list == no_list and node != before.root
    (list == no_list and node != @root) == was_loose
      and (list == before.places[node].list or @follows_parent(node))
  }
}

// Some rank is the first, and no parent could precede it, so it's the root.
proof fn root_is_first<P: Ordered + Owned>(ranks: [Rank<P>], places: [Place], root: Int) {
  require ranks.size > 0, have_one_order(ranks), is_ordered_tree(ranks, places, root)
  claim is_first(ranks, root, ranks.size)

  first = first_except(ranks, -1, ranks.size)
  prove first == root
}

// The second rank can have no parent but the root.
proof fn root_has_a_child<P: Ordered + Owned>(ranks: [Rank<P>], places: [Place], root: Int) {
  require have_one_order(ranks), is_ordered_tree(ranks, places, root)
  claim ranks.size <= 1 or any node in 0..ranks.size { places[node].list == root }

  second = first_except(ranks, root, ranks.size)
  prove ranks.size <= 1 or places[second].list == root
}

// The position of the first rank below `end` other than `skipped`, or -1 if there's none.
spec fn first_except<P: Ordered + Owned>(ranks: [Rank<P>], skipped: Int, end: Int) -> Int {
  require have_one_order(ranks), 0 <= end <= ranks.size
  decreases end
  claim result == -1 or (0 <= result < end and result != skipped)
  claim every other in 0..end {
    other == skipped or other == result or (result >= 0 and ranks[result].precedes(ranks[other]))
  }

  if end == 0 { return -1 }
  first = first_except(ranks, skipped, end - 1)
  last = end - 1
  if last != skipped and (first == -1 or ranks[last].precedes(ranks[first])) { last } else { first }
}
