// A pairing heap of ranks.
//
// The heap is one tree, in which no node comes before its parent. Its nodes fill a list with no
// gaps, and link to each other by position. They come and go only at the end of the list.
//
// A call that has a `proved require` is `internal`. If it were `pub`, every program that uses the
// package would have to prove the whole queue again, for its own types, at each release.

import ./rank { Rank, have_one_order, is_first }

part proofs/pairing_heap

// Stands for a link to no node. It's never a position, since a Map has at most 2^32 - 1 entries.
const nowhere: u32 = 0xffff_ffff

// In a root, `next` and `parent` are left over from before, and mean nothing.
type Links {
  child: u32 = nowhere,  // The first child. The others follow it by `next`.
  next: u32 = nowhere,
  parent: u32 = nowhere,
}

pub type PairingHeap<P: Ordered + Owned> {
  pub readonly ranks: List<Rank<P>> = [],
  links: List<Links> = [],
  root: u32 = nowhere,
  places: Places = proof_only([]),  // For the proofs alone.
}
  claim @links.size == @ranks.size and is_forest(@links, @places)
  claim @root == nowhere or is_in(@places, @root, no_list)

pub fn PairingHeap.new() -> PairingHeap<P> {
  claim result.is_valid() and result.ranks.is_empty()

  PairingHeap {}
}

// Returns the position of the node that comes before all the others.
pub inline fn PairingHeap.first(self) -> u32? {
  claim if @is_valid() {
    if result is some(at) { is_first(@ranks, at, @ranks.size) } else { @ranks.is_empty() }
  }

  proof if @is_valid() and not @ranks.is_empty() { root_is_first(@ranks, @places, @root) }
  if @root == nowhere { none } else { @root }
}

// Adds a node at the end of the list.
pub fn PairingHeap.push(edit self, take rank: Rank<P>) {
  require @ranks.size < nowhere
  claim never panics
  claim identical(@ranks, old @ranks + [old rank])
  claim if (old self).is_valid() and have_one_order(@ranks) { @is_valid() }

  at = u32(@ranks.size)
  @ranks.push(rank)
  @links.push(Links {})
  @places = proof_only(@places + [Place { list: no_list, seat: 0 }])
  @root = if @root == nowhere { at } else { link(edit @links, edit @places, @ranks, @root, at) }
}

// Removes the node at the end of the list, and returns its rank.
internal fn PairingHeap.remove_last(edit self) -> Rank<P> {
  require not @ranks.is_empty()
  proved require @is_valid()
  claim never panics
  claim identical(old @ranks, @ranks + [result])
  claim @is_valid()

  last = u32(@ranks.size - 1)
  if last == @root {
    proof root_has_a_child(@ranks, @places, @root)
    @root = merge_children(edit @links, edit @places, @ranks, last)
  } else {
    // Cutting walks along the node's siblings, and pairing them up is what pays for that walk.
    cut(edit @links, edit @places, last)
    @release_children(@links[last].parent)
    @release_children(last)
  }

  @links.pop()
  @places = proof_only(@places[..last])
  @ranks.swap_remove(last)
}

// Lets `change` give a node an earlier rank.
internal inline fn PairingHeap.lower_rank(edit self, at: u32, change: fn(edit Rank<P>)) {
  proved require @is_valid()
  claim if have_one_order(@ranks) and @ranks[at].precedes((old @ranks)[at]) { @is_valid() }

  change(edit @ranks[at])
  @check_against_parent(at)
}

// Lets `change` give a node any rank.
internal inline fn PairingHeap.change_rank(edit self, at: u32, change: fn(edit Rank<P>)) {
  proved require @is_valid()
  claim if have_one_order(@ranks) { @is_valid() }

  change(edit @ranks[at])
  @check_against_parent(at)
  @release_children(at)
}

// If a node now comes before its parent, it leaves with all of its siblings. That costs no more
// than raising the parent would, and saves every link from keeping track of the sibling before it.
inline fn PairingHeap.check_against_parent(edit self, at: u32) {
  proved require @root != nowhere and at < @ranks.size
  proved require at == @root or (@places[at].list != no_list and @places[at].list != at)
  claim @has_only_improved(old self) and @follows_parent(at)

  if at == @root { return }

  parent = @links[at].parent
  if @ranks[at].comes_before(@ranks[parent]) { @release_children(parent) }
}

// Takes all of a node's children from it, and joins them to the heap again at its root.
inline fn PairingHeap.release_children(edit self, parent: u32) {
  proved require @root != nowhere and parent < @ranks.size
  claim @has_only_improved(old self)
  claim every node in 0..@ranks.size {
    if @places[node].list == parent or (old @places)[node].list == parent { @follows_parent(node) }
  }

  claim if parent != old @root and is_in(old @places, parent, no_list) {
    starts_at(@places, parent, nowhere)
  }

  children = merge_children(edit @links, edit @places, @ranks, parent)
  if children != nowhere {
    @root = link(edit @links, edit @places, @ranks, children, @root)
  }
}

// Makes the later of two roots the first child of the earlier, and returns the earlier.
inline fn link<P: Ordered + Owned>(
  edit links: [Links],
  edit places: Places,
  ranks: [Rank<P>],
  a: u32,
  b: u32,
) -> u32 {
  proved require links.size == ranks.size and agree(links, places)
  proved require a != b and is_in(places, a, no_list) and is_in(places, b, no_list)
  spec later = if result == a { b } else { a }

  claim never panics
  claim result == a or result == b
  claim agree(links, places) and has_only_moved(places, old places, later, result)
  claim if have_one_order(ranks) { ranks[result].precedes(ranks[later]) }

  parent = if ranks[a].comes_before(ranks[b]) { a } else { b }
  child = a ^ b ^ parent
  prove child == if parent == a { b } else { a }
  places = proof_only(with_first(places, child, parent, links[parent].child))
  links[child].next = replace(edit links[parent].child, child)
  links[child].parent = parent
  parent
}

// Takes a node that isn't a root out of its parent's list of children.
fn cut(edit links: [Links], edit places: Places, at: u32) {
  proved require is_forest(links, places) and at < links.size and places[at].list != no_list
  claim never panics
  claim terminates
  claim is_forest(links, places) and links[at].parent == (old places)[at].list
  claim every node in 0..links.size {
    places[node].list == if node == at { no_list } else { (old places)[node].list }
  }

  Links { next, parent, .. } = links[at]
  var sibling = links[parent].child
  if sibling == at {
    links[parent].child = next
  } else {
    while links[sibling].next != at {
      invariant is_in(places, sibling, parent) and places[sibling].seat > places[at].seat
      decreases places[sibling].seat

      sibling = links[sibling].next
    }

    links[sibling].next = next
  }

  places = proof_only(without(places, at))
}

// Takes all of a node's children from it and joins them into one tree. Returns that tree's root, or
// `nowhere` if there were no children.
//
// The amortised logarithmic time depends on both passes and on their directions. They're loops
// because a node can have every other node as a child.
fn merge_children<P: Ordered + Owned>(
  edit links: [Links],
  edit places: Places,
  ranks: [Rank<P>],
  parent: u32,
) -> u32 {
  require links.size == ranks.size
  proved require is_forest(links, places) and parent < links.size
  spec before = old places

  claim never panics
  claim terminates
  claim is_forest(links, places) and has_only_merged(ranks, places, before, parent, result)
  claim if result == nowhere {
    (old links)[parent].child == nowhere
  } else {
    is_in(before, result, parent) and is_in(places, result, no_list)
  }

  var unpaired = replace(edit links[parent].child, nowhere)
  if unpaired == nowhere { return nowhere }
  places = proof_only(with_children_unpaired(places, parent))

  // From first to last, link the children in pairs. Stack the pairs up by their `next` links.
  var stack = nowhere
  while unpaired != nowhere {
    invariant agree(links, places) and has_only_merged(ranks, places, before, parent, nowhere)
    invariant starts_at(places, unpaired_list, unpaired) and starts_at(places, stack_list, stack)
    invariant unpaired != nowhere or stack != nowhere
    decreases seat_of(places, unpaired)

    var pair = take_first(links, edit places, edit unpaired)
    if unpaired != nowhere {
      partner = take_first(links, edit places, edit unpaired)
      pair = link(edit links, edit places, ranks, pair, partner)
    }

    stack_up(edit links, edit places, edit stack, pair)
  }

  // From last to first, link each pair to the tree of those after it.
  var root = take_first(links, edit places, edit stack)
  while stack != nowhere {
    invariant agree(links, places) and has_only_merged(ranks, places, before, parent, root)
    invariant starts_at(places, unpaired_list, nowhere) and starts_at(places, stack_list, stack)
    invariant is_in(before, root, parent) and is_in(places, root, no_list)
    decreases seat_of(places, stack)

    pair = take_first(links, edit places, edit stack)
    root = link(edit links, edit places, ranks, root, pair)
  }

  root
}

// Takes the first node off the unpaired list or the stack.
inline fn take_first(links: [Links], edit places: Places, edit first: u32) -> u32 {
  proved require agree(links, places) and first < links.size
  spec list = (old places)[old first].list
  proved require list < no_list and starts_at(places, list, first)

  claim never panics
  claim result == old first and seat_of(places, first) < seat_of(old places, old first)
  claim agree(links, places) and has_only_moved(places, old places, result, no_list)
  claim starts_at(places, list, first)

  node = first
  first = links[node].next
  places = proof_only(places.with_item_at(node, Place { list: no_list, seat: 0 }))
  node
}

// Puts a root on top of the stack.
inline fn stack_up(edit links: [Links], edit places: Places, edit stack: u32, node: u32) {
  proved require agree(links, places) and is_in(places, node, no_list)
  proved require starts_at(places, stack_list, stack)

  claim never panics
  claim agree(links, places) and has_only_moved(places, old places, node, stack_list)
  claim starts_at(places, stack_list, stack) and stack == node

  places = proof_only(with_first(places, node, stack_list, stack))
  links[node].next = replace(edit stack, node)
}

// The claims above are written in these terms, and those in proofs/pairing_heap.stet.

// Whether the ranks have one order, and each node but the root has a parent that precedes it.
pub spec fn PairingHeap.is_valid(self) -> Bool {
  have_one_order(@ranks)
    and (@root == nowhere) == @ranks.is_empty()
    and is_ordered_tree(@ranks, @places, @root)
}
