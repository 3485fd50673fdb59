// A pairing heap of ranks.
//
// The heap is one tree, in which no node comes before its parent. Its nodes fill a list with no
// gaps, and link to each other by position. They come and go only at the end of the list.

import ./rank { Rank }

// Stands for a link to no node. It's never a position, since a Map has at most 2^32 - 1 entries.
const nowhere: u32 = 0xffff_ffff

// In a root, `next` and `parent` are left over from before, and mean nothing.
type Links {
  child: u32 = nowhere,  // The first child. The others follow it by `next`.
  next: u32 = nowhere,
  parent: u32 = nowhere,
}

pub type PairingHeap<P: Ordered + Owned> {
  pub readonly ranks: List<Rank<P>> = [],
  links: List<Links> = [],
  root: u32 = nowhere,
}

pub fn PairingHeap.new() -> PairingHeap<P> { PairingHeap {} }

// Returns the position of the node that comes before all the others.
pub inline fn PairingHeap.first(self) -> u32? {
  if @root == nowhere { none } else { @root }
}

// Adds a node at the end of the list.
pub fn PairingHeap.push(edit self, take rank: Rank<P>) {
  require @ranks.size < nowhere
  claim identical(@ranks, old @ranks + [old rank])

  at = u32(@ranks.size)
  @ranks.push(rank)
  @links.push(Links {})
  @root = if @root == nowhere { at } else { link(edit @links, @ranks, @root, at) }
}

// Removes the node at the end of the list, and returns its rank.
pub fn PairingHeap.remove_last(edit self) -> Rank<P> {
  require not @ranks.is_empty()
  claim identical(old @ranks, @ranks + [result])

  last = u32(@ranks.size - 1)
  if last == @root {
    @root = merge_children(edit @links, @ranks, last)
  } else {
    // Cutting walks along the node's siblings, and pairing them up is what pays for that walk.
    cut(edit @links, last)
    @release_children(@links[last].parent)
    @release_children(last)
  }

  @links.pop()
  @ranks.swap_remove(last)
}

// Lets `change` give a node an earlier rank.
pub inline fn PairingHeap.lower_rank(edit self, at: u32, change: fn(edit Rank<P>)) {
  change(edit @ranks[at])
  @check_against_parent(at)
}

// Lets `change` give a node any rank.
pub inline fn PairingHeap.change_rank(edit self, at: u32, change: fn(edit Rank<P>)) {
  change(edit @ranks[at])
  @check_against_parent(at)
  @release_children(at)
}

// If a node now comes before its parent, it leaves with all of its siblings. That costs no more
// than raising the parent would, and saves every link from keeping track of the sibling before it.
inline fn PairingHeap.check_against_parent(edit self, at: u32) {
  if at == @root { return }

  parent = @links[at].parent
  if @ranks[at].comes_before(@ranks[parent]) { @release_children(parent) }
}

// Takes all of a node's children from it, and joins them to the heap again at its root.
inline fn PairingHeap.release_children(edit self, parent: u32) {
  children = merge_children(edit @links, @ranks, parent)
  if children != nowhere { @root = link(edit @links, @ranks, children, @root) }
}

// Makes the later of two roots the first child of the earlier, and returns the earlier.
inline fn link<P: Ordered + Owned>(edit links: [Links], ranks: [Rank<P>], a: u32, b: u32) -> u32 {
  parent = if ranks[a].comes_before(ranks[b]) { a } else { b }
  child = a ^ b ^ parent
  links[child].next = replace(edit links[parent].child, child)
  links[child].parent = parent
  parent
}

// Takes a node that isn't a root out of its parent's list of children.
fn cut(edit links: [Links], at: u32) {
  Links { next, parent, .. } = links[at]
  var sibling = links[parent].child
  if sibling == at {
    links[parent].child = next
  } else {
    while links[sibling].next != at { sibling = links[sibling].next }
    links[sibling].next = next
  }
}

// Takes all of a node's children from it and joins them into one tree. Returns that tree's root, or
// `nowhere` if there were no children.
//
// The amortised logarithmic time depends on both passes and on their directions. They're loops
// because a node can have every other node as a child.
fn merge_children<P: Ordered + Owned>(edit links: [Links], ranks: [Rank<P>], parent: u32) -> u32 {
  require links.size == ranks.size

  var unpaired = replace(edit links[parent].child, nowhere)
  if unpaired == nowhere { return nowhere }

  // From first to last, link the children in pairs. Stack the pairs up by their `next` links.
  var stack = nowhere
  while unpaired != nowhere {
    var pair = unpaired
    partner = links[pair].next
    if partner == nowhere {
      unpaired = nowhere
    } else {
      unpaired = links[partner].next
      pair = link(edit links, ranks, pair, partner)
    }

    links[pair].next = stack
    stack = pair
  }

  // From last to first, link each pair to the tree of those after it.
  var root = stack
  stack = links[root].next
  while stack != nowhere {
    pair = stack
    stack = links[pair].next
    root = link(edit links, ranks, root, pair)
  }

  root
}
