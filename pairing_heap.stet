// A pairing heap of priorities, ordered by priority and then by arrival.
//
// The heap is one tree, in which no node comes before its parent. Its nodes fill a list with no
// gaps, and link to each other by position. A new node goes at the end of the list, and removing a
// node moves the last one into its place. A Map treats its entries in the same way, so a Map that's
// changed in step with the heap has each entry at the same position as its node.

// Stands for a link to no node. It's never a position, since a Map has at most 2^32 - 1 entries.
const nowhere: u32 = 0xffff_ffff

type Node<P: Ordered + Owned> {
  priority: P,
  arrival: Int,
  child: u32 = nowhere,  // The first child. The others follow it by `next`.
  next: u32 = nowhere,
  previous: u32 = nowhere,  // The sibling before this node, or the parent of a first child.
}

pub type PairingHeap<P: Ordered + Owned> { nodes: List<Node<P>>, root: u32, next_arrival: Int }
  claim every node in @nodes { node.arrival < @next_arrival }

pub fn PairingHeap.new() -> PairingHeap<P> {
  claim result.size() == 0

  PairingHeap { nodes: [], root: nowhere, next_arrival: 0 }
}

// Returns the position of the node that comes before all the others.
pub fn PairingHeap.first(self) -> u32? {
  if @root == nowhere { none } else { @root }
}

pub fn PairingHeap.priority_at(self, at: u32) -> read P { @nodes[at].priority }

// Adds a node at the end of the list, as the latest arrival.
pub fn PairingHeap.push(edit self, take priority: P) {
  require @nodes.size < nowhere
  claim @size() == (old self).size() + 1
  claim identical(@rank_at(@size() - 1).priority, old priority)
  claim every other in 0..@size() - 1 {
    identical(@rank_at(other), (old self).rank_at(other))
      and @rank_at(other).arrival < @rank_at(@size() - 1).arrival
  }

  at = u32(@nodes.size)
  @nodes.push(Node { priority, arrival: @next_arrival })
  @next_arrival += 1
  @root = meld(edit @nodes, @root, at)
}

// Changes a node's priority. It keeps its arrival and its position.
pub fn PairingHeap.set_priority(edit self, at: u32, take priority: P) {
  claim @size() == (old self).size()
  claim identical(@rank_at(at), Rank { ..(old self).rank_at(at), priority: old priority })
  claim every other in 0..@size() {
    other == at or identical(@rank_at(other), (old self).rank_at(other))
  }

  previous = replace(edit @nodes[at].priority, priority)
  if previous < @nodes[at].priority {
    // The node still comes after its parent, but may no longer come before its children.
    children = merge_children(edit @nodes, at)
    @root = meld(edit @nodes, @root, children)
  } else if @nodes[at].priority < previous and at != @root {
    // The node still comes before its children, but may no longer come after its parent.
    cut(edit @nodes, at)
    @root = link(edit @nodes, @root, at)
  }
}

// Removes a node and returns its priority. The list's last node moves into its place.
pub fn PairingHeap.remove(edit self, at: u32) -> P {
  claim @size() == (old self).size() - 1
  claim identical(result, (old self).rank_at(at).priority)
  claim every other in 0..@size() {
    identical(@rank_at(other), (old self).rank_at(if other == at { @size() } else { other }))
  }

  children = merge_children(edit @nodes, at)
  if at == @root {
    @root = children
  } else {
    cut(edit @nodes, at)
    @root = meld(edit @nodes, @root, children)
  }

  last = u32(@nodes.size - 1)
  if at != last {
    redirect_links(edit @nodes, last, at)
    if @root == last { @root = at }
  }

  node = @nodes.swap_remove(at)
  take node.priority
}

fn Node.comes_before(self, other: Node<P>) -> Bool {
  @priority < other.priority or (@priority == other.priority and @arrival < other.arrival)
}

// Changes whichever of `child` and `next` leads to `source`.
fn Node.replace_link(edit self, source: u32, target: u32) {
  if @child == source { @child = target } else { @next = target }
}

// Joins two trees, either of which may be `nowhere`, and returns the root of the result.
fn meld<P: Ordered + Owned>(edit nodes: [Node<P>], a: u32, b: u32) -> u32 {
  if a == nowhere { b } else if b == nowhere { a } else { link(edit nodes, a, b) }
}

// Makes the later of two roots the first child of the earlier, and returns the earlier. That one
// keeps its `next` and `previous`, whatever they were.
fn link<P: Ordered + Owned>(edit nodes: [Node<P>], a: u32, b: u32) -> u32 {
  claim same_ranks(old nodes, nodes)

  (parent, child) = if nodes[a].comes_before(nodes[b]) { (a, b) } else { (b, a) }
  sibling = nodes[parent].child
  nodes[parent].child = child
  nodes[child].previous = parent
  nodes[child].next = sibling
  if sibling != nowhere { nodes[sibling].previous = child }
  parent
}

// Takes a node that isn't a root away from its parent and siblings. It keeps its children.
fn cut<P: Ordered + Owned>(edit nodes: [Node<P>], at: u32) {
  claim same_ranks(old nodes, nodes)

  previous = replace(edit nodes[at].previous, nowhere)
  next = replace(edit nodes[at].next, nowhere)
  nodes[previous].replace_link(at, next)
  if next != nowhere { nodes[next].previous = previous }
}

// Takes all of a node's children from it and joins them into one tree. Returns that tree's root, or
// `nowhere` if there were no children.
//
// The amortised logarithmic time depends on both passes and on their directions. They're loops
// because a node can have every other node as a child.
fn merge_children<P: Ordered + Owned>(edit nodes: [Node<P>], parent: u32) -> u32 {
  claim same_ranks(old nodes, nodes)

  var unpaired = replace(edit nodes[parent].child, nowhere)
  if unpaired == nowhere { return nowhere }

  // From first to last, link the children in pairs. Stack the pairs up by their `next` links.
  var stack = nowhere
  while unpaired != nowhere {
    var pair = unpaired
    partner = nodes[pair].next
    if partner == nowhere {
      unpaired = nowhere
    } else {
      unpaired = nodes[partner].next
      pair = link(edit nodes, pair, partner)
    }

    nodes[pair].next = stack
    stack = pair
  }

  // From last to first, link each pair to the tree of those after it.
  var root = stack
  stack = nodes[root].next
  while stack != nowhere {
    pair = stack
    stack = nodes[pair].next
    root = link(edit nodes, root, pair)
  }

  nodes[root].next = nowhere
  nodes[root].previous = nowhere
  root
}

// Points every link to the node at `source` to `target`, where that node is about to move.
fn redirect_links<P: Ordered + Owned>(edit nodes: [Node<P>], source: u32, target: u32) {
  claim same_ranks(old nodes, nodes)

  Node { child, next, previous, .. } = nodes[source]
  if child != nowhere { nodes[child].previous = target }
  if next != nowhere { nodes[next].previous = target }
  if previous != nowhere { nodes[previous].replace_link(source, target) }
}

// The claims above are written in these terms.

// What decides a node's turn to leave.
pub data Rank<P> { priority: P, arrival: Int }

pub spec fn PairingHeap.size(self) -> Int { @nodes.size }

pub spec fn PairingHeap.rank_at(self, at: Int) -> Rank<P> {
  require 0 <= at < @size()

  Rank { priority: @nodes[at].priority, arrival: @nodes[at].arrival }
}

// Whether nothing but links has changed.
spec fn same_ranks<P: Ordered + Owned>(before: [Node<P>], after: [Node<P>]) -> Bool {
  after.size == before.size and every at in 0..before.size {
    identical(after[at].priority, before[at].priority) and after[at].arrival == before[at].arrival
  }
}
