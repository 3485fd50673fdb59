fn PairingHeap.children(self, parent: u32) -> List<u32> {
  var children = List<u32>(), at = @nodes[parent].child
  while at != nowhere {
    if children.size == @nodes.size { panic("the children of {parent} form a cycle") }
    children.push(at)
    at = @nodes[at].next
  }

  children
}

// Whether the nodes form one tree that has each of them once, with every child after its parent and
// every `previous` link right.
fn is_well_formed(heap: PairingHeap<Int>) -> Bool {
  nodes = heap.nodes
  if heap.root == nowhere { return nodes.is_empty() }
  if nodes[heap.root].next != nowhere or nodes[heap.root].previous != nowhere { return false }

  var reached = Set.of([heap.root]), waiting: List<u32> = [heap.root]
  while waiting.pop() is some(parent) {
    var previous = parent
    for child in heap.children(parent) {
      if reached.has(child) or nodes[child].previous != previous { return false }
      if rank(nodes[child]) <= rank(nodes[parent]) { return false }
      reached.add(child)
      waiting.push(child)
      previous = child
    }
  }

  reached.size == nodes.size
}

fn rank(node: Node<Int>) -> (Int, Int) { (node.priority, node.arrival) }

// With so few priorities, many nodes tie.
type Priority = Int where 0 <= it <= 5

// A u8 picks one of the nodes.
type Step = push(Priority) | remove_first | remove(u8) | set_priority(u8, Priority)

test "every step leaves one ordered tree, with each node where a Map would have it" (
  start: List<Priority>,
  steps: List<Step>,
) {
  var heap = PairingHeap<Int>.new(), ranks = List<(Int, Int)>()
  for step in start.map(priority => Step.push(priority)) + steps {
    match step {
      :push(priority) => {
        ranks.push((priority, heap.next_arrival))
        heap.push(priority)
      }
      :remove_first => if heap.first() is some(at) {
        expect ranks[at] == ranks.min()
        expect heap.remove(at) == ranks.swap_remove(at).0
      }
      :remove(pick) => if not ranks.is_empty() {
        at = u32(Int(pick) % ranks.size)
        expect heap.remove(at) == ranks.swap_remove(at).0
      }
      :set_priority(pick, priority) => if not ranks.is_empty() {
        at = u32(Int(pick) % ranks.size)
        heap.set_priority(at, priority)
        ranks[at].0 = priority
      }
    }

    expect is_well_formed(heap)
    expect heap.nodes.map(rank) == ranks
  }
}
