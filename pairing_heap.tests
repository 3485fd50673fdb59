import random

fn PairingHeap.children(self, parent: u32) -> List<u32> {
  var children = List<u32>(), at = @nodes[parent].child
  while at != nowhere {
    if children.size == @nodes.size { panic("the children of {parent} form a cycle") }
    children.push(at)
    at = @nodes[at].next
  }

  children
}

// Whether the nodes form one tree that has each of them once, with every child after its parent and
// every `previous` link right.
fn is_well_formed(heap: PairingHeap<Int>) -> Bool {
  nodes = heap.nodes
  if heap.root == nowhere { return nodes.is_empty() }
  if nodes[heap.root].next != nowhere or nodes[heap.root].previous != nowhere { return false }

  var reached = Set.of([heap.root]), waiting: List<u32> = [heap.root]
  while waiting.pop() is some(parent) {
    var previous = parent
    for child in heap.children(parent) {
      if reached.has(child) or nodes[child].previous != previous { return false }
      if rank(nodes[child]) <= rank(nodes[parent]) { return false }
      reached.add(child)
      waiting.push(child)
      previous = child
    }
  }

  reached.size == nodes.size
}

fn rank(node: Node<Int>) -> (Int, Int) { (node.priority, node.arrival) }

// With so few priorities, many nodes tie.
type Priority = Int where 0 <= it <= 5

// A u8 picks one of the nodes.
type Step = push(Priority) | remove_first | remove(u8) | set_priority(u8, Priority)

test "every step leaves one ordered tree, with each node where a Map would have it" (
  start: List<Priority>,
  steps: List<Step>,
) {
  var heap = PairingHeap<Int>.new(), ranks = List<(Int, Int)>()
  for step in start.map(priority => Step.push(priority)) + steps {
    match step {
      :push(priority) => {
        ranks.push((priority, heap.next_arrival))
        heap.push(priority)
      }
      :remove_first => if heap.first() is some(at) {
        expect ranks[at] == ranks.min()
        expect heap.remove(at) == ranks.swap_remove(at).0
      }
      :remove(pick) => if not ranks.is_empty() {
        at = u32(Int(pick) % ranks.size)
        expect heap.remove(at) == ranks.swap_remove(at).0
      }
      :set_priority(pick, priority) => if not ranks.is_empty() {
        at = u32(Int(pick) % ranks.size)
        heap.set_priority(at, priority)
        ranks[at].0 = priority
      }
    }

    expect is_well_formed(heap)
    expect heap.nodes.map(rank) == ranks
  }
}

type Pattern = rising | falling | tied | zigzag | scattered

fn Pattern.priority(self, time: Int, edit rng: random.Rng) -> Int {
  match self {
    :rising => time
    :falling => -time
    :tied => 0
    :zigzag => if time % 2 == 0 { time } else { -time }
    :scattered => rng.below(1_000_000)
  }
}

type Target = first | start_of_list | any_node

fn Target.position(self, heap: PairingHeap<Int>, edit rng: random.Rng) -> u32 {
  match self {
    :first => heap.root
    :start_of_list => 0
    :any_node => u32(rng.below(heap.nodes.size))
  }
}

// The heap's only loops are over the children of a node that's removed or given a higher number, so
// counting those children measures its work without a clock. The limit is the leading term in
// the usual analysis of a pairing heap. Scattered priorities come to about 1.14 * log2(size).
test "a long run of calls visits at most 2 * log2(size) children for each" {
  log_size = 12
  size = 1 << log_size
  pattern = each(Pattern.all)
  target = each(Target.all)

  var heap = PairingHeap<Int>.new(), rng = random.new(1), visited = 0
  for time in 0..size { heap.push(pattern.priority(time, edit rng)) }

  for time in size..2 * size {
    at = target.position(heap, edit rng)
    priority = pattern.priority(time, edit rng)
    if priority > heap.priority_at(at) { visited += heap.children(at).size }
    heap.set_priority(at, priority)
  }

  expect is_well_formed(heap)

  for _ in 0..size {
    at = target.position(heap, edit rng)
    visited += heap.children(at).size
    _ = heap.remove(at)
  }

  calls = 2 * size
  expect visited <= calls * 2 * log_size
}
