import random
import ./test/helpers/patterns { Pattern }

fn PairingHeap.children(self, parent: u32) -> List<u32> {
  var children = List<u32>(), at = @links[parent].child
  while at != nowhere {
    if children.size == @links.size { panic("the children of {parent} form a cycle") }
    children.push(at)
    at = @links[at].next
  }

  children
}

// Whether the nodes form one tree that has each of them once, with every child after its parent and
// every `parent` link right.
fn is_well_formed(heap: PairingHeap<Int>) -> Bool {
  if heap.links.size != heap.ranks.size { return false }
  if heap.root == nowhere { return heap.links.is_empty() }

  var reached = Set.of([heap.root]), waiting: List<u32> = [heap.root]
  while waiting.pop() is some(parent) {
    for child in heap.children(parent) {
      if reached.has(child) or heap.links[child].parent != parent { return false }
      if pair_of(heap.ranks[child]) <= pair_of(heap.ranks[parent]) { return false }
      reached.add(child)
      waiting.push(child)
    }
  }

  reached.size == heap.links.size
}

fn pair_of(rank: Rank<Int>) -> (Int, Int) { (rank.priority, rank.arrival) }

fn PairingHeap.set_priority(edit self, at: u32, take priority: P) {
  if priority < @ranks[at].priority {
    @lower_rank(at, (edit rank) => swap(edit rank.priority, edit priority))
  } else {
    @change_rank(at, (edit rank) => swap(edit rank.priority, edit priority))
  }
}

// With so few priorities, many nodes tie.
type Priority = Int where 0 <= it <= 5

// A u8 picks one of the nodes.
type Step =
  | push(Priority)
  | remove_last
  | replace_first(Priority)
  | replace(u8, Priority)
  | set_priority(u8, Priority)

test "every step leaves one ordered tree, with each rank in its place" (
  start: List<Priority>,
  steps: List<Step>,
) {
  var heap = PairingHeap<Int>.new(), ranks = List<Rank<Int>>()
  for arrival, step in start.map(priority => Step.push(priority)) + steps {
    match step {
      :push(priority) => {
        ranks.push(Rank { priority, arrival })
        heap.push(Rank { priority, arrival })
      }
      :remove_last => if ranks.pop() is some(last) { expect heap.remove_last() == last }
      :replace_first(priority) => if heap.first() is some(at) {
        expect pair_of(ranks[at]) == ranks.map(pair_of).min()
        ranks[at] = Rank { priority, arrival }
        heap.change_rank(at, (edit rank) => { rank = ranks[at] })
      }
      :replace(pick, priority) => if not ranks.is_empty() {
        at = u32(Int(pick) % ranks.size)
        ranks[at] = Rank { priority, arrival }
        heap.change_rank(at, (edit rank) => { rank = ranks[at] })
      }
      :set_priority(pick, priority) => if not ranks.is_empty() {
        at = u32(Int(pick) % ranks.size)
        heap.set_priority(at, priority)
        ranks[at].priority = priority
      }
    }

    expect is_well_formed(heap)
    expect heap.ranks == ranks
  }
}

type Target = first | start_of_list | any_node

fn Target.position(self, heap: PairingHeap<Int>, edit rng: random.Rng) -> u32 {
  match self {
    :first => heap.root
    :start_of_list => 0
    :any_node => u32(rng.below(heap.ranks.size))
  }
}

// The heap's only loops are over lists of children, so counting those measures its work without a
// clock. These two functions make a call, and return how many children it visits.

fn counted_change(edit heap: PairingHeap<Int>, at: u32, changed: Rank<Int>) -> Int {
  if not changed.comes_before(heap.ranks[at]) {
    visited = heap.children(at).size
    heap.change_rank(at, (edit rank) => { rank = changed })
    return visited
  }

  parent = heap.links[at].parent
  passes_parent = at != heap.root and changed.comes_before(heap.ranks[parent])
  visited = if passes_parent { heap.children(parent).size } else { 0 }
  heap.lower_rank(at, (edit rank) => { rank = changed })
  visited
}

// Moves the last rank into the place of the one at `at`.
fn counted_removal(edit heap: PairingHeap<Int>, at: u32) -> Int {
  last = u32(heap.ranks.size - 1)
  var visited = heap.children(last).size
  if last != heap.root { visited += heap.children(heap.links[last].parent).size }
  moving = heap.remove_last()
  if at == last { visited } else { visited + counted_change(edit heap, at, moving) }
}

// The limit is the leading term in the usual analysis of a pairing heap.
test "a long run of calls visits at most 2 * log2(size) children for each" {
  log_size = 12
  size = 1 << log_size
  pattern = each(Pattern.all)
  target = each(Target.all)

  var heap = PairingHeap<Int>.new(), rng = random.new(1), visited = 0
  for time in 0..size {
    heap.push(Rank { priority: pattern.priority(time, edit rng), arrival: time })
  }

  for time in size..2 * size {
    at = target.position(heap, edit rng)
    priority = pattern.priority(time, edit rng)
    changed = Rank { priority, arrival: heap.ranks[at].arrival }
    visited += counted_change(edit heap, at, changed)
  }

  expect is_well_formed(heap)

  for _ in 0..size {
    at = target.position(heap, edit rng)
    visited += counted_removal(edit heap, at)
  }

  calls = 2 * size
  expect visited <= calls * 2 * log_size
}
