// What `in_order` keeps track of between turns.
part of turns

spec fn are_awaited(awaited: [Set<Int>], done: [Int], waits: [(Int, Int)]) -> Bool {
  every at, others in awaited {
    every other: Int {
      others.has(other) == (waits.has((at, other)) and not done.has(other))
    }
  }
}

spec fn are_ready(heap: [Int], awaited: [Set<Int>], done: [Int]) -> Bool {
  is_heap(heap, (a, b) => a < b) and heap.all_distinct(at => at) and every at: Int {
    heap.has(at) == (0 <= at < awaited.size and awaited[at].is_empty() and not done.has(at))
  }
}
