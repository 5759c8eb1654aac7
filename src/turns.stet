// Orders the positions of a list, some of which have to wait for others. graph's sorts won't do,
// since they move what's waited for ahead of other positions.
part proofs/turns

// Each pair in `waits` is a position and one that it waits for. The next turn always goes to the
// lowest remaining position that waits for none of those remaining.
pub fn in_order(count: Size, waits: [(Int, Int)]) -> List<Int> {
  proved require every (at, other) in waits { 0 <= at < count and 0 <= other < count }

  claim result.size == count, every at in result { 0 <= at < count }
  claim result.all_distinct(at => at), every at in 0..count { result.has(at) }
  claim takes_the_first_that_is_ready(result, waits)

  var awaited = List.filled(count, Set<Int>()), waiting_for = List.filled(count, List<Int>())
  for done, (at, other) in waits {
    invariant awaited.size == count and waiting_for.size == count
    invariant every a in 0..count {
      every b: Int {
        awaited[a].has(b) == waits[..done].has((a, b))
          and waiting_for[a].has(b) == waits[..done].has((b, a))
      }
    }

    awaited[at].add(other)
    waiting_for[other].push(at)
  }

  var ready = Heap<Int>(), order = List<Int>()
  for at in 0..count {
    invariant is_heap(ready.items(), is_lower) and ready.items().all_distinct(a => a)
    invariant every a: Int {
      ready.items().has(a) == (0 <= a < at and awaited[a].is_empty())
    }

    if awaited[at].is_empty() { ready.push(at, is_lower) }
  }

  loop {
    invariant awaited.size == count and are_awaited(awaited, order, waits)
    invariant are_ready(ready.items(), awaited, order)
    invariant order.all_distinct(at => at)
      and every at in order { 0 <= at < count and awaited[at].is_empty() }
    invariant takes_the_first_that_is_ready(order, waits)

    next = ready.pop(is_lower) else break
    spec before = order
    prove is_ready(next, order, waits)
    prove every lower in 0..next { order.has(lower) or not is_ready(lower, order, waits) }
    order.push(next)
    for done, at in waiting_for[next] {
      invariant awaited.size == count and every a in 0..count {
        every b: Int {
          awaited[a].has(b)
            == (waits.has((a, b))
              and not before.has(b)
              and not (b == next and waiting_for[next][..done].has(a)))
        }
      }

      invariant every a in order { awaited[a].is_empty() }
      invariant are_ready(ready.items(), awaited, order)

      if awaited[at].swap_remove(next) and awaited[at].is_empty() { ready.push(at, is_lower) }
    }
  }

  if order.size != count { panic("no position waits for itself, even through others") }
  proof pigeonhole_in_range(order, at => at, 0, count)
  order
}

fn is_lower(a: Int, b: Int) -> Bool { a < b }

spec fn is_ready(at: Int, done: [Int], waits: [(Int, Int)]) -> Bool {
  every (waiter, other) in waits { waiter != at or done.has(other) }
}

spec fn takes_the_first_that_is_ready(order: [Int], waits: [(Int, Int)]) -> Bool {
  every turn, at in order {
    is_ready(at, order[..turn], waits) and every lower in 0..at {
      order[..turn].has(lower) or not is_ready(lower, order[..turn], waits)
    }
  }
}
