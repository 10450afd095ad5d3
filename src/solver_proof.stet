// Why the search misses no way home, and finds the shortest. None of this is run.
//
// Each floor that has been seen has a depth, the number of calls that first reached it. It's either
// waiting, or explored: every call from it leads to a floor that's at most one deeper. The queue is
// in order of depth, so all the floors that are shallower than its first have been explored.
part of solver

spec fn is_followed(depths: SpecMap<Floor, Int>, floor: Floor, call: Call) -> Bool {
  next = dance.after(floor, call) else return true
  depths.get(next) is some(depth) and depth <= (depths.get(floor) else 0) + 1
}

spec fn is_explored(depths: SpecMap<Floor, Int>, floor: Floor) -> Bool {
  every call: Call { is_followed(depths, floor, call) }
}

spec fn is_waiting(queue: [Sequence], floor: Floor) -> Bool {
  any i in 0..queue.size { queue[i].floor == floor }
}

// The search has got as far as the floors at this level, and hasn't seen home.
spec fn is_in_order(
  start: Floor,
  depths: SpecMap<Floor, Int>,
  level: Int,
  queue: [Sequence],
) -> Bool {
  depths.get(start) == some(0)
    and not depths.has(Floor.home())
    and (every floor: Floor {
      if depths.get(floor) is some(depth) { depth <= level + 1 }
    })
    and (every i in 0..queue.size {
      queue[i].start == start
        and queue[i].calls.size >= level
        and depths.get(queue[i].floor) == some(queue[i].calls.size)
    })
    and every i in 0..queue.size {
      every j in i..queue.size { queue[i].calls.size <= queue[j].calls.size }
    }
}

spec fn is_between_floors(
  start: Floor,
  depths: SpecMap<Floor, Int>,
  level: Int,
  queue: [Sequence],
) -> Bool {
  opaque
  is_in_order(start, depths, level, queue) and every floor: Floor {
    if depths.has(floor) { is_explored(depths, floor) or is_waiting(queue, floor) }
  }
}

// `so_far` has left the queue, and that many calls have been tried after it.
spec fn is_trying(
  depths: SpecMap<Floor, Int>,
  so_far: Sequence,
  tried: Int,
  queue: [Sequence],
) -> Bool {
  opaque
  is_in_order(so_far.start, depths, so_far.calls.size, queue)
    and depths.get(so_far.floor) == some(so_far.calls.size)
    and (every call: Call {
      if index_of(call) < tried { is_followed(depths, so_far.floor, call) }
    })
    and every floor: Floor {
      if depths.has(floor) and floor != so_far.floor {
        is_explored(depths, floor) or is_waiting(queue, floor)
      }
    }
}

spec fn index_of(call: Call) -> Int { Int(call.who) * Figure.all.size + Int(call.figure) }

proof fn every_call_is_listed(call: Call) {
  claim 0 <= index_of(call) < all_calls.size and all_calls[index_of(call)] == call
}

proof fn taking_first(
  start: Floor,
  depths: SpecMap<Floor, Int>,
  level: Int,
  first: Sequence,
  rest: [Sequence],
) {
  require is_between_floors(start, depths, level, [first] + rest)
  claim first.start == start and is_trying(depths, first, 0, rest)
}

proof fn adding(
  depths: SpecMap<Floor, Int>,
  so_far: Sequence,
  at: Int,
  queue: [Sequence],
  longer: Sequence,
) {
  require 0 <= at < all_calls.size, is_trying(depths, so_far, at, queue)
  require dance.after(so_far.floor, all_calls[at]) == some(longer.floor)
  require longer.start == so_far.start and longer.calls.size == so_far.calls.size + 1
  require not depths.has(longer.floor) and longer.floor != Floor.home()
  claim is_trying(
    depths.with_entry(longer.floor, longer.calls.size),
    so_far,
    at + 1,
    queue + [longer],
  )

  spec deeper = depths.with_entry(longer.floor, longer.calls.size)
  spec grown = queue + [longer]
  prove every call: Call {
    if index_of(call) == at { all_calls[at] == call }
  } by {
    every_call_is_listed(call)
  }

  prove is_in_order(so_far.start, deeper, so_far.calls.size, grown)
  prove every floor: Floor {
    if depths.has(floor) and is_explored(depths, floor) { is_explored(deeper, floor) }
  }

  prove every i in 0..queue.size { grown[i].floor == queue[i].floor }
  prove every floor: Floor {
    if is_waiting(queue, floor) { is_waiting(grown, floor) }
  }

  prove grown[queue.size].floor == longer.floor
  prove is_waiting(grown, longer.floor)
}

proof fn finishing(depths: SpecMap<Floor, Int>, so_far: Sequence, queue: [Sequence]) {
  require is_trying(depths, so_far, all_calls.size, queue)
  claim is_between_floors(so_far.start, depths, so_far.calls.size, queue)
}

// If the floors above some level have been explored, no way that's as short leaves the seen floors.
proof fn stays_among_seen(start: Floor, depths: SpecMap<Floor, Int>, level: Int, way: [Call]) {
  require depths.get(start) == some(0)
  require every floor: Floor {
    if depths.get(floor) is some(depth) and depth < level { is_explored(depths, floor) }
  }

  claim if way.size <= level and danced(start, way) is some(ended) {
    depths.get(ended) is some(depth) and depth <= way.size
  }

  if way.size > 0 { stays_among_seen(start, depths, level, way[..way.size - 1]) }
}

proof fn nothing_is_shorter(
  depths: SpecMap<Floor, Int>,
  so_far: Sequence,
  at: Int,
  queue: [Sequence],
) {
  require is_trying(depths, so_far, at, queue)
  claim takes_at_least(so_far.start, so_far.calls.size + 1)

  prove every way: List<Call> {
    if way.size <= so_far.calls.size { danced(so_far.start, way) != some(Floor.home()) }
  } by {
    stays_among_seen(so_far.start, depths, so_far.calls.size, way)
  }
}

proof fn nothing_is_left(start: Floor, depths: SpecMap<Floor, Int>, level: Int) {
  require is_between_floors(start, depths, level, [])
  claim every way: List<Call> { danced(start, way) != some(Floor.home()) } by {
    stays_among_seen(start, depths, way.size, way)
  }
}
