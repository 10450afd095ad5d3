// Finds the shortest way home.
import ./calls { Call, Figure, all_calls }
import ./dance
import ./floor { Floor }
import ./sequence { Sequence, danced }

part solver_proof

// Whether every way home from `start` takes at least that many calls.
pub spec fn takes_at_least(start: Floor, count: Int) -> Bool {
  every way: List<Call> {
    if way.size < count { danced(start, way) != some(Floor.home()) }
  }
}

// Searches breadth first. Returns none if no calls lead home, which isn't so of any floor that
// calls can reach.
pub fn way_home(start: Floor) -> List<Call>? {
  claim if result is some(way) { danced(start, way) == some(Floor.home()) }

  // **No way home is shorter, and none is missed.**
  claim if result is some(way) { takes_at_least(start, way.size) }
  claim if result is none {
    every way: List<Call> { danced(start, way) != some(Floor.home()) }
  }

  if start.is_home() { return some([]) }
  var seen = Set.of([start]), waiting = Deque<Sequence>()
  waiting.push_back(Sequence.new(start))
  spec var depths = SpecMap<Floor, Int>().with_entry(start, 0)
  spec var level = 0
  while waiting.pop_front() is some(so_far) {
    invariant every floor: Floor { seen.has(floor) == depths.has(floor) }

    // Every floor that has been seen is explored or waiting, and the nearest are first in line.
    invariant is_between_floors(start, depths, level, waiting.items())

    proof taking_first(start, depths, level, so_far, waiting.items())
    for at, call in all_calls {
      invariant every floor: Floor { seen.has(floor) == depths.has(floor) }

      // The same is so of all but this floor, which has been explored as far as this call.
      invariant is_trying(depths, so_far, at, waiting.items())

      longer = so_far.followed_by(call) else continue
      if longer.floor.is_home() {
        proof nothing_is_shorter(depths, so_far, at, waiting.items())
        return longer.calls
      }

      if seen.has(longer.floor) { continue }
      proof adding(depths, so_far, at, waiting.items(), longer)
      spec depths = depths.with_entry(longer.floor, longer.calls.size)
      seen.add(longer.floor)
      waiting.push_back(longer)
    }

    proof finishing(depths, so_far, waiting.items())
    spec level = so_far.calls.size
  }

  proof nothing_is_left(start, depths, level)
  none
}
