// Finds the shortest way home.
import ./calls { Call, all_calls }
import ./floor { Floor }
import ./sequence { Sequence, danced }

// Searches breadth first. Returns none if no calls lead home, which isn't so of any floor that
// calls can reach.
pub fn way_home(start: Floor) -> List<Call>? {
  claim if result is some(way) { danced(start, way) == some(Floor.home()) }

  if start.is_home() { return some([]) }
  var seen = Set.of([start]), waiting = Deque<Sequence>()
  waiting.push_back(Sequence.new(start))
  while waiting.pop_front() is some(so_far) {
    invariant every sequence in waiting { sequence.start == start }

    for call in all_calls {
      longer = so_far.followed_by(call) else continue
      if longer.floor.is_home() { return longer.calls }
      if seen.has(longer.floor) { continue }
      seen.add(longer.floor)
      waiting.push_back(longer)
    }
  }

  none
}
