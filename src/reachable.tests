// There are few enough positions for a test to try every one.
import ./calls { Call, all_calls }
import ./dance
import ./floor { Floor }

// Maps each floor that calls can reach from home to the floors that are one call before it.
pub fn reachable_floors() -> Map<Floor, List<Floor>> {
  var sources = Map<Floor, List<Floor>>(), waiting: List<Floor> = [Floor.home()]
  sources[Floor.home()] = []
  while waiting.pop() is some(from) {
    for call in all_calls {
      to = dance.after(from, call) else continue
      if not sources.has(to) { waiting.push(to) }
      sources.get_or_insert(to, []).push(from)
    }
  }

  sources
}

// Maps each of those floors that has a way home to a shortest one. This works backward from home,
// where the solver works forward.
pub fn ways_home() -> Map<Floor, List<Call>> {
  sources = reachable_floors()
  var ways = Map<Floor, List<Call>>(), waiting = Deque.of([Floor.home()])
  ways[Floor.home()] = []
  while waiting.pop_front() is some(to) {
    for from in sources.get(to) else panic("it was reached") {
      if ways.has(from) { continue }
      first =
        all_calls.first_where(call => dance.after(from, call) == to) else panic("a call led here")
      ways[from] = [first] + (ways.get(to) else panic("it was added before it waited"))
      waiting.push_back(from)
    }
  }

  ways
}

// Maps each floor that calls can reach to the fewest calls that lead there from home.
pub fn ways_from_home() -> Map<Floor, List<Call>> {
  var ways = Map<Floor, List<Call>>(), waiting = Deque.of([Floor.home()])
  ways[Floor.home()] = []
  while waiting.pop_front() is some(from) {
    for call in all_calls {
      to = dance.after(from, call) else continue
      if ways.has(to) { continue }
      ways[to] = (ways.get(from) else panic("it was added before it waited")) + [call]
      waiting.push_back(to)
    }
  }

  ways
}
