// There are few enough positions for a test to try every one.
import ./calls { all_calls }
import ./dance
import ./floor { Floor }

// Maps each floor that calls can reach from home to the floors that are one call before it.
pub fn reachable_floors() -> Map<Floor, List<Floor>> {
  var sources = Map<Floor, List<Floor>>(), waiting: List<Floor> = [Floor.home()]
  sources[Floor.home()] = []
  while waiting.pop() is some(from) {
    for call in all_calls {
      to = dance.after(from, call) else continue
      if not sources.has(to) { waiting.push(to) }
      sources.get_or_insert(to, []).push(from)
    }
  }

  sources
}
