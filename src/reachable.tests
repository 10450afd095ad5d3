// There are few enough positions and calls for a test to try every one. These walks check the
// solver, so they share no code with it.
import ./calls { Call, all_calls }
import ./dance
import ./floor { Floor }
import ./names { NamedCall, all_names }
import ./pairs { Who }

// Every name, for every group of dancers.
pub const every_call: List<NamedCall> =
  Who.all.flat_map(who => all_names.map(name => NamedCall { who, name }))

// A call, and the floor at its other end.
data Link { call: Call, floor: Floor }

fn links_from(floor: Floor) -> List<Link> {
  all_calls.filter_map(call => dance.after(floor, call).map(ended => Link { call, floor: ended }))
}

// Maps each floor that links lead to from home to the fewest calls on the way, nearest first.
fn walk_from_home(links_of: fn(Floor) -> List<Link>) -> Map<Floor, List<Call>> {
  var ways = Map<Floor, List<Call>>(), waiting = Deque.of([Floor.home()])
  ways[Floor.home()] = []
  while waiting.pop_front() is some(floor) {
    for link in links_of(floor) {
      if ways.has(link.floor) { continue }
      ways[link.floor] = (ways.get(floor) else panic("it was added before it waited")) + [link.call]
      waiting.push_back(link.floor)
    }
  }

  ways
}

// Maps each floor that calls can reach to the fewest calls that lead there from home.
pub fn ways_from_home() -> Map<Floor, List<Call>> { walk_from_home(links_from) }

pub fn reachable_floors() -> List<Floor> { ways_from_home().keys() }

// Maps each of those floors that has a way home to a shortest one, nearest first. This works
// backward from home, where the solver works forward.
pub fn ways_home() -> Map<Floor, List<Call>> {
  var links_back = Map<Floor, List<Link>>()
  _ = walk_from_home(floor => {
    links = links_from(floor)
    for link in links {
      links_back.get_or_insert(link.floor, []).push(Link { ..link, floor })
    }

    links
  })

  var ways = walk_from_home(floor => links_back.get(floor) else panic("a call led here"))
  for _, edit way in ways { way.reverse() }
  ways
}
