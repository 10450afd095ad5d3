import ./diagrams { corner_box, floor_of }
import ./reachable { reachable_floors, ways_home }

fn way_in_words(start: Floor) -> Text? {
  way = try way_home(start)
  way.map(call => call.words()).join(", ")
}

expect way_in_words(Floor.home()) == ""
expect way_in_words(floor_of(corner_box)) == "allemande left, promenade"

test "each figure is hinted, where it's the shortest way" {
  set_time_limit(120s)
  var unhinted = Set.of(Figure.all)
  for floor, way in ways_home() {
    if way.first() is some(first) and unhinted.has(first.figure) {
      for call in way_home(floor) else panic("it has a way home") {
        unhinted.retain(figure => figure != call.figure)
      }
    }
  }

  // This only takes everyone to the opposite wall, and a promenade gets home from any wall.
  expect unhinted.keys() == [:right_and_left_grand]
}

test "every position has a way home, and the search finds the shortest" {
  set_time_limit(120s)
  ways = ways_home()
  expect ways.size == 65_024 and reachable_floors().all(floor => ways.has(floor))

  // A search is slow, so this tries one position at each distance.
  var samples = Map<Int, Floor>()
  for floor, way in ways { samples[way.size] = floor }
  for distance, floor in samples { expect way_home(floor)?.size == distance }
}
