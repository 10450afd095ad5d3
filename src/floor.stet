// Where the dancers stand, and which way they face.
//
// There are always eight places around the middle of the floor, with a dancer in each. A call can
// only exchange two dancers, reorder four, move everyone round, or change the shape that the places
// make. None of those can put two dancers on one spot, so no call can, including one that's added
// later.
import ./dancers { Dancer }
import ./grid { Direction, Spot }

// The shapes, with the numbers of their places. Two walls of the square step in to make the others.
//
//     square       wide         tall
//     . 5 4 .      . . . .      . 5 4 .
//     6 . . 3      6 5 4 3      . 6 3 .
//     7 . . 2      7 0 1 2      . 7 2 .
//     . 0 1 .      . . . .      . 0 1 .
pub type Shape = square | wide | tall

pub type Place = u8 where it < 8

table spot_at(shape: Shape, place: Place) -> Spot {
  :wide | 0 => Spot { column: 1, row: 2 }
  :wide | 1 => Spot { column: 2, row: 2 }
  :tall | 2 => Spot { column: 2, row: 2 }
  :tall | 3 => Spot { column: 2, row: 1 }
  :wide | 4 => Spot { column: 2, row: 1 }
  :wide | 5 => Spot { column: 1, row: 1 }
  :tall | 6 => Spot { column: 1, row: 1 }
  :tall | 7 => Spot { column: 1, row: 2 }
  _     | 0 => Spot { column: 1, row: 3 }
  _     | 1 => Spot { column: 2, row: 3 }
  _     | 2 => Spot { column: 3, row: 2 }
  _     | 3 => Spot { column: 3, row: 1 }
  _     | 4 => Spot { column: 2, row: 0 }
  _     | 5 => Spot { column: 1, row: 0 }
  _     | 6 => Spot { column: 0, row: 1 }
  _     | 7 => Spot { column: 0, row: 2 }
}

fn spots_in(shape: Shape) -> [Spot; 8] {
  var found = [spot_at(shape, 0); 8]
  for place in 1..8 { found[place] = spot_at(shape, Place(place)) }
  found
}

// A search asks where dancers are millions of times, so each shape has a lookup each way.
const spots: [[Spot; 8]; 3] = [spots_in(:square), spots_in(:wide), spots_in(:tall)]

const places_on_grid: [[[Place?; 4]; 4]; 3] = [
  [[none, 5, 4, none], [6, none, none, 3], [7, none, none, 2], [none, 0, 1, none]],
  [[none, none, none, none], [6, 5, 4, 3], [7, 0, 1, 2], [none, none, none, none]],
  [[none, 5, 4, none], [none, 6, 3, none], [none, 7, 2, none], [none, 0, 1, none]],
]

// In a square, each wall has two places. Walls are counted counterclockwise from the south one.
pub type Wall = u8 where it < 4

// The direction from a place's wall toward the middle.
pub table inward_from(place: Place) -> Direction {
  0..=1 => :north
  2..=3 => :west
  4..=5 => :south
  6..=7 => :east
}

// A number of places counterclockwise, or clockwise if it's negative.
pub type Shift = Int where -8 < it < 8

pub fn shifted(place: Place, shift: Shift) -> Place { Place((Int(place) + shift).floor_mod(8)) }

// One of four places that are next to each other, counted counterclockwise.
pub type Seat = Int where 0 <= it < 4

// For whoever is in each seat, the seat that they go to, and their quarter turns to the right.
pub data Move { to: [Seat; 4] = [0, 1, 2, 3], turns: [i8; 4] = [0; 4] }
  where every i in 0..4 {
    every j in 0..4 { i == j or to[i] != to[j] }
  }

fn seat_of(place: Place, first: Place) -> Seat? { Seat.of(shifted(place, -Int(first))) }

fn Move.place_after(self, first: Place, place: Place) -> Place {
  seat = seat_of(place, first) else return place
  shifted(first, @to[seat])
}

fn Move.turns_at(self, first: Place, place: Place) -> i8 {
  seat = seat_of(place, first) else return 0
  @turns[seat]
}

// Both arrays are in the order of `Dancer.all`.
pub type Floor { pub readonly shape: Shape, places: [Place; 8], facings: [Direction; 8] }
  claim every i in 0..8 {
    every j in 0..8 { i == j or @places[i] != @places[j] }
  }

// **No two dancers are on the same spot,** on any floor that the program can make.
pub proof fn nobody_shares_a_spot(floor: Floor, one: Dancer, other: Dancer) {
  claim one == other or floor.spot(one) != floor.spot(other)
}

pub fn Floor.home() -> Floor {
  Floor {
    shape: :square,
    places: [0, 1, 2, 3, 4, 5, 6, 7],
    facings: [:north, :north, :west, :west, :south, :south, :east, :east],
  }
}

pub fn Floor.is_home(self) -> Bool { self == Floor.home() }

pub fn Floor.place(self, dancer: Dancer) -> Place { @places[Int(dancer)] }

pub fn Floor.spot(self, dancer: Dancer) -> Spot { spots[Int(@shape)][@place(dancer)] }

pub fn Floor.facing(self, dancer: Dancer) -> Direction { @facings[Int(dancer)] }

pub fn Floor.dancer_at(self, spot: Spot) -> Dancer? {
  claim every dancer: Dancer { (result == some(dancer)) == (@spot(dancer) == spot) }

  place = try places_on_grid[Int(@shape)][spot.row][spot.column]
  @dancer_in(place)
}

pub fn Floor.dancer_in(self, place: Place) -> Dancer {
  claim never panics
  claim @place(result) == place

  proof pigeonhole_in_range(@places, taken => Int(taken), 0, 8)
  prove any taken in @places { Int(taken) == Int(place) }
  Dancer.all[@places.find(place) else panic("eight dancers fill the eight places")]
}

// Returns whoever is on the next spot in that direction.
pub fn Floor.neighbor(self, dancer: Dancer, direction: Direction) -> Dancer? {
  @dancer_at(try @spot(dancer).next(direction))
}

pub fn Floor.wall(self, dancer: Dancer) -> Wall { @place(dancer) / 2 }

// A wall's first place is the one on the left of those who face in, where the boy stands at home.
pub fn Floor.is_first_at_wall(self, dancer: Dancer) -> Bool { @place(dancer) % 2 == 0 }

// Returns whoever shares this dancer's wall.
pub fn Floor.other_at_wall(self, dancer: Dancer) -> Dancer { @dancer_in(@place(dancer) ^ 1) }

pub fn Floor.face(edit self, dancer: Dancer, direction: Direction) {
  @facings[Int(dancer)] = direction
}

pub fn Floor.exchange(edit self, one: Dancer, other: Dancer) { @places.swap(Int(one), Int(other)) }

pub fn Floor.move_round(edit self, shift: Shift) {
  var moved = @places
  for at, place in @places { moved[at] = shifted(place, shift) }
  @places = moved
}

// Moves the dancers in the four places that run counterclockwise from `first`.
pub fn Floor.move_four(edit self, first: Place, move: Move) {
  claim @shape == old @shape
  claim every dancer: Dancer {
    @place(dancer) == move.place_after(first, (old self).place(dancer))
      and @facing(dancer)
        == (old self).facing(dancer).turned(move.turns_at(first, (old self).place(dancer)))
  }

  var moved = @places, turned = @facings
  for at, place in @places {
    moved[at] = move.place_after(first, place)
    turned[at] = @facings[at].turned(move.turns_at(first, place))
  }

  @places = moved
  @facings = turned
}

pub fn Floor.reshape(edit self, shape: Shape) { @shape = shape }

table arrow(direction: Direction) -> Str {
  :north => "^"
  :east  => ">"
  :south => "v"
  :west  => "<"
}

// Draws the floor in plain text, with a line for each row of the grid.
pub fn Floor.diagram(self) -> List<Text> {
  var lines = List<Text>()
  for row in 0..grid.size {
    var line = ""
    for column in 0..grid.size {
      line += match @dancer_at(Spot { column, row }) {
        some(dancer) => "{dancer.letter}{arrow(@facing(dancer))} "
        none => ".  "
      }
    }

    lines.push(line.trim_end())
  }

  lines
}
