// Spots and directions on the floor, which is a grid of four by four, seen from above.

// The cases go clockwise. North is the top of the screen.
pub table Direction | columns: Int | rows: Int | right: Direction | left: Direction
    | opposite: Direction {
  north | 0  | -1 | :east  | :west  | :south
  east  | 1  | 0  | :south | :north | :west
  south | 0  | 1  | :west  | :east  | :north
  west  | -1 | 0  | :north | :south | :east
}

pub fn Direction.is_parallel_to(self, other: Direction) -> Bool {
  self == other or self == other.opposite
}

// Turns by quarters to the right, or to the left if they're negative.
pub fn Direction.turned(self, quarters: i8) -> Direction {
  Direction.all[(Int(self) + quarters).floor_mod(4)]
}

pub const size = 4

pub type Coordinate = Int where 0 <= it < size

// Columns are counted from the west, and rows from the north.
pub data Spot { column: Coordinate, row: Coordinate }

pub fn Spot.is_central(self) -> Bool { @column is 1..=2 and @row is 1..=2 }

// Returns none at the edge of the floor.
pub fn Spot.next(self, direction: Direction) -> Spot? {
  Spot {
    column: try Coordinate.of(@column + direction.columns),
    row: try Coordinate.of(@row + direction.rows),
  }
}

// How far `other` lies in that direction. It's negative if it lies the opposite way.
pub fn Spot.distance_to(self, other: Spot, direction: Direction) -> Int {
  match direction {
    :north => @row - other.row
    :east => other.column - @column
    :south => other.row - @row
    :west => @column - other.column
  }
}

// The direction that leads most directly to `other`. On a diagonal, that's east or west.
pub fn Spot.direction_to(self, other: Spot) -> Direction {
  (east, south) = (@distance_to(other, :east), @distance_to(other, :south))
  if east.abs() >= south.abs() {
    return if east > 0 { :east } else { :west }
  }

  if south > 0 { :south } else { :north }
}

expect Spot { column: 1, row: 3 }.next(:north) == Spot { column: 1, row: 2 }
expect Spot { column: 1, row: 3 }.next(:south) is none

test "the next spot is one ahead, and to neither side" (spot: Spot, direction: Direction) {
  next = spot.next(direction) else return
  expect spot.distance_to(next, direction) == 1
  expect spot.distance_to(next, direction.opposite) == -1
  expect spot.distance_to(next, direction.left) == 0 and direction.left.right == direction
}
