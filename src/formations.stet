// How the dancers stand as a whole set.
import ./dancers { Dancer }
import ./floor { Floor, inward_from }
import ./grid { Direction }

// Whether a dancer faces straight away from the wall that their place belongs to.
pub fn faces_in(floor: Floor, dancer: Dancer) -> Bool {
  floor.facing(dancer) == inward_from(floor.place(dancer))
}

// Whether more of the floor lies in that direction from a dancer than in the opposite one.
pub fn is_middle_toward(floor: Floor, dancer: Dancer, direction: Direction) -> Bool {
  floor.spot(dancer).next(direction) is some(next) and next.next(direction) is not none
}

pub fn faces_middle(floor: Floor, dancer: Dancer) -> Bool {
  is_middle_toward(floor, dancer, floor.facing(dancer))
}

// Whether a dancer in a square or in lines has their back to the rest of the set.
pub fn faces_out(floor: Floor, dancer: Dancer) -> Bool {
  if floor.shape is not :square { return not faces_middle(floor, dancer) }
  floor.facing(dancer) == inward_from(floor.place(dancer)).opposite
}

// Whether a dancer faces the long way of a floor that's wide or tall.
pub fn faces_lengthwise(floor: Floor, dancer: Dancer) -> Bool {
  floor.facing(dancer).is_parallel_to(if floor.shape is :wide { :east } else { :north })
}

// Whether the dancers are shoulder to shoulder in two rows of four.
pub fn is_in_lines(floor: Floor) -> Bool {
  floor.shape is not :square and not Dancer.all.any(dancer => faces_lengthwise(floor, dancer))
}

// Whether they're in lines in which each dancer faces the other way from their neighbors.
pub fn is_in_waves(floor: Floor) -> Bool {
  is_in_lines(floor) and Dancer.all.all(dancer => count_alike_beside(floor, dancer) == 0)
}

// Whether each line is two couples who face opposite ways.
pub fn is_in_two_faced_lines(floor: Floor) -> Bool {
  is_in_lines(floor) and Dancer.all.all(dancer => count_alike_beside(floor, dancer) == 1)
}

// How many of those at a dancer's two shoulders face the same way.
fn count_alike_beside(floor: Floor, dancer: Dancer) -> Int {
  facing = floor.facing(dancer)
  [facing.left, facing.right].count(
    side => floor.neighbor(dancer, side) is some(other) and floor.facing(other) == facing
  )
}

// Whether each outside couple is face to face with an inside couple.
pub fn is_in_eight_chain(floor: Floor) -> Bool {
  floor.shape is not :square
    and Dancer.all.all(
      dancer => faces_lengthwise(floor, dancer)
        and faces_middle(floor, dancer) != floor.spot(dancer).is_central()
    )
}

// Whether each wall of a square has two boys or two girls, one facing in and one out. They can only
// trade or turn back, and no word calls one of the two without the other, so it stays that way.
pub fn is_dead_end(floor: Floor) -> Bool {
  floor.shape is :square and Dancer.all.all(dancer => {
    other = floor.other_at_wall(dancer)
    other.is_boy == dancer.is_boy
      and (faces_in(floor, dancer) and faces_out(floor, other)
        or faces_out(floor, dancer) and faces_in(floor, other))
  })
}

// What a caller would call this formation.
pub fn name(floor: Floor) -> Str {
  if floor.is_home() { return "Home" }
  if floor.shape is :square { return "Square" }
  if is_in_waves(floor) { return "Waves" }
  if is_in_two_faced_lines(floor) { return "Two-faced lines" }

  ends_in =
    Dancer.all.count(dancer => faces_middle(floor, dancer) and not floor.spot(dancer).is_central())
  centers_in = Dancer.all.count(dancer => faces_middle(floor, dancer)) - ends_in
  if is_in_lines(floor) { return lines_name(ends_in, centers_in) }
  if Dancer.all.all(dancer => faces_lengthwise(floor, dancer)) {
    return columns_name(ends_in, centers_in)
  }

  "T-bone"
}

table lines_name(ends_in: Int, centers_in: Int) -> Str {
  4 | 4 => "Facing lines"
  0 | 0 => "Lines facing out"
  _ | _ => "Lines"
}

table columns_name(ends_in: Int, centers_in: Int) -> Str {
  4 | 4 => "Double pass through position"
  4 | 0 => "Eight chain through position"
  0 | 4 => "Trade by position"
  _ | _ => "Columns"
}
