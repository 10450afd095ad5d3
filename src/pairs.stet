// Who is called, and who each of them dances with. Finding the pairs is also what checks that the
// dancers are positioned for a call.
import ./dancers { Dancer }
import ./floor { Floor }
import ./grid { Direction }
import ./refusal { Refusal }

pub type Who = everyone | heads | sides | centers | ends | boys | girls

pub fn Who.includes(self, floor: Floor, dancer: Dancer) -> Bool {
  match self {
    :everyone => true
    :heads => counts_as_head(floor, dancer)
    :sides => not counts_as_head(floor, dancer)
    :centers => floor.spot(dancer).is_central()
    :ends => not floor.spot(dancer).is_central()
    :boys => dancer.is_boy
    :girls => not dancer.is_boy
  }
}

// In a square, whoever shares a wall with boy A or boy C is a head. Otherwise, with a head and a
// side at every wall, no call could part them, and there might be no way home.
fn counts_as_head(floor: Floor, dancer: Dancer) -> Bool {
  if floor.shape is not :square { return dancer.is_head() }
  wall = floor.wall(dancer)
  wall == floor.wall(:boy_a) or wall == floor.wall(:boy_c)
}

pub type Pair = (Dancer, Dancer)

// Each is on the spot that's straight ahead of the other.
pub spec fn are_face_to_face(floor: Floor, one: Dancer, other: Dancer) -> Bool {
  floor.spot(one).next(floor.facing(one)) == some(floor.spot(other))
    and floor.spot(other).next(floor.facing(other)) == some(floor.spot(one))
}

pub spec fn has_opposite(floor: Floor, who: Who, dancer: Dancer) -> Bool {
  any other: Dancer {
    who.includes(floor, other) and are_face_to_face(floor, dancer, other)
  }
}

pub spec fn all_have_opposites(floor: Floor, who: Who) -> Bool {
  every dancer: Dancer {
    not who.includes(floor, dancer) or has_opposite(floor, who, dancer)
  }
}

// Returns the called dancer who is face to face with this one, on the next spot.
pub fn opposite_of(floor: Floor, who: Who, dancer: Dancer) -> Dancer {
  claim succeeds == has_opposite(floor, who, dancer)
  claim if succeeds {
    who.includes(floor, result) and are_face_to_face(floor, dancer, result)
  }

  if floor.neighbor(dancer, floor.facing(dancer)) is some(ahead)
      and floor.facing(ahead) == floor.facing(dancer).opposite
      and who.includes(floor, ahead) {
    return ahead
  }

  fail Refusal.facing_nobody(dancer)
}

// Pairs up called dancers who are face to face.
pub fn facing(floor: Floor, who: Who) -> List<Pair> {
  claim succeeds == all_have_opposites(floor, who)

  var found = List<Pair>()
  for dancer in Dancer.all {
    if not who.includes(floor, dancer) { continue }
    other = opposite_of(floor, who, dancer)
    if Int(dancer) < Int(other) { found.push((dancer, other)) }
  }

  found
}

// Counts the called dancers on one side of a dancer's line, and finds the nearest. The line ends at
// a gap, or at someone who is turned sideways to it.
fn look_along(floor: Floor, who: Who, dancer: Dancer, side: Direction) -> (Int, Dancer?) {
  var count = 0, nearest: Dancer? = none, reached = dancer
  for _ in 1..grid.size {
    next = floor.neighbor(reached, side) else break
    if floor.facing(next).is_parallel_to(side) { break }
    reached = next
    if who.includes(floor, next) {
      count += 1
      if nearest is none { nearest = next }
    }
  }

  (count, nearest)
}

// Pairs off the called dancers in each line, starting from its end. They may face opposite ways,
// and have others between them.
pub fn in_line(floor: Floor, who: Who) -> List<Pair> {
  var found = List<Pair>()
  for dancer in Dancer.all {
    if not who.includes(floor, dancer) { continue }
    along: Direction = if floor.facing(dancer).is_parallel_to(:north) { :east } else { :south }
    (earlier, _) = look_along(floor, who, dancer, along.opposite)
    if earlier % 2 == 1 { continue }
    (_, some(other)) = look_along(floor, who, dancer, along) else fail Refusal.nobody_beside(dancer)
    found.push((dancer, other))
  }

  found
}

// They're on spots next to each other, and face the same way, with neither ahead.
pub spec fn are_side_by_side(floor: Floor, one: Dancer, other: Dancer) -> Bool {
  facing = floor.facing(one)
  floor.facing(other) == facing
    and floor.spot(one).distance_to(floor.spot(other), facing) == 0
    and floor.spot(one).distance_to(floor.spot(other), facing.right).abs() == 1
}

pub spec fn are_left_and_right(floor: Floor, left: Dancer, right: Dancer) -> Bool {
  are_side_by_side(floor, left, right)
    and floor.spot(left).distance_to(floor.spot(right), floor.facing(left).right) > 0
}

// Pairs up called dancers who are side by side and face the same way. The one on the left is first.
pub fn couples(floor: Floor, who: Who) -> List<Pair> {
  claim succeeds
    == (in_line(floor, who) returns lined_up
      and every (one, other) in lined_up { are_side_by_side(floor, one, other) })

  var found = in_line(floor, who)
  spec lined_up = found
  for at, edit pair in found {
    invariant every i in 0..at { are_side_by_side(floor, lined_up[i].0, lined_up[i].1) }

    (one, other) = pair
    if has_on_right(floor, one, other) { continue }
    if not has_on_right(floor, other, one) { fail Refusal.not_a_couple(one, other) }
    pair = (other, one)
  }

  found
}

// Whether `left` has `right` on the next spot to their right, facing the same way.
fn has_on_right(floor: Floor, left: Dancer, right: Dancer) -> Bool {
  claim result
    == (are_side_by_side(floor, left, right)
      and floor.spot(left).distance_to(floor.spot(right), floor.facing(left).right) > 0)

  floor.facing(left) == floor.facing(right)
    and floor.neighbor(left, floor.facing(left).right) == right
}
