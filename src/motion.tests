// Watches each beat at its half way point, which the model of the calls says nothing about.
import ./calls { Call, Figure, all_calls }
import ./diagrams { sketch }
import ./reachable { reachable_floors }

// How far a pose lies from a dancer's spot, in that direction.
fn gone(floor: Floor, dancer: Dancer, pose: Pose, direction: Direction) -> F64 {
  spot = floor.spot(dancer)
  (pose.column - F64(spot.column)) * F64(direction.columns)
    + (pose.row - F64(spot.row)) * F64(direction.rows)
}

// Whoever changes spots with this dancer in a beat that turns them both around.
fn turned_with(start: Floor, end: Floor, dancer: Dancer) -> Dancer? {
  other = try start.dancer_at(end.spot(dancer))
  if other == dancer or end.spot(other) != start.spot(dancer) { return none }
  if [dancer, other].any(one => end.facing(one) != start.facing(one).opposite) { return none }
  other
}

// Whether a dancer goes round another as callers teach it.
fn turns_rightly(figure: Figure, start: Floor, dancer: Dancer, other: Dancer, pose: Pose) -> Bool {
  facing = start.facing(dancer)
  goes_forward = gone(start, dancer, pose, facing) > 0.0
  match figure {
    // In an arm turn by the left, and in a courtesy turn, everyone turns left.
    :allemande_left | :ladies_chain => pose.facing == facing.left and goes_forward
    :right_and_left_through => pose.facing == facing.left and goes_forward != dancer.is_boy

    // Traders face where they're going. Two who'd meet head on pass right shoulders, so the one on
    // the right gives way.
    :trade | :trade_by | :dive_through | :swing_through => {
      gives_way = start.facing(other) == facing and pose.facing == facing.left
      start.spot(dancer).distance_to(start.spot(other), pose.facing) > 0
        and goes_forward != gives_way
    }

    // A flutter wheel goes round clockwise.
    :flutter_wheel => pose.facing == facing.right and goes_forward
    else => panic("how do dancers go round each other in {figure.title}?")
  }
}

fn are_apart(one: Pose, other: Pose) -> Bool {
  max((one.column - other.column).abs(), (one.row - other.row).abs()) >= 0.25
}

fn is_danced_rightly(figure: Figure, start: Floor, beat: Beat) -> Bool {
  half_way = Motion { floor: start, beats: [beat], ticks: ticks_per_beat / 2 }
  poses = Dancer.all.map(dancer => half_way.pose(dancer))
  Dancer.all.all(dancer => {
    pose = poses[Int(dancer)]
    if not poses[..Int(dancer)].all(earlier => are_apart(earlier, pose)) { return false }
    other = turned_with(start, beat.floor, dancer) else return true
    turns_rightly(figure, start, dancer, other, pose)
  })
}

test "in every call from every position, dancers go round each other rightly, and never meet" {
  set_time_limit(120s)

  // This keeps the first example for each figure.
  var wrong = Map<Figure, Text>()
  for floor in reachable_floors() {
    for call in all_calls {
      routine = dance.perform(floor, call) catch _ { continue }
      var start = floor
      for beat in routine.beats {
        if not is_danced_rightly(call.figure, start, beat) {
          _ = wrong.get_or_insert_by(call.figure, () => "{call.words()} from {sketch(floor)}")
        }

        start = beat.floor
      }
    }
  }

  expect wrong.values() == []
}

// Everyone's poses, as the call begins and after each tick.
fn filmed(floor: Floor, beats: [Beat]) -> List<List<Pose>> {
  var playing = Motion.new(floor, beats), film = List<List<Pose>>()
  loop {
    film.push(Dancer.all.map(dancer => playing.pose(dancer)))
    if playing.is_still() { return film }
    playing.tick()
  }
}

fn is_small_step(from: Pose, to: Pose) -> Bool {
  max((from.column - to.column).abs(), (from.row - to.row).abs()) <= 0.25
    and to.facing != from.facing.opposite
}

test "on a detour from any position, nobody jumps or spins, or walks through another dancer" {
  set_time_limit(120s)
  var seen = Set<Figure>()
  for floor in reachable_floors() {
    for call in all_calls {
      routine = dance.perform(floor, call) catch _ { continue }
      if not routine.beats.any(beat => beat.swerves[0] is :detour(_, _)) { continue }
      seen.add(call.figure)
      film = filmed(floor, routine.beats)
      for tick in 1..film.size {
        for at, pose in film[tick] {
          expect is_small_step(film[tick - 1][at], pose)
          expect film[tick][..at].all(earlier => are_apart(earlier, pose))
        }
      }
    }
  }

  expect seen == Set.of([Figure.flutter_wheel, :wheel_and_deal, :ferris_wheel])
}
