// The figures that start from eight chain through position.
part of dance

// An outside couple, and the inside couple that it faces. Left and right are their own.
data Box { inside_right: Dancer, outside_left: Dancer, outside_right: Dancer, inside_left: Dancer }

// The four at each end of a floor that's wide or tall. When the floor changes to the other of those
// shapes, each box opens out into a line, in the order of its fields.
fn boxes(floor: Floor) -> [Box; 2] {
  first: Place = if floor.shape is :wide { 1 } else { 3 }
  [box_from(floor, first), box_from(floor, first + 4)]
}

fn box_from(floor: Floor, first: Place) -> Box {
  Box {
    inside_right: floor.dancer_in(first),
    outside_left: floor.dancer_in(shifted(first, 1)),
    outside_right: floor.dancer_in(shifted(first, 2)),
    inside_left: floor.dancer_in(shifted(first, 3)),
  }
}

fn check_eight_chain(floor: Floor) {
  if not is_in_eight_chain(floor) { fail Refusal.not_eight_chain }
}

// Each four circle left three quarters, and then the circle opens toward the middle of the floor.
fn Routine.circle_to_a_line(edit self) {
  claim if succeeds { @shows_floor() }

  check_eight_chain(@floor)
  circles = boxes(@floor)
  for _ in 0..3 {
    for box in circles {
      @floor.exchange(box.inside_right, box.outside_left)
      @floor.exchange(box.inside_right, box.outside_right)
      @floor.exchange(box.inside_right, box.inside_left)
    }

    for dancer in Dancer.all { @turn_right(dancer) }
    @end_beat(:straight)
  }

  @reshape_crosswise()
  for dancer in Dancer.all { @floor.face(dancer, toward_other_line(@floor, dancer)) }

  @end_beat(:straight)
}

// The way that a dancer in one of two lines faces in order to see the other.
fn toward_other_line(floor: Floor, dancer: Dancer) -> Direction {
  spot = floor.spot(dancer)
  if floor.shape is :wide {
    return if spot.row == 1 { :south } else { :north }
  }

  if spot.column == 1 { :east } else { :west }
}

fn Routine.veer_left(edit self) {
  claim if succeeds { @shows_floor() }

  check_eight_chain(@floor)
  for box in boxes(@floor) {
    @floor.exchange(box.inside_right, box.outside_left)
    @floor.exchange(box.inside_right, box.outside_right)
  }

  @reshape_crosswise()
  @end_beat(:straight)
}

// The inside couples make an arch, and the outside couples draw together to go under it.
fn Routine.dive_through(edit self) {
  claim if succeeds { @shows_floor() }

  check_eight_chain(@floor)
  divers = boxes(@floor)
  var swerves = [Swerve.left; 8]
  for box in divers {
    if box.inside_left.is_boy == box.inside_right.is_boy {
      fail Refusal.inside_not_boy_and_girl(box.inside_left, box.inside_right)
    }

    @floor.exchange(box.outside_left, box.inside_right)
    @floor.exchange(box.outside_right, box.inside_left)
    swerves[Int(box.outside_left)] = :right
    swerves[Int(box.inside_right)] = :right
  }

  @beats.push(Beat { floor: @floor, swerves })
  for box in divers { @wheel([(box.inside_left, box.inside_right)]) }
  @end_beat(:left)
}

fn Routine.step_to_waves(edit self) {
  for box in boxes(@floor) { @floor.exchange(box.inside_right, box.outside_left) }
  @reshape_crosswise()
  @end_beat(:straight)
}

fn Routine.swing_through(edit self) {
  claim if succeeds { @shows_floor() }

  if is_in_eight_chain(@floor) {
    @step_to_waves()
  } else if not is_in_waves(@floor) {
    fail Refusal.no_waves
  }

  @trade_with_neighbors(on_right: true)
  @trade_with_neighbors(on_right: false)
}

// In a wave, two neighbors have each other on the same side, and they go round by that hand.
fn Routine.trade_with_neighbors(edit self, on_right: Bool) {
  var traders = List<Pair>()
  for dancer in Dancer.all {
    facing = @floor.facing(dancer)
    other = @floor.neighbor(dancer, if on_right { facing.right } else { facing.left }) else continue
    if Int(dancer) < Int(other) { traders.push((dancer, other)) }
  }

  @wheel(traders)
  @end_beat(if on_right { :left } else { :right })
}
