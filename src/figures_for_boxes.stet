// The figures that start from eight chain through position, where each half of the floor is a box
// of an outside couple and an inside couple. When the floor is reshaped crosswise, each box opens
// out into a line with the same seats.
//
//     boxes        lines
//     . . . .      . 0 3 .
//     1 0 3 2      . 1 2 .
//     2 3 0 1      . 2 1 .
//     . . . .      . 3 0 .
part of dance

const quarter_circle = Move { to: [3, 0, 1, 2], turns: [1, 1, 1, 1] }
const open_the_circle = Move { turns: [-1, -1, 1, 1] }
const veer = Move { to: [2, 0, 1, 3] }
const dive = Move { to: [1, 0, 3, 2] }
const outsides_trade = Move { to: [0, 2, 1, 3], turns: [0, 2, 2, 0] }
const step_to_a_wave = Move { to: [1, 0, 2, 3] }

// The place of one box's seat 0. The other's is four places on.
fn start_of_box(floor: Floor) -> Place {
  if floor.shape is :wide { 1 } else { 3 }
}

fn Routine.move_boxes(edit self, move: Move) {
  claim @floor.shape == old @floor.shape
  claim have_both_moved(old @floor, @floor, start_of_box(@floor), move)

  @move_halves(start_of_box(@floor), move, move)
}

fn Routine.move_halves(edit self, first: Place, one: Move, other: Move) {
  claim @floor.shape == old @floor.shape
  claim has_moved(old @floor, @floor, first, one)
  claim has_moved(old @floor, @floor, shifted(first, 4), other)

  @floor.move_four(first, one)
  @floor.move_four(shifted(first, 4), other)
}

fn check_eight_chain(floor: Floor) {
  if not is_in_eight_chain(floor) { fail Refusal.not_eight_chain }
}

// Each four circle left three quarters, and then the circle opens toward the middle of the floor.
fn Routine.circle_to_a_line(edit self) {
  claim if succeeds { @shows_floor() }
  claim if succeeds { keeps_couples(old @floor, @floor) }

  check_eight_chain(@floor)
  @circle_a_quarter()
  @circle_a_quarter()
  @circle_a_quarter()
  @move_boxes(open_the_circle)
  @reshape_crosswise()
  proof circling(old @floor, @floor)
  @end_beat(:straight)
}

fn Routine.circle_a_quarter(edit self) {
  claim @floor.shape == old @floor.shape
  claim have_both_moved(old @floor, @floor, start_of_box(@floor), quarter_circle)

  @move_boxes(quarter_circle)
  @end_beat(:straight)
}

fn Routine.veer_left(edit self) {
  claim if succeeds { @shows_floor() }
  claim if succeeds { keeps_couples(old @floor, @floor) }

  check_eight_chain(@floor)
  @move_boxes(veer)
  @reshape_crosswise()
  @end_beat(:straight)
}

fn Routine.dive_through(edit self) {
  claim if succeeds { @shows_floor() }
  claim if succeeds { keeps_couples(old @floor, @floor) }

  check_eight_chain(@floor)
  swerves = arches(@floor)
  @move_boxes(dive)
  @beats.push(Beat { floor: @floor, swerves })
  @move_boxes(outsides_trade)
  proof diving(old @floor, @floor)
  @end_beat(:left)
}

// Each inside couple draws apart to make an arch, and the outside couple draws together under it.
fn arches(floor: Floor) -> [Swerve; 8] {
  var swerves = [Swerve.left; 8]
  for (left, right) in pairs.couples(floor, :centers) {
    if left.is_boy == right.is_boy { fail Refusal.inside_not_boy_and_girl(left, right) }
    swerves[Int(right)] = :right
    swerves[Int(pairs.opposite_of(floor, :everyone, right))] = :right
  }

  swerves
}

fn Routine.swing_through(edit self) {
  claim if succeeds { @shows_floor() }

  if is_in_eight_chain(@floor) {
    @move_boxes(step_to_a_wave)
    @reshape_crosswise()
    @end_beat(:straight)
  } else if not is_in_waves(@floor) {
    fail Refusal.no_waves
  }

  @trade_with_neighbors(on_right: true)
  @trade_with_neighbors(on_right: false)
}

// In a wave, two neighbors have each other on the same side, and they go round by that hand.
fn Routine.trade_with_neighbors(edit self, on_right: Bool) {
  var traders = List<Pair>()
  for dancer in Dancer.all {
    facing = @floor.facing(dancer)
    other = @floor.neighbor(dancer, if on_right { facing.right } else { facing.left }) else continue
    if Int(dancer) < Int(other) { traders.push((dancer, other)) }
  }

  @wheel(traders)
  @end_beat(if on_right { :left } else { :right })
}
