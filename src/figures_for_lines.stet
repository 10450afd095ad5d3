// The figures that start from two lines of four.
part of dance

fn Routine.bend_the_line(edit self) {
  claim if succeeds { @shows_floor() }

  if not is_in_lines(@floor) { fail Refusal.not_in_lines }

  for (left, right) in pairs.couples(@floor, :everyone) {
    (center, end) = if @floor.spot(left).is_central() { (left, right) } else { (right, left) }
    toward_center = @floor.spot(end).direction_to(@floor.spot(center))

    // The end walks forward and the center backs up, so an end who faced out stays an end.
    if not faces_in(@floor, center) { @floor.exchange(center, end) }
    @floor.face(center, toward_center)
    @floor.face(end, toward_center)
  }

  @reshape_crosswise()
  @end_beat(:straight)
}

// When its couples wheel half way round, each line folds into a box, with the seats that are drawn
// in figures_for_boxes.stet. Left and right are as they'd be if the whole line faced in.
const deal_left_inside = Move { to: [3, 0, 2, 1], turns: [2, 2, 2, 2] }
const deal_right_inside = Move { to: [2, 1, 3, 0], turns: [2, 2, 2, 2] }
const centers_change = Move { to: [0, 2, 1, 3] }

// The place of one line's seat 0. The other's is four places on.
fn start_of_line(floor: Floor) -> Place {
  if floor.shape is :wide { 3 } else { 1 }
}

// A couple that faces in wheels to the inside, and one that faces out wheels to the outside. If
// they both face one way, having the right-hand one in front puts seats 0 and 1 on the inside.
fn deal_for(floor: Floor, first: Place) -> Move {
  left_faces_in = faces_middle(floor, floor.dancer_in(first))
  right_faces_in = faces_middle(floor, floor.dancer_in(shifted(first, 3)))
  if right_faces_in and not left_faces_in { deal_right_inside } else { deal_left_inside }
}

fn Routine.deal(edit self) {
  claim have_both_dealt(old @floor, @floor)

  first = start_of_line(@floor)
  @move_halves(first, deal_for(@floor, first), deal_for(@floor, shifted(first, 4)))
  @reshape_crosswise()
}

fn Routine.wheel_and_deal(edit self) {
  claim if succeeds { @shows_floor() }
  claim if succeeds { keeps_couples(old @floor, @floor) }

  if not is_in_lines(@floor) { fail Refusal.not_in_lines }
  _ = pairs.couples(@floor, :everyone)

  start = @floor
  @deal()
  proof dealing(start, @floor)
  ended = @floor
  @end_detour(start, dancer => dealing_path(start, ended, dancer))
}

// This ends as wheel and deal does, but for the two inside couples changing sides.
fn Routine.ferris_wheel(edit self) {
  claim if succeeds { @shows_floor() }
  claim if succeeds { keeps_couples(old @floor, @floor) }

  if not is_in_two_faced_lines(@floor) { fail Refusal.not_two_faced }

  start = @floor
  @deal()
  proof dealing(start, @floor)
  spec dealt = @floor

  // The lines are boxes by now, and the inside couples have to cross from one box to the other. So
  // this splits the floor along its length, as lines would. Each half then has an inside dancer
  // from each box, in its two middle seats.
  @move_halves(start_of_line(@floor), centers_change, centers_change)
  proof changing_centers(dealt, @floor)
  @end_detour(start, dancer => ferris_path(start, dancer))
}
