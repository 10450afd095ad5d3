// The figures in which the couples of two lines wheel half way round.
part of dance

// The two dancers at one end of a line of four.
data Wing { end: Dancer, center: Dancer }

// Left and right are as they'd be if the whole line faced in.
data Line { left: Wing, right: Wing }

fn lines(floor: Floor) -> [Line; 2] {
  first: Place = if floor.shape is :tall { 1 } else { 3 }
  [line_from(floor, first), line_from(floor, first + 4)]
}

fn line_from(floor: Floor, first: Place) -> Line {
  Line {
    left: Wing { end: floor.dancer_in(first), center: floor.dancer_in(shifted(first, 1)) },
    right: Wing {
      center: floor.dancer_in(shifted(first, 2)),
      end: floor.dancer_in(shifted(first, 3)),
    },
  }
}

// Folds each line into two couples, one behind the other, on its own half of the floor.
fn Routine.deal(edit self) {
  start = @floor
  for line in lines(start) {
    // A couple that faces in wheels into the center, and one that faces out wheels to the outside.
    // If they'd both go the same way, having the right-hand one in front puts the left in the
    // center.
    right_goes_in = faces_middle(start, line.right.end) and not faces_middle(start, line.left.end)
    (inner, outer) = if right_goes_in { (line.right, line.left) } else { (line.left, line.right) }
    @floor.exchange(inner.end, inner.center)
    @floor.exchange(inner.end, outer.end)
  }

  for dancer in Dancer.all { @turn_around(dancer) }
  @reshape_crosswise()
}

fn Routine.wheel_and_deal(edit self) {
  claim if succeeds { @shows_floor() }

  if not is_in_lines(@floor) { fail Refusal.not_in_lines }
  _ = pairs.couples(@floor, :everyone)

  start = @floor
  @deal()
  ended = @floor
  @end_detour(start, dancer => dealing_path(start, ended, dancer))
}

// This ends as wheel and deal does, but for the two couples in the center changing sides.
fn Routine.ferris_wheel(edit self) {
  claim if succeeds { @shows_floor() }

  if not is_in_two_faced_lines(@floor) { fail Refusal.not_two_faced }

  start = @floor
  @deal()
  [one, other] = boxes(@floor)
  @floor.exchange(one.inside_left, other.inside_right)
  @floor.exchange(one.inside_right, other.inside_left)
  @end_detour(start, dancer => ferris_path(start, dancer))
}
