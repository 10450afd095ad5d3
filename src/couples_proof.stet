// Why the figures for boxes and lines part no couple. None of this is run.
part of dance

// The two in the middle of a line may be side by side, but each is in a couple with an end.
spec fn is_couple(floor: Floor, left: Dancer, right: Dancer) -> Bool {
  pairs.are_left_and_right(floor, left, right)
    and not (is_in_lines(floor)
      and floor.spot(left).is_central()
      and floor.spot(right).is_central())
}

spec fn keeps_couples(before: Floor, ended: Floor) -> Bool {
  every left: Dancer {
    every right: Dancer {
      if is_couple(before, left, right) { pairs.are_left_and_right(ended, left, right) }
    }
  }
}

spec fn keeps_all_side_by_side(before: Floor, ended: Floor) -> Bool {
  every left: Dancer {
    every right: Dancer {
      if pairs.are_left_and_right(before, left, right) {
        pairs.are_left_and_right(ended, left, right)
      }
    }
  }
}

// Whether the four from place `first` have made that move.
spec fn has_moved(before: Floor, ended: Floor, first: Place, move: Move) -> Bool {
  every dancer: Dancer {
    seat = shifted(before.place(dancer), -Int(first))
    if seat < 4 {
      ended.place(dancer) == shifted(first, move.to[seat])
        and ended.facing(dancer) == before.facing(dancer).turned(move.turns[seat])
    }
  }
}

spec fn have_both_moved(before: Floor, ended: Floor, first: Place, move: Move) -> Bool {
  has_moved(before, ended, first, move) and has_moved(before, ended, shifted(first, 4), move)
}

const whole_circle = Move { to: [1, 2, 3, 0], turns: [2, 0, 0, 2] }
const whole_dive = Move { to: [2, 0, 3, 1], turns: [2, 0, 0, 2] }

proof fn circling(before: Floor, ended: Floor) {
  require is_in_eight_chain(before), ended.shape is not :square, ended.shape != before.shape
  require have_both_moved(before, ended, start_of_box(before), whole_circle)
  claim keeps_couples(before, ended)
}

proof fn diving(before: Floor, ended: Floor) {
  require is_in_eight_chain(before), ended.shape == before.shape
  require have_both_moved(before, ended, start_of_box(before), whole_dive)
  claim keeps_couples(before, ended)
}

spec fn has_dealt(before: Floor, ended: Floor, first: Place) -> Bool {
  has_moved(before, ended, first, deal_left_inside)
    or has_moved(before, ended, first, deal_right_inside)
}

spec fn have_both_dealt(before: Floor, ended: Floor) -> Bool {
  ended.shape == (if before.shape is :wide { :tall } else { :wide })
    and has_dealt(before, ended, start_of_line(before))
    and has_dealt(before, ended, shifted(start_of_line(before), 4))
}

proof fn dealing(before: Floor, ended: Floor) {
  require is_in_lines(before), have_both_dealt(before, ended)
  claim keeps_couples(before, ended)
  claim every dancer: Dancer { faces_lengthwise(ended, dancer) }
}

proof fn changing_centers(before: Floor, ended: Floor) {
  require before.shape is not :square, ended.shape == before.shape
  require every dancer: Dancer { faces_lengthwise(before, dancer) }
  require have_both_moved(before, ended, start_of_line(before), centers_change)
  claim keeps_all_side_by_side(before, ended)
}
