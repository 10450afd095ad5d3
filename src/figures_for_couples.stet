// The figures that couples dance with other couples.
part of dance

type Hands = Int where 2 <= it <= 4

fn Routine.square_through(edit self, who: Who, hands: Hands) {
  claim if succeeds { @shows_floor() and can_meet(old @floor, who) }

  active = @step_in(who)
  opposites = pairs.facing(@floor, active)
  couples = pairs.couples(@floor, active)
  @pass(opposites)
  @face_each_other(couples)
  @pass(couples)
  if hands == 2 { return }

  @face_each_other(opposites)
  @pass(opposites)
  if hands == 3 { return }

  @face_each_other(couples)
  @pass(couples)
}

// Pairs the left-hand dancer of each couple with that of the couple it faces. Like square through,
// this needs everyone who is called to be face to face, and in a couple.
fn left_hand_dancers(floor: Floor, who: Who) -> List<Pair> {
  _ = pairs.facing(floor, who)
  var found = List<Pair>()
  for (left, right) in pairs.couples(floor, who) {
    other_left = pairs.opposite_of(floor, who, right)
    if Int(left) < Int(other_left) { found.push((left, other_left)) }
  }

  found
}

fn Routine.flutter_wheel(edit self, who: Who) {
  claim if succeeds { @shows_floor() and can_meet(old @floor, who) }

  active = @step_in(who)
  start = @floor
  @wheel(left_hand_dancers(start, active))
  ended = @floor
  @end_detour(start, dancer => {
    if not active.includes(start, dancer) { return [] }
    if ended.place(dancer) == start.place(dancer) { flutter_leader } else { flutter_follower }
  })
}

// The right-hand dancers turn on their spots, and their partners come round beside them.
fn Routine.lead_right(edit self, who: Who) {
  claim if succeeds { @shows_floor() and can_meet(old @floor, who) }

  active = @step_in(who)
  start = @floor
  @exchange(left_hand_dancers(start, active))
  for dancer in Dancer.all {
    if active.includes(start, dancer) { @turn_right(dancer) }
  }

  @end_beat(:right)
}

// A courtesy turn needs each girl on a boy's right. The boy is first in each pair.
fn normal_couples(floor: Floor, who: Who) -> List<Pair> {
  couples = pairs.couples(floor, who)
  for (left, right) in couples {
    if not left.is_boy or right.is_boy { fail Refusal.girl_not_on_right(left, right) }
  }

  couples
}

fn Routine.right_and_left_through(edit self, who: Who) {
  claim if succeeds { @shows_floor() and can_meet(old @floor, who) }

  active = @step_in(who)
  opposites = pairs.facing(@floor, active)
  couples = normal_couples(@floor, active)
  @pass(opposites)
  @wheel(couples)
  @end_beat(:right)
}

fn Routine.ladies_chain(edit self, who: Who) {
  claim if succeeds { @shows_floor() }

  if @floor.shape is :square and who is :everyone { return @four_ladies_chain() }

  active = @step_in(who)
  var girls = List<Pair>()
  for (boy, girl) in normal_couples(@floor, active) {
    other_girl = pairs.opposite_of(@floor, active, boy)
    if Int(girl) < Int(other_girl) { girls.push((girl, other_girl)) }
  }

  @wheel(girls)
  @end_beat(:left)
}

fn Routine.four_ladies_chain(edit self) {
  check_all_face_in(@floor)
  couples = normal_couples(@floor, :everyone)
  var girls = List<Pair>()
  for (_, girl) in couples {
    for (_, other_girl) in couples {
      if @floor.place(other_girl) == @floor.place(girl) + 4 { girls.push((girl, other_girl)) }
    }
  }

  @wheel(girls)
  @end_beat(:left)
}

fn Routine.trade_by(edit self) {
  claim if succeeds { @shows_floor() }

  if @floor.shape is :square { fail Refusal.trade_by_in_square }
  for dancer in Dancer.all {
    is_center = @floor.spot(dancer).is_central()
    is_ready = faces_lengthwise(@floor, dancer) and faces_middle(@floor, dancer) == is_center
    if not is_ready { fail Refusal.not_trade_by(dancer) }
  }

  @wheel(pairs.couples(@floor, :ends))
  @pass(pairs.facing(@floor, :centers))
}
