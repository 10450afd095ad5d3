// The figures that everyone dances round one ring.
part of dance

fn Routine.face_in(edit self) {
  for dancer in Dancer.all { @floor.face(dancer, inward_from(@floor.place(dancer))) }
}

// The way that a dancer in the square faces in order to walk counterclockwise.
fn counterclockwise(floor: Floor, dancer: Dancer) -> Direction {
  inward_from(floor.place(dancer)).right
}

// The boys face counterclockwise, and the girls clockwise.
fn Routine.face_for_grand(edit self) {
  for dancer in Dancer.all {
    forward = counterclockwise(@floor, dancer)
    @floor.face(dancer, if dancer.is_boy { forward } else { forward.opposite })
  }
}

// Couples in lines stand half way between two walls, so they have half as far to go to the next.
fn Routine.circle(edit self, step: Shift) {
  claim if succeeds { @shows_floor() }

  if @floor.shape is not :square and not is_in_lines(@floor) { fail Refusal.no_ring }
  check_nobody_faces_out(@floor)

  steps = if @floor.shape is :square { 2 } else { 1 }
  @floor.reshape(:square)
  for _ in 0..steps {
    @floor.move_round(step)
    @face_in()
    @end_beat(:straight)
  }
}

// Pairs each boy with whoever is that many places round the ring from him.
fn boys_with_neighbors(floor: Floor, shift: Shift) -> List<Pair> {
  var found = List<Pair>()
  for (boy, _) in partners {
    for other in Dancer.all {
      if floor.place(other) == shifted(floor.place(boy), shift) { found.push((boy, other)) }
    }
  }

  found
}

fn check_no_back_is_turned(floor: Floor, one: Dancer, other: Dancer) {
  if is_behind(floor, other, one) { fail Refusal.back_to(one, other) }
  if is_behind(floor, one, other) { fail Refusal.back_to(other, one) }
}

fn is_behind(floor: Floor, other: Dancer, dancer: Dancer) -> Bool {
  floor.spot(dancer).distance_to(floor.spot(other), floor.facing(dancer)) < 0
}

fn Routine.allemande_left(edit self) {
  claim if succeeds { @shows_floor() }

  corners = boys_with_neighbors(@floor, -1)
  for (boy, corner) in corners {
    if corner.is_boy { fail Refusal.corner_is_boy(boy, corner) }
    check_no_back_is_turned(@floor, boy, corner)
  }

  @face_each_other(corners)
  for _ in 0..2 {
    @wheel(corners)
    @end_beat(:right)
  }

  // Each boy ends in the first place of a wall, which he shares with the girl that he then faces.
  @floor.reshape(:square)
  if not @floor.is_first_at_wall(:boy_a) { @floor.move_round(1) }
  @face_for_grand()
  @end_beat(:straight)
}

fn Routine.right_and_left_grand(edit self) {
  claim if succeeds { @shows_floor() }

  if @floor.shape is not :square { fail Refusal.not_in_square }
  start = @floor
  @face_for_grand()
  for dancer in Dancer.all {
    if start.facing(dancer) != @floor.facing(dancer) { fail Refusal.not_facing_round(dancer) }
  }

  _ = pairs.facing(@floor, :everyone)
  for hand in 0..4 {
    @exchange(boys_with_neighbors(@floor, 1))
    @face_for_grand()
    @end_beat(if hand % 2 == 0 { :left } else { :right })
  }
}

// Each boy has to share a wall with his own partner, and the couples have to be in their home
// order.
fn check_can_promenade(floor: Floor) {
  if floor.shape is not :square { fail Refusal.not_in_square }
  check_nobody_faces_out(floor)
  for (boy, girl) in partners {
    if not floor.is_first_at_wall(boy) or floor.wall(girl) != floor.wall(boy) {
      fail Refusal.not_with_partner(boy, girl)
    }

    check_no_back_is_turned(floor, boy, girl)
  }

  for (boy, _) in partners {
    if floor.place(boy) != shifted(floor.place(:boy_a), Int(boy)) { fail Refusal.out_of_order }
  }
}

// Couples who are already at their own walls go the whole way round.
fn Routine.promenade(edit self) {
  claim if succeeds { @shows_floor() }
  claim if succeeds { partners_share_walls(old @floor) }

  check_can_promenade(@floor)
  steps = 8 - @floor.place(:boy_a)
  for _ in 0..steps {
    @floor.move_round(1)
    for dancer in Dancer.all { @floor.face(dancer, counterclockwise(@floor, dancer)) }
    @end_beat(:straight)
  }

  @face_in()
  @end_beat(:straight)
}

fn check_nobody_faces_out(floor: Floor) {
  for dancer in Dancer.all {
    if faces_out(floor, dancer) { fail Refusal.not_facing_in(dancer) }
  }
}
