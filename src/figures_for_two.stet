// The figures that take one dancer or two.
part of dance

fn Routine.pass(edit self, opposites: [Pair]) {
  @exchange(opposites)
  @end_beat(:left)
}

fn Routine.pass_through(edit self, who: Who) {
  active = @step_in(who)
  opposites = pairs.facing(@floor, active)
  @pass(opposites)
}

fn Routine.dosado(edit self, who: Who) {
  active = @step_in(who)
  opposites = pairs.facing(@floor, active)
  @pass(opposites)
  @pass(opposites)  // Nobody has turned, so this time they go backward.
}

fn Routine.star_through(edit self, who: Who) {
  active = @step_in(who)
  opposites = pairs.facing(@floor, active)
  for (one, other) in opposites {
    if one.is_boy == other.is_boy { fail Refusal.not_boy_and_girl(one, other) }
    for dancer in [one, other] {
      facing = @floor.facing(dancer)
      @floor.face(dancer, if dancer.is_boy { facing.right } else { facing.left })
    }
  }

  @pass(opposites)
}

fn Routine.trade(edit self, who: Who) {
  @wheel(pairs.in_line(@floor, who))
  @end_beat(:left)
}

fn Routine.half_sashay(edit self, who: Who) {
  @exchange(pairs.couples(@floor, who))
  @end_beat(:right)
}

fn Routine.turn_back(edit self, who: Who) {
  for dancer in Dancer.all {
    if who.includes(@floor, dancer) { @turn_around(dancer) }
  }

  @end_beat(:straight)
}
