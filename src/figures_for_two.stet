// The figures that take one dancer or two.
part of dance

fn Routine.pass(edit self, opposites: [Pair]) {
  @exchange(opposites)
  @end_beat(:left)
}

fn Routine.pass_through(edit self, who: Who) {
  active = @step_in(who)
  opposites = pairs.facing(@floor, active)
  @pass(opposites)
}

fn Routine.dosado(edit self, who: Who) {
  active = @step_in(who)
  opposites = pairs.facing(@floor, active)
  @pass(opposites)
  @pass(opposites)  // Nobody has turned, so this time they go backward.
}

fn Routine.star_through(edit self, who: Who) {
  active = @step_in(who)
  opposites = pairs.facing(@floor, active)
  for (one, other) in opposites {
    if one.is_boy == other.is_boy { fail Refusal.not_boy_and_girl(one, other) }
    for dancer in [one, other] {
      facing = @floor.facing(dancer)
      @floor.face(dancer, if dancer.is_boy { facing.right } else { facing.left })
    }
  }

  @pass(opposites)
}

fn Routine.trade(edit self, who: Who) {
  traders = pairs.in_line(@floor, who)

  // Traders pass right shoulders, unless each has the other on their left.
  var swerves = [Swerve.left; 8]
  for (one, other) in traders {
    if is_on_left(@floor, other, one) and is_on_left(@floor, one, other) {
      swerves[Int(one)] = :right
      swerves[Int(other)] = :right
    }
  }

  @wheel(traders)
  @beats.push(Beat { floor: @floor, swerves })
}

fn is_on_left(floor: Floor, other: Dancer, dancer: Dancer) -> Bool {
  floor.spot(dancer).distance_to(floor.spot(other), floor.facing(dancer).left) > 0
}

fn Routine.half_sashay(edit self, who: Who) {
  @exchange(pairs.couples(@floor, who))
  @end_beat(:right)
}

fn Routine.turn_back(edit self, who: Who) {
  for dancer in Dancer.all {
    if who.includes(@floor, dancer) { @turn_around(dancer) }
  }

  @end_beat(:straight)
}
