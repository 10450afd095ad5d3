// The figures that take one dancer or two.
part of dance

fn Routine.pass(edit self, opposites: [Pair]) {
  @exchange(opposites)
  @end_beat(:left)
}

fn Routine.pass_through(edit self, who: Who) {
  claim if succeeds { @shows_floor() and can_meet(old @floor, who) }

  active = @step_in(who)
  opposites = pairs.facing(@floor, active)
  @pass(opposites)
}

fn Routine.dosado(edit self, who: Who) {
  claim if succeeds { @shows_floor() and can_meet(old @floor, who) }

  active = @step_in(who)
  opposites = pairs.facing(@floor, active)
  @pass(opposites)
  @pass(opposites)  // Nobody has turned, so this time they go backward.
}

// This is a slide through in which each boy passes a girl.
fn Routine.star_through(edit self, who: Who) {
  claim if succeeds { @shows_floor() and can_meet(old @floor, who) }
  claim if succeeds { slid(old self, who) returns same and identical(same, self) }

  start = @floor
  @slide_through(who)
  for one in Dancer.all {
    other = start.dancer_in(@floor.place(one))
    if other != one and one.is_boy == other.is_boy { fail Refusal.not_boy_and_girl(one, other) }
  }
}

fn Routine.slide_through(edit self, who: Who) {
  claim if succeeds { @shows_floor() and can_meet(old @floor, who) }
  claim if succeeds { have_turned_to_slide(old @floor, @floor, who) }

  active = @step_in(who)
  opposites = pairs.facing(@floor, active)
  @turn_to_slide(active)
  @pass(opposites)
}

// The boys turn right, and the girls left.
fn Routine.turn_to_slide(edit self, who: Who) {
  claim have_turned_to_slide(old @floor, @floor, who)

  start = @floor
  for dancer in Dancer.all {
    if not who.includes(start, dancer) { continue }
    facing = start.facing(dancer)
    @floor.face(dancer, if dancer.is_boy { facing.right } else { facing.left })
  }
}

fn Routine.trade(edit self, who: Who) {
  claim if succeeds { @shows_floor() }

  traders = pairs.in_line(@floor, who)

  // Traders pass right shoulders, unless each has the other on their left.
  var swerves = [Swerve.left; 8]
  for (one, other) in traders {
    if is_on_left(@floor, other, one) and is_on_left(@floor, one, other) {
      swerves[Int(one)] = :right
      swerves[Int(other)] = :right
    }
  }

  @wheel(traders)
  @beats.push(Beat { floor: @floor, swerves })
}

// Pairs the dancers as if everyone traded. The one who was called is first in each pair.
fn runners(floor: Floor, who: Who) -> List<Pair> {
  traders = pairs.in_line(floor, :everyone) catch _ { fail Refusal.no_pairs_to_run }
  called = traders.map(((one, other)) => [one, other].count(dancer => who.includes(floor, dancer)))

  // The caller is told of two that she called, rather than two that she didn't.
  if (called.find(2) else called.find(0)) is some(at) {
    fail Refusal.not_one_runner(traders[at].0, traders[at].1)
  }

  traders.map(((one, other)) => if who.includes(floor, one) { (one, other) } else { (other, one) })
}

// Each runner walks forward round the other, who slides sideways.
fn Routine.run(edit self, who: Who) {
  claim if succeeds { @shows_floor() }

  movers = runners(@floor, who)
  var swerves = [Swerve.straight; 8]
  for (runner, other) in movers {
    swerves[Int(runner)] = if is_on_left(@floor, other, runner) { :right } else { :left }
    @turn_around(runner)
  }

  @exchange(movers)
  @beats.push(Beat { floor: @floor, swerves })
}

fn is_on_left(floor: Floor, other: Dancer, dancer: Dancer) -> Bool {
  floor.spot(dancer).distance_to(floor.spot(other), floor.facing(dancer).left) > 0
}

fn Routine.half_sashay(edit self, who: Who) {
  claim if succeeds { @shows_floor() }

  @exchange(pairs.couples(@floor, who))
  @end_beat(:right)
}

fn Routine.turn_back(edit self, who: Who) {
  claim @shows_floor()

  for dancer in Dancer.all {
    if who.includes(@floor, dancer) { @turn_around(dancer) }
  }

  @end_beat(:straight)
}
