// What each call does to the floor, beat by beat.
import ./calls { Call }
import ./dancers { Dancer, partners }
import ./floor { Floor, Move, Place, Shift, inward_from, shifted }
import ./formations {
  faces_in, faces_lengthwise, faces_middle, faces_out, is_dead_end, is_in_eight_chain, is_in_lines,
  is_in_two_faced_lines, is_in_waves, is_middle_toward,
}
import ./grid { Direction }
import ./pairs { Pair, Who }
import ./refusal { Refusal }

part figures_for_two
part figures_for_couples
part figures_for_boxes
part figures_for_lines
part figures_for_eight
part detours
part couples_proof
part slide_proof

// Which way dancers swerve from the straight path, to get round each other. A detour's leg goes
// from one waypoint to the next, where none stands for the dancer's own spot.
pub type Swerve = straight | left | right | detour(from: Waypoint?, to: Waypoint?)

// One movement within a call, and where it leaves the dancers. Each dancer has a swerve.
pub data Beat { floor: Floor, swerves: [Swerve; 8] }

// A call as far as it has been danced.
pub type Routine { pub readonly floor: Floor, pub readonly beats: List<Beat> = [] }

// Fails with a Refusal if the dancers aren't positioned for the call.
pub fn perform(floor: Floor, call: Call) -> Routine {
  claim never panics

  // The last beat shows where the call really ends.
  claim if succeeds { result.beats.last()?.floor == result.floor }

  // Nobody is sent to meet a dancer who isn't there. In a square they may step in first.
  claim if floor.shape is not :square and not pairs.all_have_opposites(floor, call.who) {
    if call.figure is :pass_through | :star_through | :right_and_left_through | :square_through
        | :dosado | :square_through_2 | :square_through_3 | :flutter_wheel | :lead_right
        | :slide_through {
      fails
    }
  }

  // A promenade can't be used to skip the work of finding partners.
  claim if succeeds and call.figure is :promenade { partners_share_walls(floor) }

  // **These calls never part a couple, or change which of the two is on the left.**
  claim if succeeds
      and call.figure is :circle_to_a_line | :veer_left | :dive_through | :wheel_and_deal
        | :ferris_wheel {
    keeps_couples(floor, result.floor)
  }

  // **In a slide through, a boy ends a quarter turn to his right, and a girl to her left.**
  claim if succeeds and call.figure is :slide_through {
    have_turned_to_slide(floor, result.floor, call.who)
  }

  // These two show that slide through can stand in for star through.
  claim if call.figure is :slide_through {
    if succeeds {
      after_sliding(floor, call.who) == some(result.floor)
    } else {
      after_sliding(floor, call.who) is none
    }
  }

  claim if succeeds and call.figure is :star_through {
    after_sliding(floor, call.who) == some(result.floor)
  }

  if call.figure.takes_all_eight and call.who is not :everyone { fail Refusal.takes_all_eight }
  if floor.shape is :square and call.who is :centers | :ends { fail Refusal.no_centers }

  var routine = Routine { floor }
  match call.figure {
    :circle_left => routine.circle(-1)
    :circle_right => routine.circle(1)
    :allemande_left => routine.allemande_left()
    :right_and_left_grand => routine.right_and_left_grand()
    :promenade => routine.promenade()
    :pass_through => routine.pass_through(call.who)
    :dosado => routine.dosado(call.who)
    :star_through => routine.star_through(call.who)
    :square_through => routine.square_through(call.who, hands: 4)
    :right_and_left_through => routine.right_and_left_through(call.who)
    :ladies_chain => routine.ladies_chain(call.who)
    :bend_the_line => routine.bend_the_line()
    :trade_by => routine.trade_by()
    :trade => routine.trade(call.who)
    :half_sashay => routine.half_sashay(call.who)
    :turn_back => routine.turn_back(call.who)
    :square_through_2 => routine.square_through(call.who, hands: 2)
    :square_through_3 => routine.square_through(call.who, hands: 3)
    :flutter_wheel => routine.flutter_wheel(call.who)
    :lead_right => routine.lead_right(call.who)
    :circle_to_a_line => routine.circle_to_a_line()
    :veer_left => routine.veer_left()
    :dive_through => routine.dive_through()
    :swing_through => routine.swing_through()
    :wheel_and_deal => routine.wheel_and_deal()
    :ferris_wheel => routine.ferris_wheel()
    :run => routine.run(call.who)
    :slide_through => routine.slide_through(call.who)
  }

  routine.square_up()

  // There must always be a way home. Only a slide through could leave the dancers without one.
  if is_dead_end(routine.floor) { fail Refusal.no_way_home }
  routine
}

// Where the call leaves the dancers, or none if it's refused.
pub fn after(floor: Floor, call: Call) -> Floor? {
  routine = perform(floor, call) catch _ { return none }
  routine.floor
}

spec fn Routine.shows_floor(self) -> Bool { @beats.last()?.floor == @floor }

spec fn can_meet(floor: Floor, who: Who) -> Bool {
  floor.shape is :square or pairs.all_have_opposites(floor, who)
}

// Each wall has two places. This doesn't use `Floor.wall`, so that a slip there can't hide itself.
spec fn partners_share_walls(floor: Floor) -> Bool {
  every (boy, girl) in partners { floor.place(boy) / 2 == floor.place(girl) / 2 }
}

fn Routine.end_beat(edit self, swerve: Swerve) {
  @beats.push(Beat { floor: @floor, swerves: [swerve; 8] })
}

fn Routine.exchange(edit self, movers: [Pair]) {
  claim every dancer: Dancer { @floor.facing(dancer) == (old @floor).facing(dancer) }

  for (one, other) in movers { @floor.exchange(one, other) }
}

fn Routine.turn_around(edit self, dancer: Dancer) {
  @floor.face(dancer, @floor.facing(dancer).opposite)
}

fn Routine.turn_right(edit self, dancer: Dancer) {
  @floor.face(dancer, @floor.facing(dancer).right)
}

// Each pair goes half way round the point between them.
fn Routine.wheel(edit self, movers: [Pair]) {
  @exchange(movers)
  for (one, other) in movers {
    @turn_around(one)
    @turn_around(other)
  }
}

fn Routine.face_each_other(edit self, movers: [Pair]) {
  for (one, other) in movers {
    toward_other = @floor.spot(one).direction_to(@floor.spot(other))
    @floor.face(one, toward_other)
    @floor.face(other, toward_other.opposite)
  }

  @end_beat(:straight)
}

// Makes a wide floor tall, or a tall one wide.
fn Routine.reshape_crosswise(edit self) {
  @floor.reshape(if @floor.shape is :wide { :tall } else { :wide })
}

// If the called dancers face across the square, they step into the middle. Returns who is dancing,
// which from then on is the centers.
fn Routine.step_in(edit self, who: Who) -> Who {
  claim if succeeds {
    every dancer: Dancer {
      @floor.facing(dancer) == (old @floor).facing(dancer)
        and (not who.includes(old @floor, dancer) or result.includes(@floor, dancer))
    }
  }

  if @floor.shape is not :square { return who }
  called = Dancer.all.filter(dancer => who.includes(@floor, dancer))
  if not called.any(dancer => faces_in(@floor, dancer)) { return who }

  // Those who face across aren't to blame if the others keep them from stepping in.
  for dancer in called {
    if not faces_in(@floor, dancer) { fail Refusal.not_facing_in(dancer) }
  }

  north_or_south = called.count(dancer => @floor.facing(dancer).is_parallel_to(:north))
  if 0 < north_or_south < called.size { fail Refusal.would_collide }
  prove every dancer: Dancer { not who.includes(@floor, dancer) or called.has(dancer) }
  prove every dancer in called { faces_in(@floor, dancer) }
  prove every dancer in called {
    @floor.facing(dancer).is_parallel_to(:north) == (north_or_south > 0)
  }

  prove every dancer: Dancer {
    if who.includes(@floor, dancer) {
      (@floor.place(dancer) is 0 | 1 | 4 | 5) == (north_or_south > 0)
    }
  }

  @floor.reshape(if north_or_south > 0 { :wide } else { :tall })
  @end_beat(:straight)
  :centers
}

// If the centers have finished sideways to the ends, they step out to the two empty walls.
fn Routine.square_up(edit self) {
  claim if (old self).shows_floor() { @shows_floor() }
  claim keeps_all_side_by_side(old @floor, @floor)

  if @floor.shape is :square { return }
  if Dancer.all.all(
    dancer => @floor.spot(dancer).is_central() != faces_lengthwise(@floor, dancer)
  ) {
    @floor.reshape(:square)
    @end_beat(:straight)
  }
}

fn check_all_face_in(floor: Floor) {
  for dancer in Dancer.all {
    if not faces_in(floor, dancer) { fail Refusal.not_facing_in(dancer) }
  }
}
