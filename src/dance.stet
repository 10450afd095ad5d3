// What each call does to the floor, beat by beat.
import ./calls { Call }
import ./dancers { Dancer }
import ./floor { Floor, inward_from }
import ./pairs { Pair, Who }
import ./refusal { Refusal }

part figures_for_two

// Which way dancers swerve from the straight path, to get round each other.
pub type Swerve = straight | left | right

// One movement within a call, and where it leaves the dancers.
pub data Beat { floor: Floor, swerve: Swerve }

// A call as far as it has been danced.
pub type Routine { pub readonly floor: Floor, pub readonly beats: List<Beat> = [] }

// Fails with a Refusal if the dancers aren't positioned for the call.
pub fn perform(floor: Floor, call: Call) -> Routine {
  if floor.shape is :square and call.who is :centers | :ends { fail Refusal.no_centers }

  var routine = Routine { floor }
  match call.figure {
    :pass_through => routine.pass_through(call.who)
    :dosado => routine.dosado(call.who)
    :star_through => routine.star_through(call.who)
    :trade => routine.trade(call.who)
    :half_sashay => routine.half_sashay(call.who)
    :turn_back => routine.turn_back(call.who)
  }

  routine.square_up()
  routine
}

fn Routine.end_beat(edit self, swerve: Swerve) { @beats.push(Beat { floor: @floor, swerve }) }

fn Routine.exchange(edit self, movers: [Pair]) {
  for (one, other) in movers { @floor.exchange(one, other) }
}

fn Routine.turn_around(edit self, dancer: Dancer) {
  @floor.face(dancer, @floor.facing(dancer).opposite)
}

// Each pair goes half way round the point between them.
fn Routine.wheel(edit self, movers: [Pair]) {
  @exchange(movers)
  for (one, other) in movers {
    @turn_around(one)
    @turn_around(other)
  }
}

fn faces_in(floor: Floor, dancer: Dancer) -> Bool {
  floor.facing(dancer) == inward_from(floor.place(dancer))
}

// Returns the called dancers who are face to face. If they face across the square, they step in to
// meet first.
fn Routine.meet(edit self, who: Who) -> List<Pair> {
  if @floor.shape is :square {
    called = Dancer.all.filter(dancer => who.includes(@floor, dancer))
    if called.all(dancer => faces_in(@floor, dancer)) {
      north_or_south = called.count(dancer => @floor.facing(dancer).is_parallel_to(:north))
      if 0 < north_or_south < called.size { fail Refusal.would_collide }
      @floor.reshape(if north_or_south > 0 { :wide } else { :tall })
      @end_beat(:straight)
    }
  }

  pairs.facing(@floor, who)
}

// Whether a dancer faces the long way of a floor that's wide or tall.
fn faces_lengthwise(floor: Floor, dancer: Dancer) -> Bool {
  floor.facing(dancer).is_parallel_to(if floor.shape is :wide { :east } else { :north })
}

// If the centers have finished sideways to the ends, they step out to the two empty walls.
fn Routine.square_up(edit self) {
  if @floor.shape is :square { return }
  if Dancer.all.all(
    dancer => @floor.spot(dancer).is_central() != faces_lengthwise(@floor, dancer)
  ) {
    @floor.reshape(:square)
    @end_beat(:straight)
  }
}
