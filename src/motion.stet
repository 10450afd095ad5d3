// Plays a call's beats. This only affects the picture: the call itself has already been danced.
import ./dance { Beat, Waypoint }
import ./dancers { Dancer }
import ./floor { Floor }
import ./grid { Direction }

pub const ticks_per_beat = 8

// How far dancers leave their path to get round each other, in spots.
const swerve_width = 0.25

// Where to draw a dancer, who may be between spots.
pub data Pose { column: F64, row: F64, facing: Direction }

// `floor` is where the first of `beats` begins, and `ticks` is how much of that has been played.
pub type Motion { floor: Floor, beats: List<Beat>, ticks: Size = 0 }
  claim @ticks < ticks_per_beat and (@ticks == 0 or not @beats.is_empty())

pub fn Motion.new(floor: Floor, take beats: List<Beat> = []) -> Motion { Motion { floor, beats } }

pub fn Motion.is_still(self) -> Bool { @beats.is_empty() }

// Where the picture will be once every beat has been played.
pub spec fn Motion.resting_floor(self) -> Floor { @beats.last()?.floor else @floor }

spec fn Motion.ticks_left(self) -> Int { @beats.size * ticks_per_beat - @ticks }

pub fn Motion.tick(edit self) {
  claim @resting_floor() == (old self).resting_floor()

  // The dancers always come to rest.
  claim (old self).is_still() or 0 <= @ticks_left() < (old self).ticks_left()

  if @beats.is_empty() { return }
  @ticks += 1
  if @ticks >= ticks_per_beat {
    @floor = @beats.remove(0).floor
    @ticks = 0
  }
}

pub fn Motion.pose(self, dancer: Dancer) -> Pose {
  // Dancers who have stopped are drawn on their own spots, facing their own ways.
  claim if @is_still() {
    result.column == F64(@resting_floor().spot(dancer).column)
      and result.row == F64(@resting_floor().spot(dancer).row)
      and result.facing == @resting_floor().facing(dancer)
  }

  beat = @beats.first() else Beat { floor: @floor, swerves: [:straight; 8] }
  (from, to) = (@floor.spot(dancer), beat.floor.spot(dancer))
  (east, south) = (to.column - from.column, to.row - from.row)
  done = F64(@ticks) / F64(ticks_per_beat)
  arc = 4.0 * done * (1.0 - done) * swerve_width
  swerve = beat.swerves[Int(dancer)]
  leftward = match swerve {
    :straight => 0.0
    :left => arc
    :right => -arc
    :detour(last, next) =>
      return between(pose_at(@floor, dancer, last), pose_at(beat.floor, dancer, next), done)
  }

  facing = @floor.facing(dancer)
  turns_left = swerve is :right or from.distance_to(to, facing.left) > 0
  Pose {
    column: F64(from.column) + done * F64(east) + leftward * F64(south.sign()),
    row: F64(from.row) + done * F64(south) - leftward * F64(east.sign()),
    facing: turning(facing, beat.floor.facing(dancer), turns_left, done),
  }
}

// A dancer at a waypoint, or with none, on their own spot.
fn pose_at(floor: Floor, dancer: Dancer, waypoint: Waypoint?) -> Pose {
  point = waypoint else Waypoint { forward: 0, right: 0, turns: 0 }
  (spot, ahead) = (floor.spot(dancer), floor.facing(dancer))
  east = point.forward * ahead.columns + point.right * ahead.right.columns
  south = point.forward * ahead.rows + point.right * ahead.right.rows
  Pose {
    column: F64(spot.column) + F64(east) / 4.0,
    row: F64(spot.row) + F64(south) / 4.0,
    facing: ahead.turned(point.turns),
  }
}

fn between(from: Pose, to: Pose, done: F64) -> Pose {
  Pose {
    column: from.column + done * (to.column - from.column),
    row: from.row + done * (to.row - from.row),
    facing: turning(from.facing, to.facing, turns_left: false, done: done),
  }
}

// Half way through turning around, a dancer faces sideways, along the curve that they're walking.
fn turning(from: Direction, to: Direction, turns_left: Bool, done: F64) -> Direction {
  if to == from.opposite and 0.25 <= done < 0.75 {
    return if turns_left { from.left } else { from.right }
  }

  if done < 0.6 { from } else { to }
}
