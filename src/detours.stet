// Paths that leave the grid's spots, for the figures in which couples wheel. They're only for the
// picture, and don't decide where anyone ends.
part of dance

// A point on a dancer's way. It's measured from the spot that they left and the way that they faced
// there, in quarters of a spot, and in quarter turns to the right.
pub data Waypoint { forward: i8, right: i8, turns: i8 }

// Shows the move that has been made since `start`, with a beat to each waypoint and one to finish.
// Those who move have the same number of waypoints.
fn Routine.end_detour(edit self, start: Floor, path_of: fn(Dancer) -> List<Waypoint>) {
  claim @floor == old @floor and @shows_floor()

  paths = Dancer.all.map(dancer => path_of(dancer))
  stops = paths.map(path => path.size).max() else 0
  for stop in 0..stops {
    @beats.push(Beat { floor: start, swerves: legs_to(paths, stop) })
  }

  @beats.push(Beat { floor: @floor, swerves: legs_to(paths, stops) })
}

// Each dancer's leg to their waypoint of that number, or after the last, to their spot.
fn legs_to(paths: [List<Waypoint>], stop: Int) -> [Swerve; 8] {
  require paths.size == 8, stop >= 0

  var legs = [Swerve.straight; 8]
  for at, path in paths { legs[at] = :detour(path.get(stop - 1), path.get(stop)) }
  legs
}

// In a flutter wheel, the right-hand dancers turn by the right arm in the middle of their box.
const flutter_leader: List<Waypoint> = [
  Waypoint { forward: 2, right: -3, turns: 0 },
  Waypoint { forward: 3, right: -2, turns: 1 },
  Waypoint { forward: 2, right: -1, turns: 2 },
  Waypoint { forward: 1, right: -2, turns: 3 },
]

// The others wait until the leader from the other couple comes by, and go round on the outside.
const flutter_follower: List<Waypoint> = [
  Waypoint { forward: 0, right: 0, turns: 0 },
  Waypoint { forward: 0, right: 0, turns: 0 },
  Waypoint { forward: 2, right: -1, turns: 0 },
  Waypoint { forward: 5, right: 2, turns: 1 },
]

// Half way through a wheel, a couple is level with its center's old spot, and faces along its line.
fn mid_wheel(start: Floor, dancer: Dancer, forward: i8) -> Waypoint {
  inward: i8 = if is_middle_toward(start, dancer, start.facing(dancer).right) { 1 } else { -1 }
  Waypoint {
    forward,
    right: if start.spot(dancer).is_central() { 0 } else { 4 * inward },
    turns: inward,
  }
}

// A couple wheels about the point between them, as that moves to where they'll end.
fn dealing_path(start: Floor, ended: Floor, dancer: Dancer) -> List<Waypoint> {
  advance = i8(start.spot(dancer).distance_to(ended.spot(dancer), start.facing(dancer)))
  [mid_wheel(start, dancer, 2 * advance + if start.spot(dancer).is_central() { -2 } else { 2 })]
}

// Everyone steps forward first. Those who face out go a little farther, to leave the center clear.
fn ferris_path(start: Floor, dancer: Dancer) -> List<Waypoint> {
  forward: i8 = if start.spot(dancer).is_central() { 1 } else { 4 }
  [
    Waypoint { forward: 2, right: 0, turns: 0 },
    mid_wheel(start, dancer, if faces_middle(start, dancer) { forward } else { forward + 1 }),
  ]
}
