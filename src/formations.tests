import ./diagrams {
  bodies, corner_box, facing_lines, floor_of, lines_facing_out, two_faced_lines, waves,
}
import ./model { Bodies }
import ./reachable { reachable_floors }

test "formations have their callers' names" {
  expect name(Floor.home()) == "Home"
  expect name(floor_of(facing_lines)) == "Facing lines"
  expect name(floor_of(lines_facing_out)) == "Lines facing out"
  expect name(floor_of(waves)) == "Waves"
  expect name(floor_of(two_faced_lines)) == "Two-faced lines"
  expect name(floor_of(". . . . / dv D^ c^ Cv / A^ av Bv b^ / . . . .")) == "Lines"
  expect name(floor_of(corner_box)) == "Eight chain through position"
  expect name(floor_of(". . . . / D> A> a< b< / d> c> C< B< / . . . ."))
    == "Double pass through position"
  expect name(floor_of(". . . . / c< D> b< C> / A< d> B< a> / . . . .")) == "Trade by position"
  expect name(floor_of(". . . . / c^ C< b< Dv / B^ d> A> av / . . . .")) == "T-bone"
}

// A depth says how far ahead of a dancer the middle is.
fn has_depths(set: Bodies, ends: Int, centers: Int) -> Bool {
  set.all(body => body.depth() == if body.is_center() { centers } else { ends })
}

fn name_in_model(set: Bodies) -> Str {
  if model.is_square(set) {
    return if set == model.home() { "Home" } else { "Square" }
  }

  if not set.all(body => body.dx.abs() == set[0].dx.abs()) { return "T-bone" }
  if model.is_waves(set) { return "Waves" }
  if model.is_two_faced(set) { return "Two-faced lines" }
  if has_depths(set, 1, 1) { return "Facing lines" }
  if has_depths(set, -1, -1) { return "Lines facing out" }
  if has_depths(set, 3, 1) { return "Double pass through position" }
  if has_depths(set, 3, -1) { return "Eight chain through position" }
  if has_depths(set, -3, 1) { return "Trade by position" }
  if model.is_lines(set) { "Lines" } else { "Columns" }
}

test "every position has the name that the model gives it" {
  set_time_limit(120s)
  for floor in reachable_floors() { expect name(floor) == name_in_model(bodies(floor)) }
}
