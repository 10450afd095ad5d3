import ./diagrams { corner_box, facing_lines, floor_of, lines_facing_out, waves }

test "formations have their callers' names" {
  expect name(Floor.home()) == "Home"
  expect name(floor_of(facing_lines)) == "Facing lines"
  expect name(floor_of(lines_facing_out)) == "Lines facing out"
  expect name(floor_of(waves)) == "Lines"
  expect name(floor_of(corner_box)) == "Eight chain through position"
  expect name(floor_of(". . . . / D> A> a< b< / d> c> C< B< / . . . ."))
    == "Double pass through position"
  expect name(floor_of(". . . . / c< D> b< C> / A< d> B< a> / . . . .")) == "Trade by position"
  expect name(floor_of(". . . . / c^ C< b< Dv / B^ d> A> av / . . . .")) == "T-bone"
}
