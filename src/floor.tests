test "at home each girl is on her partner's right, and the couples go counterclockwise" {
  expect Floor.home().diagram().join("\n") == """
    .  cv Cv .
    D> .  .  b<
    d> .  .  B<
    .  A^ a^ .
    """
}

test "two walls step in to make the other shapes" {
  var floor = Floor.home()
  floor.reshape(:wide)
  expect floor.diagram() == [".  .  .  .", "D> cv Cv b<", "d> A^ a^ B<", ".  .  .  ."]
  floor.reshape(:tall)
  expect floor.diagram() == [".  cv Cv .", ".  D> b< .", ".  d> B< .", ".  A^ a^ ."]
}

test "home takes the right spots and the right facings" {
  var floor = Floor.home()
  expect floor.is_home()
  match each(0..4) {
    0 => floor.face(:girl_d, :west)
    1 => floor.exchange(:boy_a, :girl_a)
    2 => floor.move_round(-2)
    else => floor.reshape(:wide)
  }

  expect not floor.is_home()
}
