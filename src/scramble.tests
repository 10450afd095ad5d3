import ./sequence { Sequence }

test "a scramble's way home can be danced, and is longer at a harder level" {
  set_time_limit(120s)
  (level, fewest, most) = each((Level.easy, 2, 2), (Level.medium, 3, 4), (Level.hard, 5, 7))
  var rng = random.new(each(1, 2))
  scramble = Scramble.new(level, edit rng)
  expect fewest <= scramble.way_home.size <= most
  expect level is :hard or pairs.couples(scramble.floor, :everyone).size == 4

  var sequence = Sequence.new(scramble.floor)
  for call in scramble.way_home {
    expect not sequence.floor.is_home()
    _ = sequence.add(call)
  }

  expect sequence.floor.is_home()
}

test "even easy scrambles vary" {
  set_time_limit(120s)
  var rng = random.new(7), seen = Set<Floor>()
  for _ in 0..12 { seen.add(Scramble.new(:easy, edit rng).floor) }
  expect seen.size >= 8
}
