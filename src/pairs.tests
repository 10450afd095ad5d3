import ./diagrams { corner_box, facing_lines, floor_of, waves }

fn letters(found: [Pair]) -> Text {
  found.map(((one, other)) => one.letter + other.letter).join(" ")
}

test "dancers who are face to face pair up, if both were called" {
  expect letters(facing(floor_of(facing_lines), :everyone)) == "Ad aD Bc bC"
  expect letters(facing(floor_of(facing_lines), :ends)) == "Ad bC"
  expect facing(floor_of(corner_box), :heads) fails :facing_nobody(:boy_a)
  expect facing(Floor.home(), :everyone) fails :facing_nobody(:boy_a)
}

test "facing someone's back isn't being face to face" {
  expect facing(floor_of(waves), :ends) fails :facing_nobody(:boy_a)
}

test "a line pairs off from its end, past anyone who wasn't called" {
  expect letters(in_line(floor_of(waves), :everyone)) == "Aa Bb cC dD"
  expect letters(in_line(floor_of(waves), :centers)) == "aB Dc"
  expect letters(in_line(floor_of(waves), :boys)) == "AB DC"
  expect in_line(Floor.home(), :girls) fails :nobody_beside(:girl_a)
}

test "a couple stands side by side and faces one way" {
  expect letters(couples(Floor.home(), :everyone)) == "Aa Bb Cc Dd"
  expect couples(floor_of(waves), :everyone) fails :not_a_couple(:boy_a, :girl_a)
  expect couples(floor_of(facing_lines), :boys) fails :not_a_couple(:boy_a, :boy_b)
}

test "in a square, the heads are whoever stand with boys A and C" {
  mixed = floor_of(". Cv bv . / D> . . a< / c> . . B< / . d^ A^ .")
  expect letters(couples(mixed, :heads)) == "bC dA"
  expect letters(couples(mixed, :sides)) == "Ba Dc"
}
