import ./calls { Figure }
import ./diagrams { corner_box, facing_lines, floor_of, home, lines_facing_out, sketch, waves }

fn danced(from: Str, who: Who, figure: Figure) -> Text {
  sketch(perform(floor_of(from), Call { who, figure }).floor)
}

test "pass through" {
  expect danced(facing_lines, :everyone, :pass_through) == lines_facing_out
  expect danced(home, :heads, :pass_through) == ". A^ a^ . / D> . . b< / d> . . B< / . cv Cv ."
  expect danced(lines_facing_out, :everyone, :pass_through) fails :facing_nobody(:boy_a)
  expect danced(home, :everyone, :pass_through) fails :would_collide
}

test "dosado ends where it began" {
  expect danced(corner_box, :everyone, :dosado) == corner_box
  expect danced(home, :sides, :dosado) == home
}

test "star through" {
  expect danced(home, :heads, :star_through) == ". . . . / D> A> a< b< / d> c> C< B< / . . . ."
  expect danced(
    ". . . . / Dv dv cv Cv / A^ a^ b^ B^ / . . . .",
    :everyone,
    :star_through,
  ) fails :not_boy_and_girl(:boy_a, :boy_d)
}

test "trade" {
  expect danced(home, :sides, :trade) == ". cv Cv . / d< . . B> / D< . . b> / . A^ a^ ."
  expect danced(waves, :centers, :trade) == ". . . . / d^ cv D^ Cv / A^ Bv a^ bv / . . . ."
  expect danced(home, each(:centers, :ends), :trade) fails :no_centers
}

test "half sashay" {
  expect danced(home, :heads, :half_sashay) == ". Cv cv . / D> . . b< / d> . . B< / . a^ A^ ."
  expect danced(waves, :everyone, :half_sashay) fails :not_a_couple(:boy_a, :girl_a)
}

test "turn back" {
  expect danced(home, :girls, :turn_back) == ". c^ Cv . / D> . . b> / d< . . B< / . A^ av ."
}
