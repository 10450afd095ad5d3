const heads_star_through = Call { who: :heads, figure: :star_through }

test "a refused call isn't recorded, and moves nobody" {
  var sequence = Sequence.new(Floor.home())
  _ = sequence.add(Call { who: :heads, figure: :half_sashay })
  before = sequence

  // The heads have already stepped in when this one is found to be impossible.
  expect sequence.add(Call { who: :heads, figure: :ladies_chain }) fails :girl_not_on_right(
    :girl_a, :boy_a,
  )
  expect sequence == before
}

test "undo takes back one call at a time, as far as the start" {
  var sequence = Sequence.new(Floor.home())
  _ = sequence.add(heads_star_through)
  after_one = sequence
  _ = sequence.add(Call { figure: :turn_back })
  expect sequence.undo() == Call { figure: :turn_back } and sequence == after_one
  expect sequence.undo() == heads_star_through and sequence.floor.is_home()
  expect sequence.undo() is none and sequence.floor.is_home()
}
