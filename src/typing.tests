import ./calls { all_calls }

test "every call can be typed as the screen writes it" {
  for call in all_calls { expect parse(call.words()) == call }
}

test "callers' own spellings are understood" {
  expect parse("  HEADS  Square Thru 4 ").words() == "heads square through"
  expect parse("head ladies chain").words() == "heads ladies chain"
  expect parse("four ladies chain").words() == "ladies chain"
  expect parse("Do-si-do").words() == "dosado"
  expect parse("ladies U-turn back").words() == "girls turn back"
  expect parse("all circle left").words() == "circle left"
}

test "words can be cut short" {
  expect parse("r&l thru").words() == "right and left through"
  expect parse("sides sq").words() == "sides square through"
  expect parse("all").words() == "allemande left"
  expect parse("c l").words() == "circle left"
  expect parse("trade b").words() == "trade by"
}

test "nothing is guessed" {
  expect parse("circle") fails :ambiguous([:circle_left, :circle_right])
  expect parse(each("heads", "-")) fails :no_figure
  expect parse(
    each("swing thru", "square thru 3", "circle left half", "heads sides trade", "é")
  ) fails :unknown
}

test "any line can be read" (line: Text) { expect read(line).figures.size <= Figure.all.size }
