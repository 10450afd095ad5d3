import ./calls { all_calls }
import ./names { all_names }
import ./reachable { every_call }

test "every call can be typed as the screen writes it" {
  for call in all_calls {
    expect parse(call.words()) == NamedCall { who: call.who, name: :plain(call.figure) }
  }

  for call in every_call { expect parse(call.words()) == call }
}

test "callers' own spellings are understood" {
  expect parse("  HEADS  Square Thru 4 ").words() == "heads square through"
  expect parse("head ladies chain").words() == "heads ladies chain"
  expect parse("four ladies chain").words() == "four ladies chain"
  expect parse("Do-si-do").words() == "dosado"
  expect parse("ladies U-turn back").words() == "girls turn back"
  expect parse("all circle left").words() == "circle left"
}

test "every other word for the dancers calls the right ones" {
  (words, who) = each(
    ("everyone everybody all", Who.everyone),
    ("head", Who.heads),
    ("side", Who.sides),
    ("center centres", Who.centers),
    ("men gents", Who.boys),
    ("ladies", Who.girls),
  )

  for word in words.words() {
    expect parse("{word} trade") == NamedCall { who, name: :plain(:trade) }
  }
}

test "every other name for a figure calls the right one" {
  expect parse("grand right and left").words() == "right and left grand"
  expect parse("promenade home").words() == "promenade"
  expect parse(each("do sa do", "do si do", "dosido")).words() == "dosado"
  expect parse(each("flutterwheel", "flutterw", "fl w")).words() == "flutter wheel"
  expect parse("square through four").words() == "square through"
  expect parse(each("girls chain", "Girls  ch")).words() == "ladies chain"
  expect parse("side girls chain").words() == "sides ladies chain"
}

test "words can be cut short" {
  expect parse("r&l thru").words() == "right and left through"
  expect parse("sides sq").words() == "sides square through"
  expect parse("all").words() == "allemande left"
  expect parse("c l").words() == "circle left"
  expect parse("trade b").words() == "trade by"
}

test "square through is four hands however it's shortened, unless it has another number" {
  start = each("square through", "square thru", "sq t", "squ thr", "square-thru")
  (number, name) = each(
    ("", "square through"),
    ("4", "square through"),
    ("f", "square through"),
    ("four", "square through"),
    ("2", "square through 2"),
    ("tw", "square through 2"),
    ("two", "square through 2"),
    ("3", "square through 3"),
    ("th", "square through 3"),
    ("three", "square through 3"),
  )

  line = "sides {start} {number}"
  expect parse(line).words() == "sides {name}" and likeliest(line)?.words() == "sides {name}"
}

test "square through takes no other number, and doesn't guess between two and three" {
  expect parse("sq thru {each("0", "1", "5", "22", "34", "3 4", "one", "five")}") fails :unknown
  expect parse("sq thru t") fails :ambiguous([:plain(:square_through_2), :plain(:square_through_3)])
}

test "nothing is guessed" {
  expect parse("circle") fails :ambiguous([
    :plain(:circle_left),
    :plain(:circle_right),
    :plain(:circle_to_a_line),
  ])
  expect parse("d") fails :ambiguous([:plain(:dosado), :plain(:dive_through)])
  expect parse(each("heads", "-")) fails :no_figure
  expect parse(
    each("spin the top", "square thru 5", "circle left half", "heads sides trade", "é")
  ) fails :unknown
}

test "a short form that could be allemande left, or a call for all, asks which" {
  expect parse("all le") fails :ambiguous([:plain(:allemande_left), :plain(:lead_right)])
  expect parse("all l") fails :ambiguous([
    :plain(:allemande_left),
    :plain(:ladies_chain),
    :plain(:lead_right),
  ])
  expect parse(each("all", "a l", "all lef")).words() == "allemande left"
  expect parse("all lea").words() == "lead right"
}

test "any line can be read" (line: Text) {
  expect (read(line).names else []).size <= all_names.size
}

test "saying only who is called is no call" {
  expect parse(each("boys", "girls")) fails :no_figure
  expect next_in_list("girls", is_forward: true).words() == "girls circle left"
}

test "a group that the screen names stays the one that's called, whatever follows" {
  who = each(Who.all)
  expect parse(who.name) fails :no_figure
  expect likeliest(who.name) is none
  expect next_in_list(who.name, is_forward: each(true, false)).who == who
  for other in Who.all { expect parse("{other.name} {who.name}") fails :unknown }
}

test "the other words for the dancers are no call either, unless they begin one in the list" {
  for word in "everybody head side center centres men gents".words() {
    expect parse(word) fails :no_figure
  }

  expect parse("ladies").words() == "ladies chain"
}

test "a call that's cut short is never taken for another" {
  for call in every_call {
    title = call.name.title()
    for size in 0..title.size {
      typed = title.first_bytes(size)

      // This is the whole name of one figure, as well as the start of "trade by".
      if typed.trim() == "trade" { continue }
      line = "{call.who.name} {typed}"
      expect (line, likeliest(line)?.who else call.who) == (line, call.who)
      understood = parse(line) catch :ambiguous(_) | :no_figure { continue }

      // Cut short of its number, a square through is the usual four hands.
      name = if title.starts_with("square through ") {
        Name.plain(:square_through)
      } else {
        call.name
      }

      expect (line, understood) == (line, NamedCall { ..call, name })
    }
  }
}

test "a short form of a strict name is read and finished as that name" {
  (typed, name) = each(
    ("fo", "four ladies chain"),
    ("four g", "four ladies chain"),
    ("all 4", "4 ladies chain"),
    ("4 girls", "4 ladies chain"),
    ("t l", "two ladies chain"),
    ("Two Girls Ch", "two ladies chain"),
    ("2 g c", "2 ladies chain"),
    ("heads 2", "heads 2 ladies chain"),
    ("partner trade", "partner trade"),
    ("ends par", "ends partner trade"),
  )

  expect parse(typed).words() == name and likeliest(typed)?.words() == name
}

test "a short form that fits several names is finished as a plain one, and never danced" {
  expect likeliest("t")?.words() == "trade by"
  expect likeliest("p t")?.words() == "pass through"
  expect parse("f") fails :ambiguous([
    :plain(:flutter_wheel),
    :plain(:ferris_wheel),
    :strict(:four_ladies),
  ])
  expect parse("p t") fails :ambiguous([:plain(:pass_through), :strict(:partner_trade)])
  expect parse("t") fails :ambiguous([
    :plain(:trade_by),
    :plain(:trade),
    :plain(:turn_back),
    :strict(:two_ladies),
  ])
}
