// What the screen shows in a window smaller than 80 by 24.
import system { FakeDisk }
import ./dancers { Dancer }
import ./diagrams
import ./floor { Floor }
import ./practice { Practice, between, escape, floor_panel, one_line, to_facing_lines, undo }

with Fs, Disk, FileInfo, FileControl = FakeDisk.new()

test "a small window says so in the floor's place, and the keys go on working" {
  var practice = Practice.new()
  practice.session.resize((60, 18))
  expect floor_panel(practice.press("")) == "The window is too small."

  _ = practice.press("heads square through\r")
  practice.session.resize((80, 24))
  expect practice.picture() == diagrams.corner_box
}

test "the keys work in a window of any size" {
  var practice = Practice.new()
  practice.session.resize((each(0, 1, 10, 44, 60), each(0, 1, 5, 18)))
  _ = practice.press("trade\r0\rsides trade\r{undo}heads sq\t\r")
  practice.session.resize((80, 24))
  expect practice.picture() == diagrams.corner_box
}

// Whether the floor has all eight dancers, each with the arrow for their facing next to them.
fn shows_everyone(screen: Str, floor: Floor) -> Bool {
  lines = screen.lines()
  cells = lines.map(line => line.char_list())
  Dancer.all.all(dancer => {
    y = lines.find_where(line => line.starts_with("│") and line.contains(dancer.badge()))
      else return false
    x = lines[y].cut_text(dancer.badge()).0.char_count() + 1
    (arrow, places) = match floor.facing(dancer) {
      :north => ('▲', [(0, -1), (2, 0)])
      :south => ('▼', [(0, 1), (2, 0)])
      :east => ('►', [(2, 0), (2, 0)])
      :west => ('◄', [(-2, 0), (-2, 0)])
    }

    places.any(((east, south)) => cells.get(y + south)?.get(x + east) == arrow)
  })
}

test "a window of any size shows every dancer and arrow, or else says that it's too small" {
  set_time_limit(120s)
  var practice = Practice.new()
  _ = practice.press(each("", "turn back\r", to_facing_lines, "sides square through\r"))
  _ = practice.watch()
  for columns in 24..=82 {
    for rows in 1..=25 {
      practice.session.resize((columns, rows))
      screen = practice.press("")
      says_so = [screen, floor_panel(screen)].any(text => text.contains("The window is too small."))
      is_whole = shows_everyone(screen, practice.app.sequence.floor)
      expect (columns, rows, says_so) == (columns, rows, not is_whole)
      expect is_whole or columns < 66 or rows < 7
    }
  }
}

test "as a window gets shorter, the calls so far go, then the keys, and then the title" {
  (rows, has_title, has_keys, has_calls) = each(
    (14, true, true, true),
    (13, true, true, false),
    (12, true, true, false),
    (11, true, false, false),
    (10, false, false, false),
  )

  var practice = Practice.new()
  _ = practice.dance("heads dosado")
  practice.session.resize((80, rows))
  screen = practice.press("")
  expect screen.contains("Call the Dancers Home") == has_title
  expect screen.contains("^Q quit") == has_keys
  expect screen.contains("1. heads dosado") == has_calls
  expect screen.contains("Everyone's home") and screen.contains("Call: ")
}

test "a short window shows the call line under the dancers, and says what Enter will do" {
  var practice = Practice.new()
  practice.session.resize((80, 16))
  screen = practice.press("heads sq")
  expect screen.contains("Call: heads sq") and shows_everyone(screen, Floor.home())
  _ = practice.press(escape)
  expect between(practice.press("2"), "Call: 2 ", ".") == "Enter begins a medium round"
}

test "a small window shows a refusal and the call line, and loses nothing when it's enlarged" {
  var practice = Practice.new(), usual = Practice.new()
  practice.session.resize(each((80, 13), (40, 14), (40, 10)))
  expect practice.press("pass through\r").contains("Refused: pass through.")
  expect practice.press("heads sq").contains("Call: heads sq")
  practice.session.resize((80, 24))
  expect practice.press("") == usual.press("pass through\rheads sq")
}

test "any window from 40 by 10 up shows a refusal, what's typed, and what Enter will do with it" {
  set_time_limit(120s)
  (line, promise) = each(
    ("centers right and left through", ""),
    ("heads wheel and deal", ""),
    ("0", "Enter begins on the open floor."),
    ("  2  ", "Enter begins a medium round."),
  )

  // The calls so far fill their rows, and no refused call has a longer name.
  var practice = Practice.new()
  _ = practice.press("turn back\r".repeat(12) + "centers right and left through\r{line}")
  _ = practice.watch()
  wanted = [
    "Refused: centers right and left through. A square has no centers",
    "Call: {line.trim()} {promise}".trim(),
  ]
  for columns in 40..=82 {
    for rows in 10..=25 {
      practice.session.resize((columns, rows))
      said = one_line(practice.press(""))
      expect (columns, rows, wanted.filter(words => not said.contains(words)))
        == (columns, rows, [])
    }
  }
}
