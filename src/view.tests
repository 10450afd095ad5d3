// The call line, Tab and the arrows, and the help. The other tests of the screen are in
// call_list.tests and view_*.tests, and the helpers that they share are in practice.tests.
import system { FakeDisk }
import ./practice { Practice, down, escape, hint, save, to_facing_lines, undo, up }

with Fs, Disk, FileInfo, FileControl = FakeDisk.new()

test "the dancers walk through a call, and the caller is told when they're home" {
  var practice = Practice.new()
  expect practice.press("heads square thru\r").contains("1. heads square through")
  expect not practice.press("").contains("◄[A]") and practice.watch().contains("◄[A]")
  expect practice.press("allemande left\rpromenade\r").contains("Everyone's home, in 3 calls!")
}

test "a refused call is explained, and moves nobody" {
  var practice = Practice.new()
  expect practice.press("bend the line\r").contains("Refused: bend the line. The dancers aren't")
  expect practice.app.sequence.calls.is_empty() and practice.app.motion.is_still()
}

test "a line that isn't understood stays, to be corrected" {
  var practice = Practice.new()
  expect practice.press("circle\r")
    .contains("Do you mean circle left or circle right or circle to a line?")
  expect practice.press(" r\r").contains("1. circle right")
}

test "girls stands for ladies only once it can't be a call for the girls" {
  (line, answer) = each(
    ("ladies c", "1. ladies chain"),
    ("girls ch", "1. ladies chain"),
    ("girls c", "Do you mean circle left or circle right or circle to a line?"),
    ("girls l", "Do you mean ladies chain or lead right?"),
    ("girls chx", "The dancers don't know that one."),
  )

  var practice = Practice.new()
  expect practice.press("{line}\r").contains(answer)
}

test "a call can be taken back, even while it's being danced" {
  var practice = Practice.new()
  expect practice.press("circle left\r{undo}").contains("Took back circle left.")
  expect practice.app.sequence.floor.is_home() and practice.app.motion.is_still()
  expect practice.press(undo).contains("There's no call to take back.")
}

test "a long sequence shows its latest calls" {
  var practice = Practice.new()
  screen = practice.press("heads trade\r" + "turn back\r".repeat(30))
  expect screen.contains("31. turn back") and not screen.contains("1. heads trade")
}

test "Tab finishes a call, and the arrows choose another for the same dancers" {
  var practice = Practice.new()
  expect practice.press("heads pa\t").contains("Call: heads pass through")
  expect practice.press(down).contains("Call: heads star through")
  expect practice.press(up + "\r").contains("1. heads pass through")
}

test "Tab leaves a line alone if it begins no figure" {
  var practice = Practice.new()
  line = each("heads", "spin the top")
  _ = practice.press("{line}\t")
  expect practice.app.typed == line
}

test "Tab finishes four ladies chain as itself, and nobody in lines is ready for it" {
  var practice = Practice.new()
  screen = practice.press("{to_facing_lines}four\t")
  expect practice.app.typed == "four ladies chain"
  expect not screen.contains("Ready") and screen.contains("Nobody is positioned for it.")
}

test "Tab finishes a number as the call that it begins, and nobody is ready until then" {
  var practice = Practice.new()
  number = each("2", "4")
  expect not practice.press(number).contains("Ready")
  screen = practice.press("\t")
  expect practice.app.typed == "{number} ladies chain"
  expect screen.contains("Ready: ") and not screen.contains("Enter begins")
}

test "the arrows go on from a strict name's plain call, and round the ends of the list" {
  (line, key, next) = each(
    ("heads partner trade", down, "heads half sashay"),
    ("4 ladies chain", up, "dosado"),
    ("sides slide through", down, "sides circle left"),
    ("boys spin", up, "boys slide through"),
  )

  var practice = Practice.new()
  _ = practice.press(line + key)
  expect practice.app.typed == next
}

test "? opens the help only from an empty line" {
  var practice = Practice.new()
  expect practice.press("2?").contains("Call: 2?") and practice.app.page is none
}

const help: Str = embed "help.txt"

test "all of the help fits on the screen" {
  var practice = Practice.new()
  screen = practice.press("?")
  for line in help.lines() { expect screen.contains(line) }
}

test "while the help is open, undo, hint and save do nothing" {
  var practice = Practice.new()
  _ = practice.dance("heads trade")
  before = practice.press("")
  _ = practice.press("?")
  for key in [undo, hint, save] { expect practice.press(key).contains("How to call") }
  expect practice.press(escape) == before
  expect before.contains("1. heads trade") and practice.app.message.text == ""
}
