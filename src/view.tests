// The screen and the keys.
import system { FakeDisk }
import ./practice {
  Practice, backspace, between, down, escape, hint, one_line, open, save, to_facing_lines, undo, up,
}

with Fs, Disk, FileInfo, FileControl = FakeDisk.new()

test "the dancers walk through a call, and the caller is told when they're home" {
  var practice = Practice.new()
  expect practice.press("heads square thru\r").contains("1. heads square through")
  expect not practice.press("").contains("◄[A]") and practice.watch().contains("◄[A]")
  expect practice.press("allemande left\rpromenade\r").contains("Everyone's home, in 3 calls!")
}

test "a refused call is explained, and moves nobody" {
  var practice = Practice.new()
  expect practice.press("bend the line\r").contains("Refused: bend the line. The dancers aren't")
  expect practice.app.sequence.calls.is_empty() and practice.app.motion.is_still()
}

test "a line that isn't understood stays, to be corrected" {
  var practice = Practice.new()
  expect practice.press("circle\r")
    .contains("Do you mean circle left or circle right or circle to a line?")
  expect practice.press(" r\r").contains("1. circle right")
}

test "a call can be taken back, even while it's being danced" {
  var practice = Practice.new()
  expect practice.press("circle left\r{undo}").contains("Took back circle left.")
  expect practice.app.sequence.floor.is_home() and practice.app.motion.is_still()
  expect practice.press(undo).contains("There's no call to take back.")
}

test "a long sequence shows its latest calls" {
  var practice = Practice.new()
  screen = practice.press("heads trade\r" + "turn back\r".repeat(30))
  expect screen.contains("31. turn back") and not screen.contains("1. heads trade")
}

test "Tab finishes a call, and the arrows choose another for the same dancers" {
  var practice = Practice.new()
  expect practice.press("heads pa\t").contains("Call: heads pass through")
  expect practice.press(down).contains("Call: heads star through")
  expect practice.press(up + "\r").contains("1. heads pass through")
}

test "a session begins with an easy scramble" {
  app = App.new(1)
  expect app.scramble?.level == :easy and not app.sequence.floor.is_home()
}

test "following the hints brings any scramble home by the shortest way" {
  var practice = Practice.new()
  (key, level) = each(("1\r", "easy"), ("2\r", "medium"), ("3\r", "hard"))
  best =
    between(practice.press(key), "{level} scramble, ", " calls").to_int() else panic("no number")
  for _ in 0..best {
    call = between(practice.press(hint), "Try ", ",")
    _ = practice.press("{call}\r")
  }

  expect practice.press("").contains("Everyone's home, in {best} calls! There's no shorter way.")
}

test "a second hint shows the whole way, from wherever the caller has strayed" {
  var practice = Practice.new()
  way = between(
    practice.press("3\rboys turn back\rturn back\rturn back\r{hint}{hint}"),
    "The way home: ",
    ".",
  )
  expect practice.press(way.replace(", ", "\r") + "\r").contains("It can be done in")
  expect practice.press(hint).contains("The dancers are home already.")
}

test "the shorter way that's shown after a detour brings the same scramble home" {
  var practice = Practice.new()
  (key, level) = each(("1\r", "easy"), ("2\r", "medium"), ("3\r", "hard"))
  best = between(practice.press(key), "{level} scramble, ", " calls")
  hinted = between(practice.press("turn back\rturn back\r{hint}{hint}"), "The way home: ", ".")
  welcome = practice.press(hinted.replace(", ", "\r") + "\r")
  used = practice.app.sequence.calls.size
  shorter = between(welcome, "home, in {used} calls! It can be done in {best}: ", ". Ctrl-S saves")

  _ = practice.press(undo.repeat(used))
  again = practice.press(shorter.replace(", ", "\r") + "\r")
  expect again.contains("Everyone's home, in {best} calls! There's no shorter way.")
}

test "the wordiest way home fits on the screen" {
  // This is longer than any position's way home, when they were last measured.
  way = "heads turn back, centers square through, heads turn back, sides trade, centers right and left through, girls half sashay, sides star through"
  message = "Everyone's home, in 1000 calls! It can be done in 7: {way}. Ctrl-S saves your calls."
  var practice = Practice.new()
  practice.app.say(:good, message)
  expect one_line(practice.press("")).contains(message)
}

test "a first hint gives away only one call, at each new position and in each new round" {
  var practice = Practice.new()
  expect practice.press("heads square thru\r{hint}")
    .contains("Home is 2 calls away. Try allemande left,")
  expect practice.press(hint).contains("The way home: allemande left, promenade.")
  expect practice.press("0\rheads square thru\r{hint}").contains("Try allemande left,")
  expect practice.press("allemande left\r{hint}").contains("Home is 1 call away. Try promenade,")
}

test "a digit inside a call doesn't begin a new round" {
  var practice = Practice.new()
  expect practice.press("trade\rsquare thru 1\r").contains("The dancers don't know that one.")
  expect practice.app.sequence.calls.size == 1
  _ = practice.press(escape)
  expect practice.press("trade\rheads square thru 3\r").contains("3. heads square through 3")
}

test "typing a round's number keeps the round, until Enter begins the next" {
  var practice = Practice.new()
  screen = practice.press("heads square through\rallemande left\rpromenade\r2")
  expect screen.contains("1. heads square through  2. allemande left  3. promenade")
  expect screen.contains("Enter begins a medium round")
  expect not practice.press(escape).contains("Enter begins")
  expect practice.press(save).contains("Saved in notes.")
  expect notes.read_lines("notes")[1..]
    == ["  1. heads square through", "  2. allemande left", "  3. promenade"]

  expect practice.press("2\r").contains("medium scramble")
  expect practice.app.typed == "" and practice.app.sequence.calls.is_empty()
}

test "the screen says what Enter will do with a round's number, and hides no message" {
  (line, promise, begun) = each(
    ("0", "Enter begins on the open floor", "open floor"),
    (" 1", "Enter begins an easy round", "easy scramble"),
    ("2 ", "Enter begins a medium round", "medium scramble"),
    ("  3  ", "Enter begins a hard round", "hard scramble"),
  )

  var practice = Practice.new()
  screen = practice.press("trade\r{line}{save}")
  expect screen.contains(promise) and screen.contains("Not saved.")
  expect not practice.press("x").contains("Enter begins")
  expect practice.press("{backspace}\r").lines()[0].contains(begun)
  expect practice.app.typed == "" and practice.app.sequence.calls.is_empty()
}

test "any other number on its own isn't understood" {
  var practice = Practice.new()
  line = each("4", " 4 ", "9", "00", "02", "12", "1 2", "+1", "-2", "2.")
  screen = practice.press("heads dosado\r{line}")
  expect not screen.contains("Enter begins") and not screen.contains("Ready")
  expect practice.press("\r").contains("The dancers don't know that one.")
  expect practice.app.typed == line and practice.app.sequence.calls.size == 1
}

test "? opens the help only from an empty line" {
  var practice = Practice.new()
  expect practice.press("2?").contains("Call: 2?") and practice.app.page is none
}

test "a save that fails says so, and can be tried again" {
  var practice = Practice.new()
  expect practice.press("trade\r{save}").contains("Not saved. A note has to be")
  Fs.free_bytes = 0
  expect practice.press("trade\r{save}").contains("Not saved. \"notes\"")
  Fs.free_bytes = 1_000_000
  expect practice.press(save).contains("Saved in notes.")
  expect notes.read_lines("notes") == ["From home, in 2 calls:", "  1. trade", "  2. trade"]
}

test "saved notes can be read without leaving the round" {
  var practice = Practice.new()
  expect practice.press(open).contains("You have no notes yet.")
  expect practice.press("heads dosado\r{save}{open}1\r").contains("From home, in 1 call:")
  expect not practice.press(escape).contains("From home")
  expect practice.press("trade\r").contains("1. heads dosado  2. trade")
}

test "notes that can't be read aren't taken for no notes, and aren't saved over" {
  io.make_folders("notes")
  var practice = Practice.new()
  expect practice.press(open).contains("Can't read your notes.")
  expect practice.press("heads dosado\r{save}").contains("Not saved.")
  expect io.stat("notes")?.kind == :folder
}

test "all of the help fits on the screen" {
  var practice = Practice.new()
  screen = practice.press("?")
  for line in help.lines() { expect screen.contains(line) }
}

test "Tab finishes four ladies chain as itself, and nobody in lines is ready for it" {
  var practice = Practice.new()
  screen = practice.press("{to_facing_lines}four\t")
  expect practice.app.typed == "four ladies chain"
  expect not screen.contains("Ready") and screen.contains("Nobody is positioned for it.")
}

test "Tab finishes a number as the call that it begins, and nobody is ready until then" {
  var practice = Practice.new()
  number = each("2", "4")
  expect not practice.press(number).contains("Ready")
  screen = practice.press("\t")
  expect practice.app.typed == "{number} ladies chain"
  expect screen.contains("Ready: ") and not screen.contains("Enter begins")
}

test "girls stands for ladies only once it can't be a call for the girls" {
  (line, answer) = each(
    ("ladies c", "1. ladies chain"),
    ("girls ch", "1. ladies chain"),
    ("girls c", "Do you mean circle left or circle right or circle to a line?"),
    ("girls l", "Do you mean ladies chain or lead right?"),
    ("girls chx", "The dancers don't know that one."),
  )

  var practice = Practice.new()
  expect practice.press("{line}\r").contains(answer)
}

test "the arrows go on from a strict name's plain call, and round the ends of the list" {
  (line, key, next) = each(
    ("heads partner trade", down, "heads half sashay"),
    ("4 ladies chain", up, "dosado"),
    ("sides slide through", down, "sides circle left"),
    ("boys spin", up, "boys slide through"),
  )

  var practice = Practice.new()
  _ = practice.press(line + key)
  expect practice.app.typed == next
}

test "Tab leaves a line alone if it begins no figure" {
  var practice = Practice.new()
  line = each("heads", "spin the top")
  _ = practice.press("{line}\t")
  expect practice.app.typed == line
}

test "while the help is open, undo, hint and save do nothing" {
  var practice = Practice.new()
  _ = practice.dance("heads trade")
  before = practice.press("")
  _ = practice.press("?")
  for key in [undo, hint, save] { expect practice.press(key).contains("How to call") }
  expect practice.press(escape) == before
  expect before.contains("1. heads trade") and practice.app.message.text == ""
}

test "a refused call doesn't make the next hint a first one" {
  var practice = Practice.new()
  expect practice.press("heads square through\r{hint}").contains("Home is 2 calls away.")
  _ = practice.refuse("promenade", "promenade")
  expect practice.press(hint).contains("The way home: allemande left, promenade.")
}

test "a sequence can be saved each time that it's home, and is kept only once" {
  var practice = Practice.new()
  for keys in ["heads dosado\r", "sides dosado\r", undo] {
    expect not practice.press(keys).contains("Saved in")
    expect practice.press(save).contains("Saved in")
  }

  expect notes.read_lines("notes").filter(line => line.starts_with("From"))
    == ["From home, in 1 call:", "From home, in 2 calls:"]
}
