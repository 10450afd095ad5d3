// A practice round: beginning it, asking for hints, and saving it as a note.
import io
import system { FakeDisk }
import ./app { App }
import ./notes
import ./practice { Practice, backspace, between, escape, hint, one_line, open, save, undo }

with Fs, Disk, FileInfo, FileControl = FakeDisk.new()

test "a session begins with an easy scramble" {
  app = App.new(1)
  expect app.scramble?.level == :easy and not app.sequence.floor.is_home()
}

test "typing a round's number keeps the round, until Enter begins the next" {
  var practice = Practice.new()
  screen = practice.press("heads square through\rallemande left\rpromenade\r2")
  expect screen.contains("1. heads square through  2. allemande left  3. promenade")
  expect screen.contains("Enter begins a medium round")
  expect not practice.press(escape).contains("Enter begins")
  expect practice.press(save).contains("Saved in notes.")
  expect notes.read_lines("notes")[1..]
    == ["  1. heads square through", "  2. allemande left", "  3. promenade"]

  expect practice.press("2\r").contains("medium scramble")
  expect practice.app.typed == "" and practice.app.sequence.calls.is_empty()
}

test "the screen says what Enter will do with a round's number, and hides no message" {
  (line, promise, begun) = each(
    ("0", "Enter begins on the open floor", "open floor"),
    (" 1", "Enter begins an easy round", "easy scramble"),
    ("2 ", "Enter begins a medium round", "medium scramble"),
    ("  3  ", "Enter begins a hard round", "hard scramble"),
  )

  var practice = Practice.new()
  screen = practice.press("trade\r{line}{save}")
  expect screen.contains(promise) and screen.contains("Not saved.")
  expect not practice.press("x").contains("Enter begins")
  expect practice.press("{backspace}\r").lines()[0].contains(begun)
  expect practice.app.typed == "" and practice.app.sequence.calls.is_empty()
}

test "a digit inside a call doesn't begin a new round" {
  var practice = Practice.new()
  expect practice.press("trade\rsquare thru 1\r").contains("The dancers don't know that one.")
  expect practice.app.sequence.calls.size == 1
  _ = practice.press(escape)
  expect practice.press("trade\rheads square thru 3\r").contains("3. heads square through 3")
}

test "any other number on its own isn't understood" {
  var practice = Practice.new()
  line = each("4", " 4 ", "9", "00", "02", "12", "1 2", "+1", "-2", "2.")
  screen = practice.press("heads dosado\r{line}")
  expect not screen.contains("Enter begins") and not screen.contains("Ready")
  expect practice.press("\r").contains("The dancers don't know that one.")
  expect practice.app.typed == line and practice.app.sequence.calls.size == 1
}

test "a first hint gives away only one call, at each new position and in each new round" {
  var practice = Practice.new()
  expect practice.press("heads square thru\r{hint}")
    .contains("Home is 2 calls away. Try allemande left,")
  expect practice.press(hint).contains("The way home: allemande left, promenade.")
  expect practice.press("0\rheads square thru\r{hint}").contains("Try allemande left,")
  expect practice.press("allemande left\r{hint}").contains("Home is 1 call away. Try promenade,")
}

test "a refused call doesn't make the next hint a first one" {
  var practice = Practice.new()
  expect practice.press("heads square through\r{hint}").contains("Home is 2 calls away.")
  _ = practice.refuse("promenade", "promenade")
  expect practice.press(hint).contains("The way home: allemande left, promenade.")
}

test "following the hints brings any scramble home by the shortest way" {
  var practice = Practice.new()
  (key, level) = each(("1\r", "easy"), ("2\r", "medium"), ("3\r", "hard"))
  best =
    between(practice.press(key), "{level} scramble, ", " calls").to_int() else panic("no number")
  for _ in 0..best {
    call = between(practice.press(hint), "Try ", ",")
    _ = practice.press("{call}\r")
  }

  expect practice.press("").contains("Everyone's home, in {best} calls! There's no shorter way.")
}

test "a second hint shows the whole way, from wherever the caller has strayed" {
  var practice = Practice.new()
  way = between(
    practice.press("3\rboys turn back\rturn back\rturn back\r{hint}{hint}"),
    "The way home: ",
    ".",
  )
  expect practice.press(way.replace(", ", "\r") + "\r").contains("It can be done in")
  expect practice.press(hint).contains("The dancers are home already.")
}

test "the shorter way that's shown after a detour brings the same scramble home" {
  var practice = Practice.new()
  (key, level) = each(("1\r", "easy"), ("2\r", "medium"), ("3\r", "hard"))
  best = between(practice.press(key), "{level} scramble, ", " calls")
  hinted = between(practice.press("turn back\rturn back\r{hint}{hint}"), "The way home: ", ".")
  welcome = practice.press(hinted.replace(", ", "\r") + "\r")
  used = practice.app.sequence.calls.size
  shorter = between(welcome, "home, in {used} calls! It can be done in {best}: ", ". Ctrl-S saves")

  _ = practice.press(undo.repeat(used))
  again = practice.press(shorter.replace(", ", "\r") + "\r")
  expect again.contains("Everyone's home, in {best} calls! There's no shorter way.")
}

test "the wordiest way home fits on the screen" {
  // This is longer than any position's way home, when they were last measured.
  way = "heads turn back, centers square through, heads turn back, sides trade, centers right and left through, girls half sashay, sides star through"
  message = "Everyone's home, in 1000 calls! It can be done in 7: {way}. Ctrl-S saves your calls."
  var practice = Practice.new()
  practice.app.say(:good, message)
  expect one_line(practice.press("")).contains(message)
}

test "a sequence can be saved each time that it's home, and is kept only once" {
  var practice = Practice.new()
  for keys in ["heads dosado\r", "sides dosado\r", undo] {
    expect not practice.press(keys).contains("Saved in")
    expect practice.press(save).contains("Saved in")
  }

  expect notes.read_lines("notes").filter(line => line.starts_with("From"))
    == ["From home, in 1 call:", "From home, in 2 calls:"]
}

test "a save that fails says so, and can be tried again" {
  var practice = Practice.new()
  expect practice.press("trade\r{save}").contains("Not saved. A note has to be")
  Fs.free_bytes = 0
  expect practice.press("trade\r{save}").contains("Not saved. \"notes\"")
  Fs.free_bytes = 1_000_000
  expect practice.press(save).contains("Saved in notes.")
  expect notes.read_lines("notes") == ["From home, in 2 calls:", "  1. trade", "  2. trade"]
}

test "saved notes can be read without leaving the round" {
  var practice = Practice.new()
  expect practice.press(open).contains("You have no notes yet.")
  expect practice.press("heads dosado\r{save}{open}1\r").contains("From home, in 1 call:")
  expect not practice.press(escape).contains("From home")
  expect practice.press("trade\r").contains("1. heads dosado  2. trade")
}

test "notes that can't be read aren't taken for no notes, and aren't saved over" {
  io.make_folders("notes")
  var practice = Practice.new()
  expect practice.press(open).contains("Can't read your notes.")
  expect practice.press("heads dosado\r{save}").contains("Not saved.")
  expect io.stat("notes")?.kind == :folder
}
