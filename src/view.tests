// The screen and the keys.
import system { FakeDisk }
import ./dance
import ./dancers { Dancer }
import ./diagrams { bodies, sketch }
import ./floor { Floor }
import ./model { Bodies }
import ./practice {
  Practice, backspace, between, down, escape, hint, one_line, open, pictured_floor, save,
  to_facing_lines, undo, up,
}

with Fs, Disk, FileInfo, FileControl = FakeDisk.new()

test "the dancers walk through a call, and the caller is told when they're home" {
  var practice = Practice.new()
  expect practice.press("heads square thru\r").contains("1. heads square through")
  expect not practice.press("").contains("◄[A]") and practice.watch().contains("◄[A]")
  expect practice.press("allemande left\rpromenade\r").contains("Everyone's home, in 3 calls!")
}

test "a refused call is explained, and moves nobody" {
  var practice = Practice.new()
  expect practice.press("bend the line\r").contains("Refused: bend the line. The dancers aren't")
  expect practice.app.sequence.calls.is_empty() and practice.app.motion.is_still()
}

test "a line that isn't understood stays, to be corrected" {
  var practice = Practice.new()
  expect practice.press("circle\r")
    .contains("Do you mean circle left or circle right or circle to a line?")
  expect practice.press(" r\r").contains("1. circle right")
}

test "a call can be taken back, even while it's being danced" {
  var practice = Practice.new()
  expect practice.press("circle left\r{undo}").contains("Took back circle left.")
  expect practice.app.sequence.floor.is_home() and practice.app.motion.is_still()
  expect practice.press(undo).contains("There's no call to take back.")
}

test "a long sequence shows its latest calls" {
  var practice = Practice.new()
  screen = practice.press("heads trade\r" + "turn back\r".repeat(30))
  expect screen.contains("31. turn back") and not screen.contains("1. heads trade")
}

test "Tab finishes a call, and the arrows choose another for the same dancers" {
  var practice = Practice.new()
  expect practice.press("heads pa\t").contains("Call: heads pass through")
  expect practice.press(down).contains("Call: heads star through")
  expect practice.press(up + "\r").contains("1. heads pass through")
}

test "a session begins with an easy scramble" {
  app = App.new(1)
  expect app.scramble?.level == :easy and not app.sequence.floor.is_home()
}

test "following the hints brings any scramble home by the shortest way" {
  var practice = Practice.new()
  (key, level) = each(("1\r", "easy"), ("2\r", "medium"), ("3\r", "hard"))
  best =
    between(practice.press(key), "{level} scramble, ", " calls").to_int() else panic("no number")
  for _ in 0..best {
    call = between(practice.press(hint), "Try ", ",")
    _ = practice.press("{call}\r")
  }

  expect practice.press("").contains("Everyone's home, in {best} calls! There's no shorter way.")
}

test "a second hint shows the whole way, from wherever the caller has strayed" {
  var practice = Practice.new()
  way = between(
    practice.press("3\rboys turn back\rturn back\rturn back\r{hint}{hint}"),
    "The way home: ",
    ".",
  )
  expect practice.press(way.replace(", ", "\r") + "\r").contains("It can be done in")
  expect practice.press(hint).contains("The dancers are home already.")
}

test "the shorter way that's shown after a detour brings the same scramble home" {
  var practice = Practice.new()
  (key, level) = each(("1\r", "easy"), ("2\r", "medium"), ("3\r", "hard"))
  best = between(practice.press(key), "{level} scramble, ", " calls")
  hinted = between(practice.press("turn back\rturn back\r{hint}{hint}"), "The way home: ", ".")
  welcome = practice.press(hinted.replace(", ", "\r") + "\r")
  used = practice.app.sequence.calls.size
  shorter = between(welcome, "home, in {used} calls! It can be done in {best}: ", ". Ctrl-S saves")

  _ = practice.press(undo.repeat(used))
  again = practice.press(shorter.replace(", ", "\r") + "\r")
  expect again.contains("Everyone's home, in {best} calls! There's no shorter way.")
}

test "the wordiest way home fits on the screen" {
  // This is longer than any position's way home, when they were last measured.
  way = "heads turn back, centers square through, heads turn back, sides trade, centers right and left through, girls half sashay, sides star through"
  message = "Everyone's home, in 1000 calls! It can be done in 7: {way}. Ctrl-S saves your calls."
  var practice = Practice.new()
  practice.app.say(:good, message)
  expect one_line(practice.press("")).contains(message)
}

test "a first hint gives away only one call, at each new position and in each new round" {
  var practice = Practice.new()
  expect practice.press("heads square thru\r{hint}")
    .contains("Home is 2 calls away. Try allemande left,")
  expect practice.press(hint).contains("The way home: allemande left, promenade.")
  expect practice.press("0\rheads square thru\r{hint}").contains("Try allemande left,")
  expect practice.press("allemande left\r{hint}").contains("Home is 1 call away. Try promenade,")
}

test "a digit inside a call doesn't begin a new round" {
  var practice = Practice.new()
  expect practice.press("trade\rsquare thru 1\r").contains("The dancers don't know that one.")
  expect practice.app.sequence.calls.size == 1
  _ = practice.press(escape)
  expect practice.press("trade\rheads square thru 3\r").contains("3. heads square through 3")
}

test "typing a round's number keeps the round, until Enter begins the next" {
  var practice = Practice.new()
  screen = practice.press("heads square through\rallemande left\rpromenade\r2")
  expect screen.contains("1. heads square through  2. allemande left  3. promenade")
  expect screen.contains("Enter begins a medium round")
  expect not practice.press(escape).contains("Enter begins")
  expect practice.press(save).contains("Saved in notes.")
  expect notes.read_lines("notes")[1..]
    == ["  1. heads square through", "  2. allemande left", "  3. promenade"]

  expect practice.press("2\r").contains("medium scramble")
  expect practice.app.typed == "" and practice.app.sequence.calls.is_empty()
}

test "the screen says what Enter will do with a round's number, and hides no message" {
  (line, promise, begun) = each(
    ("0", "Enter begins on the open floor", "open floor"),
    (" 1", "Enter begins an easy round", "easy scramble"),
    ("2 ", "Enter begins a medium round", "medium scramble"),
    ("  3  ", "Enter begins a hard round", "hard scramble"),
  )

  var practice = Practice.new()
  screen = practice.press("trade\r{line}{save}")
  expect screen.contains(promise) and screen.contains("Not saved.")
  expect not practice.press("x").contains("Enter begins")
  expect practice.press("{backspace}\r").lines()[0].contains(begun)
  expect practice.app.typed == "" and practice.app.sequence.calls.is_empty()
}

test "any other number on its own isn't understood" {
  var practice = Practice.new()
  line = each("4", " 4 ", "9", "00", "02", "12", "1 2", "+1", "-2", "2.")
  screen = practice.press("heads dosado\r{line}")
  expect not screen.contains("Enter begins") and not screen.contains("Ready")
  expect practice.press("\r").contains("The dancers don't know that one.")
  expect practice.app.typed == line and practice.app.sequence.calls.size == 1
}

test "? opens the help only from an empty line" {
  var practice = Practice.new()
  expect practice.press("2?").contains("Call: 2?") and practice.app.page is none
}

test "a save that fails says so, and can be tried again" {
  var practice = Practice.new()
  expect practice.press("trade\r{save}").contains("Not saved. A note has to be")
  Fs.free_bytes = 0
  expect practice.press("trade\r{save}").contains("Not saved. \"notes\"")
  Fs.free_bytes = 1_000_000
  expect practice.press(save).contains("Saved in notes.")
  expect notes.read_lines("notes") == ["From home, in 2 calls:", "  1. trade", "  2. trade"]
}

test "saved notes can be read without leaving the round" {
  var practice = Practice.new()
  expect practice.press(open).contains("You have no notes yet.")
  expect practice.press("heads dosado\r{save}{open}1\r").contains("From home, in 1 call:")
  expect not practice.press(escape).contains("From home")
  expect practice.press("trade\r").contains("1. heads dosado  2. trade")
}

test "notes that can't be read aren't taken for no notes, and aren't saved over" {
  io.make_folders("notes")
  var practice = Practice.new()
  expect practice.press(open).contains("Can't read your notes.")
  expect practice.press("heads dosado\r{save}").contains("Not saved.")
  expect io.stat("notes")?.kind == :folder
}

test "all of the help fits on the screen" {
  var practice = Practice.new()
  screen = practice.press("?")
  for line in help.lines() { expect screen.contains(line) }
}

// Most choices type a whole call, and each of its keys draws the screen.
type Choices = List<u8> where it.size <= 60

test "no keys, on a screen of any size, put two dancers on one spot" (
  choices: Choices,
  columns: u8,
  rows: u8,
) {
  keys = calls.all_calls.map(call => "{call.words()}\r")
    + ["0", "1", "\r", "0\r", "1\r", "?", "é", "\t", up, down, save, open, escape, hint, undo].map(
      key => copy key
    )
  var practice = Practice.new()
  practice.session.resize((Int(columns), Int(rows)))
  for choice in choices {
    practice.session.advance(tick)
    _ = practice.press(keys[choice % keys.size])
    expect Set.of(Dancer.all.map(dancer => practice.app.sequence.floor.spot(dancer))).size == 8
  }
}

// A number chooses among the calls that the model accepts, or among those that it refuses.
type Step = accepted(u8) | refused(u8) | follow_hint | take_back | keep | open_floor | new_round
type Steps = List<(Step, Bool)> where it.size <= 12

// The model of a round: where the dancers stood at its start, and after each call.
type Round { past: List<Bodies> }

fn Round.of(practice: Practice) -> Round { Round { past: [bodies(practice.app.sequence.floor)] } }

fn Round.now(self) -> Bodies { @past[@past.size - 1] }

fn Round.is_won(self) -> Bool { @past.size > 1 and @now() == model.home() }

fn Round.choose(self, choice: u8, is_accepted: Bool) -> Call {
  options = calls.all_calls.filter(call => (model.after(@now(), call) is not none) == is_accepted)
  options[Int(choice) % options.size]
}

fn reason_for_refusing(floor: Floor, call: Call) -> Text {
  _ = dance.perform(floor, call) catch refusal { return refusal.reason() }
  panic("the model refuses {call.words()}, but it was danced")
}

fn call_and_check(edit practice: Practice, edit round: Round, call: Call) {
  before = practice.app.sequence.floor
  screen = practice.press("{call.words()}\r")
  said = one_line(screen)
  if model.after(round.now(), call) is some(ended) {
    round.past.push(ended)
    expect said.contains("Everyone's home") == round.is_won() and not said.contains("Refused")

    // The dancers set off from where they stood.
    expect pictured_floor(screen) == sketch(before)
  } else {
    expect said.contains("Refused: {call.words()}. {reason_for_refusing(before, call)}")
  }
}

fn take_step(edit practice: Practice, edit round: Round, step: Step) {
  match step {
    :accepted(choice) =>
      call_and_check(edit practice, edit round, round.choose(choice, is_accepted: true))
    :refused(choice) =>
      call_and_check(edit practice, edit round, round.choose(choice, is_accepted: false))
    :follow_hint => {
      _ = practice.press(hint)
      if round.now() == model.home() { return }
      way = between(practice.press(hint), "The way home: ", ".")
      for line in way.split_text(", ") {
        call_and_check(
          edit practice,
          edit round,
          typing.parse(line).plain_call(practice.app.sequence.floor),
        )
      }

      expect round.is_won()
    }
    :take_back => {
      _ = practice.press(undo)
      round.past.truncate(max(round.past.size - 1, 1))
    }
    :keep => {
      had = notes.read_lines("notes")
      expect practice.press(save).contains("Saved in") == round.is_won()
      expect round.is_won() or notes.read_lines("notes") == had
    }
    :open_floor => {
      _ = practice.press("0\r")
      round = Round { past: [model.home()] }
    }
    :new_round => {
      _ = practice.press("1\r")
      round = Round.of(practice)
      expect round.now() != model.home()
    }
  }
}

// A step's Bool says whether the caller waits for the dancers to stop.
fn check_against_model(steps: [(Step, Bool)]) {
  var practice = Practice.new(), round = Round { past: [model.home()] }
  for (step, waits) in steps {
    take_step(edit practice, edit round, step)
    floor = practice.app.sequence.floor
    expect bodies(floor) == round.now()
    if not waits {
      practice.session.advance(tick)
      continue
    }

    screen = practice.watch()
    expect pictured_floor(screen) == sketch(floor)
    expect screen.contains("╭ {formations.name(floor)} ─")
  }
}

test "whatever the caller does, the screen shows what the model says" (steps: Steps) {
  set_time_limit(120s)
  check_against_model(steps)
}

test "a long round, with every kind of step, goes as the model says" {
  set_time_limit(120s)
  var steps: List<(Step, Bool)> = [(:new_round, true)]
  for choice in u8(0)..12 {
    steps += [(:accepted(7 * choice), choice % 3 == 0), (:refused(9 * choice), true)]
  }

  for step in [Step.keep, :follow_hint, :keep, :take_back, :keep, :open_floor, :keep] {
    steps.push((step, true))
  }

  check_against_model(steps)
}

// Types one key, and checks that the round is dropped only if the caller asked for another.
fn press_and_check_round(edit practice: Practice, key: Str) {
  (scramble, before) = (practice.app.scramble, practice.app.sequence)
  is_asked = key == "\r"
    and practice.app.page is none
    and practice.app.typed.replace(" ", "") is "0" | "1" | "2" | "3"
  _ = practice.press(key)
  after = practice.app.sequence
  if is_asked {
    expect after.calls.is_empty() and practice.app.typed == ""
    return
  }

  kept = before.calls.first_items(before.calls.size - if key == undo { 1 } else { 0 })
  expect (key, after.calls.starts_with(kept)) == (key, true)
  expect practice.app.scramble == scramble and after.start == before.start
}

// All the keys of ASCII, and some that aren't, but for Ctrl-C and Ctrl-Q, which quit.
fn every_key() -> List<Text> {
  var keys: List<Text> = ["é", up, down, "\x1b[C", "\x1b[D", "\x1b[H", "\x1b[F", "\x1b[3~"]
  for code in u8(0)..128 {
    if code is not 0x03 | 0x11 { keys.push("{Char(code)}") }
  }

  keys
}

test "no key drops the round, whatever the line holds, but Enter on a round's number" {
  set_time_limit(120s)
  line = each("", " ", "0", " 1 ", "2 l", "4", "heads ", "?")
  var begun = Practice.new()
  _ = begun.press("1\rturn back\rturn back\r{line}")
  for key in every_key() {
    var practice = Practice { app: begun.app, session: ui.Session.new((80, 24)) }
    _ = practice.press("")
    press_and_check_round(edit practice, key)
  }
}

test "no run of keys drops the round, unless it asks for another" (choices: Choices) {
  set_time_limit(120s)
  keys = ["0", "1", "4", " ", "l", "?", "\r", "\t", backspace, escape, up, save, open, undo]
  var practice = Practice.new()
  for choice in choices {
    // There's always a call to lose.
    if practice.app.sequence.calls.is_empty() {
      _ = practice.press(escape)
      _ = practice.press(escape)
      _ = practice.press("turn back\r")
    }

    press_and_check_round(edit practice, keys[choice % keys.size])
  }
}

test "Tab finishes four ladies chain as itself, and nobody in lines is ready for it" {
  var practice = Practice.new()
  screen = practice.press("{to_facing_lines}four\t")
  expect practice.app.typed == "four ladies chain"
  expect not screen.contains("Ready") and screen.contains("Nobody is positioned for it.")
}

test "Tab finishes a number as the call that it begins, and nobody is ready until then" {
  var practice = Practice.new()
  number = each("2", "4")
  expect not practice.press(number).contains("Ready")
  screen = practice.press("\t")
  expect practice.app.typed == "{number} ladies chain"
  expect screen.contains("Ready: ") and not screen.contains("Enter begins")
}

test "girls stands for ladies only once it can't be a call for the girls" {
  (line, answer) = each(
    ("ladies c", "1. ladies chain"),
    ("girls ch", "1. ladies chain"),
    ("girls c", "Do you mean circle left or circle right or circle to a line?"),
    ("girls l", "Do you mean ladies chain or lead right?"),
    ("girls chx", "The dancers don't know that one."),
  )

  var practice = Practice.new()
  expect practice.press("{line}\r").contains(answer)
}

test "the arrows go on from a strict name's plain call, and round the ends of the list" {
  (line, key, next) = each(
    ("heads partner trade", down, "heads half sashay"),
    ("4 ladies chain", up, "dosado"),
    ("sides slide through", down, "sides circle left"),
    ("boys spin", up, "boys slide through"),
  )

  var practice = Practice.new()
  _ = practice.press(line + key)
  expect practice.app.typed == next
}

test "Tab leaves a line alone if it begins no figure" {
  var practice = Practice.new()
  line = each("heads", "spin the top")
  _ = practice.press("{line}\t")
  expect practice.app.typed == line
}

test "while the help is open, undo, hint and save do nothing" {
  var practice = Practice.new()
  _ = practice.dance("heads trade")
  before = practice.press("")
  _ = practice.press("?")
  for key in [undo, hint, save] { expect practice.press(key).contains("How to call") }
  expect practice.press(escape) == before
  expect before.contains("1. heads trade") and practice.app.message.text == ""
}

test "a refused call doesn't make the next hint a first one" {
  var practice = Practice.new()
  expect practice.press("heads square through\r{hint}").contains("Home is 2 calls away.")
  _ = practice.refuse("promenade", "promenade")
  expect practice.press(hint).contains("The way home: allemande left, promenade.")
}

test "a sequence can be saved each time that it's home, and is kept only once" {
  var practice = Practice.new()
  for keys in ["heads dosado\r", "sides dosado\r", undo] {
    expect not practice.press(keys).contains("Saved in")
    expect practice.press(save).contains("Saved in")
  }

  expect notes.read_lines("notes").filter(line => line.starts_with("From"))
    == ["From home, in 1 call:", "From home, in 2 calls:"]
}
