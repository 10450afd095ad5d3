// What holds through a whole session, whatever the caller does.
import system { FakeDisk }
import extra/term_ui as ui
import ./calls { Call }
import ./dance
import ./dancers { Dancer }
import ./diagrams { bodies, sketch }
import ./floor { Floor }
import ./formations
import ./model { Bodies }
import ./notes
import ./practice {
  Practice, backspace, between, down, escape, hint, one_line, open, pictured_floor, save, undo, up,
}
import ./typing
import ./view { tick }

with Fs, Disk, FileInfo, FileControl = FakeDisk.new()

// A number chooses among the calls that the model accepts, or among those that it refuses.
type Step = accepted(u8) | refused(u8) | follow_hint | take_back | keep | open_floor | new_round
type Steps = List<(Step, Bool)> where it.size <= 12

// The model of a round: where the dancers stood at its start, and after each call.
type Round { past: List<Bodies> }

fn Round.of(practice: Practice) -> Round { Round { past: [bodies(practice.app.sequence.floor)] } }

fn Round.now(self) -> Bodies { @past[@past.size - 1] }

fn Round.is_won(self) -> Bool { @past.size > 1 and @now() == model.home() }

fn Round.choose(self, choice: u8, is_accepted: Bool) -> Call {
  options = calls.all_calls.filter(call => (model.after(@now(), call) is not none) == is_accepted)
  options[Int(choice) % options.size]
}

fn reason_for_refusing(floor: Floor, call: Call) -> Text {
  _ = dance.perform(floor, call) catch refusal { return refusal.reason() }
  panic("the model refuses {call.words()}, but it was danced")
}

fn call_and_check(edit practice: Practice, edit round: Round, call: Call) {
  before = practice.app.sequence.floor
  screen = practice.press("{call.words()}\r")
  said = one_line(screen)
  if model.after(round.now(), call) is some(ended) {
    round.past.push(ended)
    expect said.contains("Everyone's home") == round.is_won() and not said.contains("Refused")

    // The dancers set off from where they stood.
    expect pictured_floor(screen) == sketch(before)
  } else {
    expect said.contains("Refused: {call.words()}. {reason_for_refusing(before, call)}")
  }
}

fn take_step(edit practice: Practice, edit round: Round, step: Step) {
  match step {
    :accepted(choice) =>
      call_and_check(edit practice, edit round, round.choose(choice, is_accepted: true))
    :refused(choice) =>
      call_and_check(edit practice, edit round, round.choose(choice, is_accepted: false))
    :follow_hint => {
      _ = practice.press(hint)
      if round.now() == model.home() { return }
      way = between(practice.press(hint), "The way home: ", ".")
      for line in way.split_text(", ") {
        call_and_check(
          edit practice,
          edit round,
          typing.parse(line).plain_call(practice.app.sequence.floor),
        )
      }

      expect round.is_won()
    }
    :take_back => {
      _ = practice.press(undo)
      round.past.truncate(max(round.past.size - 1, 1))
    }
    :keep => {
      had = notes.read_lines("notes")
      expect practice.press(save).contains("Saved in") == round.is_won()
      expect round.is_won() or notes.read_lines("notes") == had
    }
    :open_floor => {
      _ = practice.press("0\r")
      round = Round { past: [model.home()] }
    }
    :new_round => {
      _ = practice.press("1\r")
      round = Round.of(practice)
      expect round.now() != model.home()
    }
  }
}

// A step's Bool says whether the caller waits for the dancers to stop.
fn check_against_model(steps: [(Step, Bool)]) {
  var practice = Practice.new(), round = Round { past: [model.home()] }
  for (step, waits) in steps {
    take_step(edit practice, edit round, step)
    floor = practice.app.sequence.floor
    expect bodies(floor) == round.now()
    if not waits {
      practice.session.advance(tick)
      continue
    }

    screen = practice.watch()
    expect pictured_floor(screen) == sketch(floor)
    expect screen.contains("╭ {formations.name(floor)} ─")
  }
}

test "whatever the caller does, the screen shows what the model says" (steps: Steps) {
  set_time_limit(120s)
  check_against_model(steps)
}

test "a long round, with every kind of step, goes as the model says" {
  set_time_limit(120s)
  var steps: List<(Step, Bool)> = [(:new_round, true)]
  for choice in u8(0)..12 {
    steps += [(:accepted(7 * choice), choice % 3 == 0), (:refused(9 * choice), true)]
  }

  for step in [Step.keep, :follow_hint, :keep, :take_back, :keep, :open_floor, :keep] {
    steps.push((step, true))
  }

  check_against_model(steps)
}

// Most choices type a whole call, and each of its keys draws the screen.
type Choices = List<u8> where it.size <= 60

test "no keys, on a screen of any size, put two dancers on one spot" (
  choices: Choices,
  columns: u8,
  rows: u8,
) {
  keys = calls.all_calls.map(call => "{call.words()}\r")
    + ["0", "1", "\r", "0\r", "1\r", "?", "é", "\t", up, down, save, open, escape, hint, undo].map(
      key => copy key
    )
  var practice = Practice.new()
  practice.session.resize((Int(columns), Int(rows)))
  for choice in choices {
    practice.session.advance(tick)
    _ = practice.press(keys[choice % keys.size])
    expect Set.of(Dancer.all.map(dancer => practice.app.sequence.floor.spot(dancer))).size == 8
  }
}

// Types one key, and checks that the round is dropped only if the caller asked for another.
fn press_and_check_round(edit practice: Practice, key: Str) {
  (scramble, before) = (practice.app.scramble, practice.app.sequence)
  is_asked = key == "\r"
    and practice.app.page is none
    and practice.app.typed.replace(" ", "") is "0" | "1" | "2" | "3"
  _ = practice.press(key)
  after = practice.app.sequence
  if is_asked {
    expect after.calls.is_empty() and practice.app.typed == ""
    return
  }

  kept = before.calls.first_items(before.calls.size - if key == undo { 1 } else { 0 })
  expect (key, after.calls.starts_with(kept)) == (key, true)
  expect practice.app.scramble == scramble and after.start == before.start
}

// All the keys of ASCII, and some that aren't, but for Ctrl-C and Ctrl-Q, which quit.
fn every_key() -> List<Text> {
  var keys: List<Text> = ["é", up, down, "\x1b[C", "\x1b[D", "\x1b[H", "\x1b[F", "\x1b[3~"]
  for code in u8(0)..128 {
    if code is not 0x03 | 0x11 { keys.push("{Char(code)}") }
  }

  keys
}

test "no key drops the round, whatever the line holds, but Enter on a round's number" {
  set_time_limit(120s)
  line = each("", " ", "0", " 1 ", "2 l", "4", "heads ", "?")
  var begun = Practice.new()
  _ = begun.press("1\rturn back\rturn back\r{line}")
  for key in every_key() {
    var practice = Practice { app: begun.app, session: ui.Session.new((80, 24)) }
    _ = practice.press("")
    press_and_check_round(edit practice, key)
  }
}

test "no run of keys drops the round, unless it asks for another" (choices: Choices) {
  set_time_limit(120s)
  keys = ["0", "1", "4", " ", "l", "?", "\r", "\t", backspace, escape, up, save, open, undo]
  var practice = Practice.new()
  for choice in choices {
    // There's always a call to lose.
    if practice.app.sequence.calls.is_empty() {
      _ = practice.press(escape)
      _ = practice.press(escape)
      _ = practice.press("turn back\r")
    }

    press_and_check_round(edit practice, keys[choice % keys.size])
  }
}
