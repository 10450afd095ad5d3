// Types calls under each of their names, and asks the model whether they should have been danced.
import ./diagrams { bodies, sketch }
import ./model
import ./pairs { Who }
import ./reachable { reachable_floors }

// Reading a line is slow, so this is a sample of the positions, with home first.
fn some_floors() -> List<Floor> { reachable_floors().chunks(61).map(chunk => chunk[0]) }

fn entered(floor: Floor, line: Str) -> App {
  var app = App { rng: random.new(1), sequence: Sequence.new(floor), motion: Motion.new(floor) }
  app.typed = line
  app.enter()
  app
}

// What a caller might type, with the name that it stands for.
const spellings: List<(Text, Text)> = [
  ("ladies chain", "ladies chain"),
  ("girls chain", "ladies chain"),
  ("four ladies chain", "four ladies chain"),
  ("four girls chain", "four ladies chain"),
  ("fo", "four ladies chain"),
  ("4 ladies chain", "4 ladies chain"),
  ("4 girls chain", "4 ladies chain"),
  ("two ladies chain", "two ladies chain"),
  ("two girls chain", "two ladies chain"),
  ("tw", "two ladies chain"),
  ("2 ladies chain", "2 ladies chain"),
  ("2 girls chain", "2 ladies chain"),
  ("trade", "trade"),
  ("partner trade", "partner trade"),
  ("par", "partner trade"),
]

// Returns whether the call was danced.
fn check_against_model(floor: Floor, who: Who, typed: Str, name: Str) -> Bool {
  line = "{who.name} {typed}"
  app = entered(floor, line)
  expected = model.after_name(bodies(floor), who, name)
  situation = "{line} from {sketch(floor)}"
  is_danced = not app.sequence.calls.is_empty()
  expect (situation, is_danced) == (situation, expected is not none)
  expect bodies(app.sequence.floor) == (expected else bodies(floor))

  called = if who is :everyone { "{name}" } else { "{who.name} {name}" }
  expect is_danced or app.message.text.starts_with("Refused: {called}. ")
  is_danced
}

test "a call is danced just where it's possible under the name that it was given" {
  set_time_limit(120s)
  floors = some_floors()
  for (typed, name) in spellings {
    var danced = 0
    for floor in floors {
      for who in Who.all {
        if check_against_model(floor, who, typed, name) { danced += 1 }
      }
    }

    expect danced > 0
  }
}
