// The list of calls: its pages, its explanations, and who it says is ready.
import system { FakeDisk }
import ./app { App }
import ./calls { Call, Figure, explanation }
import ./diagrams { bodies }
import ./model
import ./names { Name, NamedCall, StrictName, all_names }
import ./pairs { Who }
import ./practice {
  Practice, between, calls_panel, down, escape, to_facing_lines, under_the_list, undo, up,
}
import ./reachable { ways_from_home }

with Fs, Disk, FileInfo, FileControl = FakeDisk.new()

test "every call is listed, and its whole explanation fits on the screen" {
  var practice = Practice.new()
  for figure in Figure.all {
    panel = calls_panel(practice.press(down))
    expect panel.contains(figure.title) and panel.contains(explanation(figure))
    expect panel.contains("Ready: ") or panel.contains("Nobody is positioned for it.")
  }
}

test "the arrows mark each call in the list in its turn, and the floor keeps its size" {
  var practice = Practice.new()
  (key, figures) = each((down, copy Figure.all[..]), (up, Figure.all.reversed()))
  for figure in figures + figures {
    lines = practice.press(key).lines().map(line => copy line)
    expect practice.marked() == figure.title
    expect lines[1].starts_with("╭ Home {"─".repeat(28)}╮") and lines[16].starts_with("╰")
    expect practice.picture() == diagrams.home
  }
}

test "the list turns to the call that's being typed, and says how many more there are" {
  var practice = Practice.new()
  expect practice.press("").contains("↓ {Figure.all.size - 16} more")
  expect practice.press("heads le").contains("↑ 16 more") and practice.marked() == "lead right"
  expect practice.press(escape).contains("circle left") and practice.marked() is none
}

test "after going through all twenty-eight calls, a short form that fits two asks which" {
  var practice = Practice.new()
  var shown = Set<Text>()
  for _ in 0..28 {
    _ = practice.press(down)
    shown.add(practice.marked() else panic("no call is marked"))
  }

  expect shown.size == 28 and Figure.all.size == 28
  _ = practice.press(escape)
  expect practice.press("d\r").contains("Do you mean dosado or dive through?")
  expect practice.picture() == diagrams.home and practice.app.sequence.calls.is_empty()
}

test "sl shows slide through and who is ready, and s asks which of four" {
  var practice = Practice.new()
  panel = calls_panel(practice.press("sl"))
  expect practice.marked() == "slide through"
  expect panel.ends_with("{explanation(:slide_through)} Not for everyone. Ready: heads, sides")
  _ = practice.press(escape)
  expect between(practice.press("s\r"), "Do you mean ", "?")
    == "star through or square through or swing through or slide through"
}

test "the explanation says who is ready" {
  var practice = Practice.new()
  expect practice.press("star").contains("Ready: heads, sides ")
}

test "the boys are warned off a slide through that everyone can dance" {
  var practice = Practice.new()
  _ = practice.dance("heads square through")
  expect practice.verdict("boys slide through") == "Not for boys. Ready: everyone"
  _ = practice.refuse("", "boys slide through")
  expect practice.verdict("slide through") == "Ready: everyone"
}

test "at home, the heads are warned off a promenade, but not a trade" {
  var practice = Practice.new()
  expect practice.verdict("heads promenade") == "Not for heads. Ready: everyone"
  expect practice.verdict("heads trade") == "Ready: everyone"
  expect practice.verdict("heads veer left") == "Nobody is positioned for it."
}

test "a line that names nobody is for everyone, and a long explanation leaves room for a warning" {
  var practice = Practice.new()
  expect practice.verdict("square through") == "Not for everyone. Ready: heads, sides"
  expect practice.verdict("heads sq") == "Ready: heads, sides"
  _ = practice.press("\r")
  expect practice.verdict("centers swing through") == "Not for centers. Ready: everyone"
}

test "all six groups that can run from facing lines are named" {
  var practice = Practice.new()
  practice.session.resize(each((80, 24), (160, 50)))
  ready = "Ready: heads, sides, centers, ends, boys, girls"
  _ = practice.press(to_facing_lines)
  expect practice.verdict("run") == "Not for everyone. {ready}"
  expect practice.verdict("girls run") == ready
  expect practice.press("\r").contains("3. girls run")
}

test "a warning is red, and who is ready is green" {
  var practice = Practice.new()
  _ = practice.press("heads promenade")
  runs = practice.frame().runs().flat_map(row => row)
  expect runs.any(run => run.text.trim() == "Not for heads." and run.style.color == :red)
  expect runs.any(run => run.text.trim() == "Ready: everyone" and run.style.color == :green)
}

// What the list should say after an explanation, if these are the groups who can dance the call.
fn expected_verdict(called: Who, ready: [Who]) -> Text {
  if ready.is_empty() { return "Nobody is positioned for it." }
  groups = if ready.has(:everyone) { "everyone" } else { ready.map(who => who.name).join(", ") }
  if ready.has(called) { "Ready: {groups}" } else { "Not for {called.name}. Ready: {groups}" }
}

test "the list says truly who is ready for each call, wherever the dancers have got to" {
  var practice = Practice.new()
  _ = practice.press(
    each(
      "",
      "heads square thru\r",
      "heads star thru\r",
      "heads trade\r",
      "allemande left\r",
      "heads sq\rswing thru\r",
      "heads sq\rveer left\r",
    )
  )
  set = bodies(practice.app.sequence.floor)
  for figure in Figure.all {
    ready = Who.all.filter(who => model.after(set, Call { who, figure }) is not none)
    expect calls_panel(practice.press(down)).ends_with(expected_verdict(:everyone, ready))

    runs = practice.frame().runs().flat_map(row => row)
    listed = runs.first_where(run => run.text.trim() == figure.title) else panic("it isn't listed")
    expect listed.style.bold == not ready.is_empty() and listed.style.dim == ready.is_empty()
  }
}

test "under a strict name, the screen says who is ready just as Enter finds them" {
  set_time_limit(120s)
  start = each(
    "",
    to_facing_lines,
    "{to_facing_lines}boys turn back\r",
    "heads star thru\r",
    "allemande left\r",
    "heads half sashay\r",
  )
  var practice = Practice.new()
  _ = practice.press(start)
  for name in StrictName.all {
    var panels = List<Text>(), ready = List<Who>()
    for who in Who.all {
      panels.push(calls_panel(practice.press("{who.name} {name.title}")))
      if practice.press("\r").contains("Refused") { continue }
      ready.push(who)
      _ = practice.press(undo)
    }

    for at, who in Who.all {
      verdict = expected_verdict(who, ready)
      expect panels[at].ends_with("{Name.strict(name).explanation()} {verdict}")
    }
  }
}

// Maps each name, with each list of who can be ready for it, to calls from home that make it so.
fn every_readiness() -> Map<(Name, List<Who>), List<Call>> {
  var found = Map<(Name, List<Who>), List<Call>>()
  for floor, way in ways_from_home() {
    for name in all_names {
      ready = Who.all.filter(who => NamedCall { who, name }.after(floor) is not none)
      if not found.has((name, ready)) { found[(name, ready)] = way }
    }
  }

  found
}

fn is_refused_at_enter(take app: App) -> Bool {
  app.enter()
  app.message.text.starts_with("Refused: ")
}

test "for every name and group, the list is shown whole, and warns just when Enter refuses" {
  set_time_limit(120s)
  for (name, ready), way in every_readiness() {
    var practice = Practice.after(way)
    for who in Who.all {
      practice.app.typed = NamedCall { who, name }.words()
      expect is_refused_at_enter(practice.app) == not ready.has(who)
      verdict = expected_verdict(who, ready)
      for size in [(160, 50), (80, 24)] {
        practice.session.resize(size)
        expect under_the_list(practice.press("")) == "{name.explanation()} {verdict}"
      }
    }
  }
}
