// Lets tests use the program as a caller does, by pressing keys and reading the screen.
import extra/term_ui as ui
import extra/tui
import ./app { App }
import ./calls { Call }
import ./diagrams { sketch_of_picture }
import ./typing
import ./view

pub const up = "\x1b[A"
pub const down = "\x1b[B"
pub const save = "\x13"
pub const open = "\x0f"
pub const backspace = "\x7f"
pub const escape = "\x1b"
pub const hint = "\x14"
pub const undo = "\x1a"

pub const to_facing_lines = "heads square through\rstar through\r"

// A Session runs the view with no terminal.
pub data Practice { app: App, session: ui.Session }

// Begins on the open floor.
pub fn Practice.new() -> Practice {
  var practice = Practice { app: App.new(1), session: ui.Session.new((80, 24)) }
  _ = practice.press("0\r")
  practice
}

// Makes these calls from home without drawing the screen, which is much quicker than typing them.
pub fn Practice.after(way: [Call]) -> Practice {
  var practice = Practice.new()
  for call in way {
    practice.app.typed = call.words()
    practice.app.enter()
  }

  practice
}

// Returns the text on the screen after these keys are typed.
pub fn Practice.press(edit self, keys: Str) -> Text {
  @session.send_keys(keys)
  @frame().text()
}

pub fn Practice.frame(edit self) -> tui.Frame {
  @session.render((edit provider) => with ui.View = edit provider { view.show(edit @app, "notes") })
}

// Returns the screen once the dancers have stopped.
pub fn Practice.watch(edit self) -> Text {
  while not @app.motion.is_still() {
    @session.advance(view.tick)
    _ = @press("")
  }

  @press("")
}

// Where the picture shows the dancers, once they've stopped.
pub fn Practice.picture(edit self) -> Text { pictured_floor(@watch()) }

// Calls each line, checks that it was danced, and returns the picture.
pub fn Practice.dance(edit self, lines: Str) -> Text {
  for line in lines.split_text(", ") {
    listed = @app.sequence.calls.size
    _ = @press("{line}\r")
    expect (line, @app.sequence.calls.size) == (line, listed + 1)
  }

  @picture()
}

// Checks that the line is refused under that name and moves nobody, and returns the screen's words.
pub fn Practice.refuse(edit self, line: Str, name: Str) -> Text {
  (before, listed) = (@picture(), @app.sequence.calls.size)
  said = one_line(@press("{line}\r"))
  expect said.contains("Refused: {name}. ")
  expect @picture() == before and @app.sequence.calls.size == listed
  said
}

// The call that's marked in the list.
pub fn Practice.marked(edit self) -> Text? {
  runs = @frame().runs()[2..10].flat_map(row => row)
  marked = try runs.first_where(run => run.style.reverse and not run.text.starts_with("["))
  copy marked.text.trim()
}

// Types on an empty line, and returns what the list says after the call's whole explanation.
pub fn Practice.verdict(edit self, line: Str) -> Text {
  _ = @press(escape)
  said = under_the_list(@press(line))
  said.strip_prefix("{typing.parse(line).name.explanation()} ") else panic("it says {said}")
}

// The words of a text, with one space between each and the next, however they were wrapped.
pub fn one_line(text: Str) -> Text { text.words().list().join(" ") }

// The part of the screen's text that's between two phrases.
pub fn between(screen: Str, opening: Str, closing: Str) -> Text {
  (_, some(rest)) =
    one_line(screen).cut_text(opening) else panic("the screen doesn't say {opening}")
  rest.cut_text(closing).0
}

// Where a screen of 80 by 24 shows the dancers, as `diagrams.sketch` writes it.
pub fn pictured_floor(screen: Str) -> Text { sketch_of_picture(screen, 5, 4) }

// The words in a panel, as one line. Borders are counted from the left, and each panel has two.
fn panel_after(screen: Str, borders: Int) -> Text {
  one_line(screen.lines().filter_map(line => line.split_text("│").get(borders)).join(" "))
}

pub fn floor_panel(screen: Str) -> Text { panel_after(screen, borders: 1) }

pub fn calls_panel(screen: Str) -> Text { panel_after(screen, borders: 3) }

// The words under the list of calls.
pub fn under_the_list(screen: Str) -> Text {
  calls_panel(screen).cut_text(" more ").1 else panic("nothing is under the list")
}
