// What each key does, apart from those that the call line and a page's scrolling take themselves.
import io
import extra/term_ui as ui
import ./app { App }
import ./notes
import ./typing

const help: Str = embed "help.txt"

pub const practice_reminder =
  "? help  0-3 Enter: new round  ^T hint  ^Z undo  ^S save  ^O notes  ^Q quit"

pub const page_reminder = "↑ ↓ scroll  Esc close"

// While a page is open, its dialog keeps these keys from being heard.
pub fn in_practice(edit app: App, notes_path: Path) {
  open_help_if_asked(edit app)
  if ui.is_pressed(:escape) { app.typed.clear() }
  if ui.is_pressed(:tab) and typing.likeliest(app.typed) is some(call) { app.typed = call.words() }
  if ui.is_pressed(:down) {
    app.typed = typing.next_in_list(app.typed, is_forward: true).words()
  }

  if ui.is_pressed(:up) {
    app.typed = typing.next_in_list(app.typed, is_forward: false).words()
  }

  if ui.is_pressed(:char('t'), mods: :ctrl) { app.hint() }
  if ui.is_pressed(:char('z'), mods: :ctrl) { app.undo() }
  if ui.is_pressed(:char('s'), mods: :ctrl) { save_note(edit app, notes_path) }
  if ui.is_pressed(:char('o'), mods: :ctrl) { open_notes(edit app, notes_path) }
  if ui.is_pressed(:char('q'), mods: :ctrl) { ui.quit() }
}

// This has to be called inside the page's dialog.
pub fn in_page(edit app: App) {
  if ui.is_pressed(:escape) { app.page = none }
  if ui.is_pressed(:char('q'), mods: :ctrl) { ui.quit() }

  // This key means undo everywhere else, so it mustn't suspend the program here.
  _ = ui.is_pressed(:char('z'), mods: :ctrl)
}

// The call line would take ? as a character, so this gets to it first.
fn open_help_if_asked(edit app: App) {
  ui.intercept_keys(event => {
    asks_for_help = event is :key(:char('?'), :plain) and app.page is none and app.typed.is_empty()
    if asks_for_help {
      app.open_page("How to call", help.lines().map(line => copy line))
    }

    asks_for_help
  })
}

fn save_note(edit app: App, path: Path) {
  notes.save(path, app.sequence) catch e {
    return app.say(:bad, match e {
      notes.NotHome(_) => "Not saved. A note has to be a sequence that brings everyone home."
      io.Error(problem) => "Not saved. {problem}"
    })
  }

  app.say(:good, "Saved in {path.display()}.")
}

fn open_notes(edit app: App, path: Path) {
  lines = notes.read_lines(path) catch e { return app.say(:bad, "Can't read your notes. {e}") }
  if lines.is_empty() {
    return app.say(:plain, "You have no notes yet. Bring everyone home, and then press Ctrl-S.")
  }

  app.open_page("Calling notes", lines)
}
