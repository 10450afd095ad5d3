// What the screen shows, and what each key does.
import io
import extra/term_ui as ui
import extra/tui { Style }
import ./app { App, Opening, Tone }
import ./call_list
import ./calls { Call }
import ./formations
import ./grid
import ./motion { Motion }
import ./notes
import ./picture
import ./typing

// The time from one step of the animation to the next.
pub const tick = 50ms

// The floor needs a row for each of the grid's, and a border.
const least_panel_rows = grid.size + 2
const message_rows = 3
const call_line_rows = 1

const help: Str = embed "help.txt"
const key_help = "? help  0-3 Enter: new round  ^T hint  ^Z undo  ^S save  ^O notes  ^Q quit"
const too_small = "The window is too small."

table style_of(tone: Tone) -> Style {
  :plain => Style {}
  :good  => Style { color: :green, bold: true }
  :bad   => Style { color: :red, bold: true }
}

table what_enter_does(opening: Opening) -> Str {
  :open_floor         => "Enter begins on the open floor."
  :scrambled(:easy)   => "Enter begins an easy round."
  :scrambled(:medium) => "Enter begins a medium round."
  :scrambled(:hard)   => "Enter begins a hard round."
}

pub fn show(edit app: App, notes_path: Path) {
  ui.with_size((columns, rows) => lay_out(edit app, columns, rows))

  ui.intercept_keys(event => {
    asks_for_help = event is :key(:char('?'), :plain) and app.page is none and app.typed.is_empty()
    if asks_for_help {
      app.open_page("How to call", help.lines().map(line => copy line))
    }

    asks_for_help
  })

  if ui.is_pressed(:char('t'), mods: :ctrl) { app.hint() }
  if ui.is_pressed(:char('z'), mods: :ctrl) { app.undo() }
  if ui.is_pressed(:char('s'), mods: :ctrl) { save_note(edit app, notes_path) }
  if ui.is_pressed(:char('o'), mods: :ctrl) { open_notes(edit app, notes_path) }
  if ui.is_pressed(:char('q'), mods: :ctrl) { ui.quit() }
  if not app.motion.is_still() and ui.every("motion", tick) { app.tick() }
  page_dialog(edit app)
}

// As the window gets shorter, the panels shrink to their least. Then the calls so far, the keys
// and the heading give way, in that order, and only then the messages.
fn lay_out(edit app: App, columns: Size, rows: Size) {
  spare_rows = rows - least_panel_rows - message_rows - call_line_rows
  if spare_rows >= 1 { heading(app) }

  // On its own, the row would be at least as tall as the list, and push the call line off.
  ui.with_size((_, panel_rows) => ui.row(height: :fixed(panel_rows), () => {
    ui.panel(formations.name(app.sequence.floor), width: :fill, () => dance_floor(app.motion))

    call_list.show(app.sequence.floor, app.typed)
  }))

  ui.column(height: :fit, padding: (1, 0), () => {
    if spare_rows >= 4 { calls_so_far(app.sequence.calls) }
    ui.column(height: :fixed((message_rows + spare_rows).clamp(0, message_rows)), () => {
      ui.text(app.message.text, style: style_of(app.message.tone))
    })

    call_line(edit app, columns - 2)
    if spare_rows >= 2 { ui.label(key_help, style: Style { dim: true }) }
  })
}

fn dance_floor(motion: Motion) {
  ui.with_size((columns, rows) => {
    if picture.fits(columns, rows, motion) {
      return ui.canvas((edit frame) => picture.draw(edit frame, motion))
    }

    ui.text(too_small, style: style_of(:bad))

    // The floor's place shrinks to nothing long before the window does, so say it at the top too.
    if columns < "The window is".size or rows < 2 {
      ui.overlay(:top_left, width: :fill, () => ui.text(too_small, style: style_of(:bad)))
    }
  })
}

fn save_note(edit app: App, path: Path) {
  notes.save(path, app.sequence) catch e {
    return app.say(:bad, match e {
      notes.NotHome(_) => "Not saved. A note has to be a sequence that brings everyone home."
      io.Error(problem) => "Not saved. {problem}"
    })
  }

  app.say(:good, "Saved in {path.display()}.")
}

fn open_notes(edit app: App, path: Path) {
  lines = notes.read_lines(path) catch e { return app.say(:bad, "Can't read your notes. {e}") }
  if lines.is_empty() {
    return app.say(:plain, "You have no notes yet. Bring everyone home, and then press Ctrl-S.")
  }

  app.open_page("Calling notes", lines)
}

fn page_dialog(edit app: App) {
  page = app.page else return
  ui.dialog("page", page.title, width: :percent(100), height: :percent(100), () => {
    ui.scroll_list("lines", page.lines.size, at => ui.text(page.lines[at]))
    ui.label("↑ ↓ scroll  Esc close", style: Style { dim: true }, align: :right)
    if ui.is_pressed(:escape) { app.page = none }
    if ui.is_pressed(:char('q'), mods: :ctrl) { ui.quit() }

    // This key means undo everywhere else, so it mustn't suspend the program here.
    _ = ui.is_pressed(:char('z'), mods: :ctrl)
  })
}

fn heading(app: App) {
  ui.row(padding: (1, 0), () => {
    ui.label("Call the Dancers Home", style: Style { bold: true })
    ui.spacer()
    ui.label(match app.scramble {
      some(scramble) => "{scramble.level.name} scramble, {scramble.way_home.size} calls at best"
      none => "open floor"
    })
  })
}

// Shows the last rows of the numbered calls.
fn calls_so_far(calls: [Call]) {
  ui.with_size(height: :fixed(2), (columns, rows) => {
    var lines = List<Text>()
    for at, call in calls {
      entry = "{at + 1}. {call.words()}"
      if lines.last() is some(last) and last.size + 2 + entry.size <= columns {
        lines[lines.size - 1] += "  {entry}"
      } else {
        lines.push(entry)
      }
    }

    for line in lines.last_items(rows) { ui.label(line, style: Style { dim: true }) }
  })
}

fn call_line(edit app: App, columns: Int) {
  notice = app.typed_opening().map(opening => what_enter_does(opening))
  notice_style = Style { color: :yellow, bold: true }
  fits_beside = "Call: {app.typed}_ {notice else ""}".size <= columns  // The _ is the cursor.
  ui.row(gap: 1, () => {
    ui.label("Call:", style: Style { bold: true })
    if ui.text_input("call", edit app.typed, placeholder: "type a call, then press Enter") {
      app.enter()
    }

    if fits_beside and notice is some(words) { ui.label(words, style: notice_style) }
  })

  if not fits_beside and notice is some(words) { ui.label(words, style: notice_style) }

  if ui.is_pressed(:escape) { app.typed.clear() }
  if ui.is_pressed(:tab) and typing.likeliest(app.typed) is some(call) { app.typed = call.words() }
  if ui.is_pressed(:down) {
    app.typed = typing.next_in_list(app.typed, is_forward: true).words()
  }

  if ui.is_pressed(:up) {
    app.typed = typing.next_in_list(app.typed, is_forward: false).words()
  }
}
