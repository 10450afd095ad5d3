// What the screen shows. The keys are in shortcuts.stet.
import extra/term_ui as ui
import extra/tui { Style }
import ./app { App, Opening, Tone }
import ./call_list
import ./calls { Call }
import ./formations
import ./grid
import ./motion { Motion }
import ./picture
import ./shortcuts

// The time from one step of the animation to the next.
pub const tick = 50ms

// The floor needs a row for each of the grid's, and a border.
const least_panel_rows = grid.size + 2
const message_rows = 3
const call_line_rows = 1

const too_small = "The window is too small."

table style_of(tone: Tone) -> Style {
  :plain => Style {}
  :good  => Style { color: :green, bold: true }
  :bad   => Style { color: :red, bold: true }
}

table what_enter_does(opening: Opening) -> Str {
  :open_floor         => "Enter begins on the open floor."
  :scrambled(:easy)   => "Enter begins an easy round."
  :scrambled(:medium) => "Enter begins a medium round."
  :scrambled(:hard)   => "Enter begins a hard round."
}

pub fn show(edit app: App, notes_path: Path) {
  ui.with_size((columns, rows) => lay_out(edit app, columns, rows))
  shortcuts.in_practice(edit app, notes_path)
  if not app.motion.is_still() and ui.every("motion", tick) { app.tick() }
  page_dialog(edit app)
}

// As the window gets shorter, the panels shrink to their least. Then the calls so far, the keys
// and the heading give way, in that order, and only then the messages.
fn lay_out(edit app: App, columns: Size, rows: Size) {
  spare_rows = rows - least_panel_rows - message_rows - call_line_rows
  if spare_rows >= 1 { heading(app) }

  // On its own, the row would be at least as tall as the list, and push the call line off.
  ui.with_size((_, panel_rows) => ui.row(height: :fixed(panel_rows), () => {
    ui.panel(formations.name(app.sequence.floor), width: :fill, () => dance_floor(app.motion))

    call_list.show(app.sequence.floor, app.typed)
  }))

  ui.column(height: :fit, padding: (1, 0), () => {
    if spare_rows >= 4 { calls_so_far(app.sequence.calls) }
    ui.column(height: :fixed((message_rows + spare_rows).clamp(0, message_rows)), () => {
      ui.text(app.message.text, style: style_of(app.message.tone))
    })

    call_line(edit app, columns - 2)
    if spare_rows >= 2 {
      ui.label(shortcuts.practice_reminder, style: Style { dim: true })
    }
  })
}

fn dance_floor(motion: Motion) {
  ui.with_size((columns, rows) => {
    if picture.fits(columns, rows, motion) {
      return ui.canvas((edit frame) => picture.draw(edit frame, motion))
    }

    ui.text(too_small, style: style_of(:bad))

    // The floor's place shrinks to nothing long before the window does, so say it at the top too.
    if columns < "The window is".size or rows < 2 {
      ui.overlay(:top_left, width: :fill, () => ui.text(too_small, style: style_of(:bad)))
    }
  })
}

fn page_dialog(edit app: App) {
  page = app.page else return
  ui.dialog("page", page.title, width: :percent(100), height: :percent(100), () => {
    ui.scroll_list("lines", page.lines.size, at => ui.text(page.lines[at]))
    ui.label(shortcuts.page_reminder, style: Style { dim: true }, align: :right)
    shortcuts.in_page(edit app)
  })
}

fn heading(app: App) {
  ui.row(padding: (1, 0), () => {
    ui.label("Call the Dancers Home", style: Style { bold: true })
    ui.spacer()
    ui.label(match app.scramble {
      some(scramble) => "{scramble.level.name} scramble, {scramble.way_home.size} calls at best"
      none => "open floor"
    })
  })
}

// Shows the last rows of the numbered calls.
fn calls_so_far(calls: [Call]) {
  ui.with_size(height: :fixed(2), (columns, rows) => {
    var lines = List<Text>()
    for at, call in calls {
      entry = "{at + 1}. {call.words()}"
      if lines.last() is some(last) and last.size + 2 + entry.size <= columns {
        lines[lines.size - 1] += "  {entry}"
      } else {
        lines.push(entry)
      }
    }

    for line in lines.last_items(rows) { ui.label(line, style: Style { dim: true }) }
  })
}

fn call_line(edit app: App, columns: Int) {
  notice = app.typed_opening().map(opening => what_enter_does(opening))
  notice_style = Style { color: :yellow, bold: true }
  fits_beside = "Call: {app.typed}_ {notice else ""}".size <= columns  // The _ is the cursor.
  ui.row(gap: 1, () => {
    ui.label("Call:", style: Style { bold: true })
    if ui.text_input("call", edit app.typed, placeholder: "type a call, then press Enter") {
      app.enter()
    }

    if fits_beside and notice is some(words) { ui.label(words, style: notice_style) }
  })

  if not fits_beside and notice is some(words) { ui.label(words, style: notice_style) }
}
