// What the screen shows. The keys are in shortcuts.stet.
import extra/term_ui as ui
import extra/tui { Style }
import ./app { App, Opening, Tone }
import ./call_list
import ./calls { Call }
import ./formations
import ./grid
import ./motion { Motion }
import ./picture
import ./shortcuts

// The time from one step of the animation to the next.
pub const tick = 50ms

// The heights of the screen's parts, from the top.
const heading_rows = 1
const least_panel_rows = grid.size + 2  // The grid has a border above it and below it.
const calls_so_far_rows = 2
const full_message_rows = 3
const call_line_rows = 1
const reminder_rows = 1

// The empty columns on each side of the text above and below the panels.
const margin = 1

const prompt = "Call:"

// In a narrow place these words wrap after "is". With less room than that takes, they're cramped.
const too_small = "The window is too small."
const too_small_columns = "The window is".size
const too_small_rows = 2

table style_of(tone: Tone) -> Style {
  :plain => Style {}
  :good  => Style { color: :green, bold: true }
  :bad   => Style { color: :red, bold: true }
}

table what_enter_does(opening: Opening) -> Str {
  :open_floor         => "Enter begins on the open floor."
  :scrambled(:easy)   => "Enter begins an easy round."
  :scrambled(:medium) => "Enter begins a medium round."
  :scrambled(:hard)   => "Enter begins a hard round."
}

pub fn show(edit app: App, notes_path: Path) {
  ui.with_size((columns, rows) => lay_out(edit app, columns, rows))
  shortcuts.in_practice(edit app, notes_path)
  if not app.motion.is_still() and ui.every("motion", tick) { app.tick() }
  page_dialog(edit app)
}

// Which parts of the screen there's room for. The panels get whatever rows are left.
data Layout { has_heading: Bool, has_reminder: Bool, has_calls_so_far: Bool, message_rows: Size }

// As the window gets shorter, the panels shrink to their least. Then the calls so far, the keys
// and the heading give way, in that order, and only then the messages.
fn Layout.to_fit(rows: Size) -> Layout {
  free_rows = rows - least_panel_rows - call_line_rows
  spare_rows = free_rows - full_message_rows
  Layout {
    has_heading: spare_rows >= heading_rows,
    has_reminder: spare_rows >= heading_rows + reminder_rows,
    has_calls_so_far: spare_rows >= heading_rows + reminder_rows + calls_so_far_rows,
    message_rows: free_rows.clamp(0, full_message_rows),
  }
}

fn lay_out(edit app: App, columns: Size, rows: Size) {
  layout = Layout.to_fit(rows)
  if layout.has_heading { heading(app) }

  // On its own, the row would be at least as tall as the list, and push the call line off.
  ui.with_size((_, panel_rows) => ui.row(height: :fixed(panel_rows), () => {
    ui.panel(formations.name(app.sequence.floor), width: :fill, () => dance_floor(app.motion))

    call_list.show(app.sequence.floor, app.typed)
  }))

  ui.column(height: :fit, padding: (margin, 0), () => {
    if layout.has_calls_so_far { calls_so_far(app.sequence.calls) }
    ui.column(height: :fixed(layout.message_rows), () => {
      ui.text(app.message.text, style: style_of(app.message.tone))
    })

    call_line(edit app, columns - 2 * margin)
    if layout.has_reminder {
      ui.label(shortcuts.practice_reminder, style: Style { dim: true })
    }
  })
}

fn dance_floor(motion: Motion) {
  ui.with_size((columns, rows) => {
    if picture.fits(columns, rows, motion) {
      return ui.canvas((edit frame) => picture.draw(edit frame, motion))
    }

    ui.text(too_small, style: style_of(:bad))

    // The floor's place shrinks to nothing long before the window does, so say it at the top too.
    if columns < too_small_columns or rows < too_small_rows {
      ui.overlay(:top_left, width: :fill, () => ui.text(too_small, style: style_of(:bad)))
    }
  })
}

fn page_dialog(edit app: App) {
  page = app.page else return
  ui.dialog("page", page.title, width: :percent(100), height: :percent(100), () => {
    ui.scroll_list("lines", page.lines.size, at => ui.text(page.lines[at]))
    ui.label(shortcuts.page_reminder, style: Style { dim: true }, align: :right)
    shortcuts.in_page(edit app)
  })
}

fn heading(app: App) {
  ui.row(padding: (margin, 0), () => {
    ui.label("Call the Dancers Home", style: Style { bold: true })
    ui.spacer()
    ui.label(match app.scramble {
      some(scramble) => "{scramble.level.name} scramble, {scramble.way_home.size} calls at best"
      none => "open floor"
    })
  })
}

// Shows the last rows of the numbered calls.
fn calls_so_far(calls: [Call]) {
  gap = "  "
  ui.with_size(height: :fixed(calls_so_far_rows), (columns, rows) => {
    var lines = List<Text>()
    for at, call in calls {
      entry = "{at + 1}. {call.words()}"
      if lines.last() is some(last) and last.size + gap.size + entry.size <= columns {
        lines[lines.size - 1] += gap + entry
      } else {
        lines.push(entry)
      }
    }

    for line in lines.last_items(rows) { ui.label(line, style: Style { dim: true }) }
  })
}

// If the line holds a round's number, a notice goes beside it, or under it if both don't fit.
fn call_line(edit app: App, columns: Int) {
  notice = app.typed_opening().map(opening => what_enter_does(opening))
  if notice is some(words) and fits_beside(app.typed, words, columns) {
    ui.row(gap: 1, () => input_and_notice(edit app, notice))
  } else {
    input_and_notice(edit app, notice)
  }
}

fn fits_beside(typed: Str, notice: Str, columns: Int) -> Bool {
  "{prompt} {typed}_ {notice}".size <= columns  // The _ is the cursor.
}

fn input_and_notice(edit app: App, notice: Str?) {
  ui.row(gap: 1, () => {
    ui.label(prompt, style: Style { bold: true })
    is_entered = ui.text_input("call", edit app.typed, placeholder: "type a call, then press Enter")
    if is_entered { app.enter() }
  })

  if notice is some(words) { ui.label(words, style: Style { color: :yellow, bold: true }) }
}
