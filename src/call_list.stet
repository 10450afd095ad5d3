// The panel that lists the calls, and explains the one that's being typed.
import extra/term_ui as ui
import extra/tui { Run, Style }
import ./calls { Figure }
import ./floor { Floor }
import ./names { Name, NamedCall }
import ./pairs { Who }
import ./typing

// The list shows a page at a time, in two columns, which leaves room for an explanation.
const rows = 8
const page_size = 2 * rows

const introduction = "Bright calls can be danced from here. To call four dancers, begin with heads, sides, centers, ends, boys or girls. Press ↓ to read about each call."

pub fn show(floor: Floor, typed: Str) {
  chosen = if typing.is_number(typed) { none } else { typing.likeliest(typed) }
  first = Int(chosen?.name.figure() else Figure.all[0]) / page_size * page_size
  page = Figure.all[first..].first_items(page_size)
  ui.panel("Calls", width: :fixed(44), padding: (1, 0), () => {
    ui.row(height: :fixed(rows), gap: 2, () => {
      for figures in page.chunks(rows) {
        ui.column(() => {
          for figure in figures {
            is_possible = not who_can_dance(floor, :plain(figure)).is_empty()
            ui.label(figure.title, style: Style {
              bold: is_possible,
              dim: not is_possible,
              reverse: chosen?.name.figure() == figure,
            })
          }
        })
      }
    })

    end_of_page(above: first, below: Figure.all.size - first - page.size)
    if chosen is some(call) { explain(floor, call) } else { ui.text(introduction) }
  })
}

// A line under the list, which says how many calls are on other pages.
fn end_of_page(above: Int, below: Int) {
  ui.row(gap: 1, () => {
    ui.column(width: :fill, () => ui.separator())
    if above > 0 { ui.label("↑ {above} more") }
    if below > 0 { ui.label("↓ {below} more") }
  })
}

fn explain(floor: Floor, call: NamedCall) {
  ui.text(call.name.explanation())
  ui.spacer()
  ready = who_can_dance(floor, call.name)
  if ready.is_empty() {
    return ui.label("Nobody is positioned for it.", style: Style { color: :red })
  }

  // These are one paragraph, since the longest explanations leave only a row for both.
  warning = if ready.has(call.who) { "" } else { "Not for {call.who.name}. " }
  groups = if ready.has(:everyone) { "everyone" } else { ready.map(who => who.name).join(", ") }
  ui.styled_text([
    Run { text: warning, style: Style { color: :red } },
    Run { text: "Ready: {groups}", style: Style { color: :green } },
  ])
}

fn who_can_dance(floor: Floor, name: Name) -> List<Who> {
  Who.all.filter(who => NamedCall { who, name }.after(floor) is not none)
}
