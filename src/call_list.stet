// The panel that lists the calls, and explains the one that's being typed.
import extra/term_ui as ui
import extra/tui { Style }
import ./calls { Figure }
import ./floor { Floor }
import ./names { Name, NamedCall }
import ./pairs { Who }
import ./typing

const rows = 8

const introduction = "Bright calls can be danced from here. To call four dancers, begin with heads, sides, centers, ends, boys or girls. Press ↓ to read about each call."

pub fn show(floor: Floor, typed: Str) {
  chosen = if typing.is_number(typed) { none } else { typing.likeliest(typed) }
  ui.panel("Calls", width: :fixed(44), padding: (1, 0), () => {
    ui.row(height: :fixed(rows), gap: 2, () => {
      for figures in Figure.all.chunks(rows) {
        ui.column(() => {
          for figure in figures {
            is_possible = not who_can_dance(floor, :plain(figure)).is_empty()
            ui.label(figure.title, style: Style {
              bold: is_possible,
              dim: not is_possible,
              reverse: chosen?.name.figure() == figure,
            })
          }
        })
      }
    })

    ui.separator()
    if chosen is some(call) { explain(floor, call) } else { ui.text(introduction) }
  })
}

fn explain(floor: Floor, call: NamedCall) {
  ui.text(call.name.explanation())
  ui.spacer()
  ready = who_can_dance(floor, call.name)
  if ready.is_empty() {
    return ui.label("Nobody is positioned for it.", style: Style { color: :red })
  }

  // Under such a name, that everyone is ready says little of the four who were called.
  if call.name is :strict(_) and not ready.has(call.who) {
    ui.label("Not for {call.who.name}.", style: Style { color: :red })
  }

  groups = if ready.has(:everyone) { "everyone" } else { ready.map(who => who.name).join(", ") }
  ui.label("Ready: {groups}", style: Style { color: :green })
}

fn who_can_dance(floor: Floor, name: Name) -> List<Who> {
  Who.all.filter(who => NamedCall { who, name }.after(floor) is not none)
}
