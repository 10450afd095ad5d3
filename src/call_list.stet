// The panel that lists the calls, and explains the one that's being typed.
import extra/term_ui as ui
import extra/tui { Style }
import ./calls { Call, Figure }
import ./dance
import ./floor { Floor }
import ./pairs { Who }
import ./typing

const rows = 8

const introduction = "Bright calls can be danced from here. To call four dancers, begin with heads, sides, centers, ends, boys or girls. Press ↓ to read about each call."

pub fn show(floor: Floor, typed: Str) {
  chosen = typing.likeliest(typed)?.figure
  ui.panel("Calls", width: :fixed(44), padding: (1, 0), () => {
    ui.row(height: :fixed(rows), gap: 2, () => {
      for figures in Figure.all.chunks(rows) {
        ui.column(() => {
          for figure in figures {
            is_possible = not who_can_dance(floor, figure).is_empty()
            ui.label(figure.title, style: Style {
              bold: is_possible,
              dim: not is_possible,
              reverse: chosen == figure,
            })
          }
        })
      }
    })

    ui.separator()
    if chosen is some(figure) { explain(floor, figure) } else { ui.text(introduction) }
  })
}

fn explain(floor: Floor, figure: Figure) {
  ui.text(calls.explanation(figure))
  ui.spacer()
  ready = who_can_dance(floor, figure)
  if ready.is_empty() {
    return ui.label("Nobody is positioned for it.", style: Style { color: :red })
  }

  names = if ready.has(:everyone) { "everyone" } else { ready.map(who => who.name).join(", ") }
  ui.label("Ready: {names}", style: Style { color: :green })
}

fn who_can_dance(floor: Floor, figure: Figure) -> List<Who> {
  Who.all.filter(who => dance.after(floor, Call { who, figure }) is not none)
}
