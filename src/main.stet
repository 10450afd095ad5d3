// dancers
//
// Shows the practice floor on the terminal until the user quits.
import cli
import io
import screen_io { ScreenIo }
import terminal
import extra/term_ui as ui
import ./app { App }
import ./notes
import ./view

// Nothing else touches a file, so what these two claim holds for the whole program.
claim never uses files except [notes.save, notes.read_lines]

// A practice floor for square dance callers.
data Options {
  notes: cli.File?,  // where to keep calling notes, in place of calling-notes.txt
}

Options is cli.Cli { notes as "NOTES" }

// How long the program has to finish after a signal such as SIGTERM.
const time_to_stop = 5s

// Takes over the terminal, runs the view until it ends, and then puts the terminal back.
fn run_on_screen(edit app: App, notes_path: Path) -> ui.Ending {
  (ending, received) = terminal.full_screen(time_to_stop, screen => with ScreenIo = screen.io() {
    ui.run(
      edit app,
      ui.Options { uses_mouse: false, uses_alt: false },
      (edit draft, edit provider) => with ui.View = edit provider {
        view.show(edit draft, notes_path)
      },
    )
  })

  // If a signal stopped the program, it exits by that signal once main has returned.
  if received is some(signal) { Signals.exit_with_signal(signal) }
  ending
}

pub fn main() -> u8 {
  options = cli.read<Options>("dancers") catch e { return cli.report(e) }
  notes_path: Path = options.notes?.path() else "calling-notes.txt"
  var app = App.new(Random.below(Int.max_value()))
  ending = run_on_screen(edit app, notes_path) catch e {
    return io.report(1, "dancers: can't use the terminal: {e}")
  }

  match ending {
    :quit => 0
    :interrupted => 130  // as a shell reports Ctrl-C
  }
}
