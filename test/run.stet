// Types into the built program, PROGRAM, on a terminal of its own, and checks what it draws.
import exec
import file_details
import io
import net
import settings
import tasks
import extra/tui

// Plays the program's output on `screen`, which is a terminal emulator, until that shows `text`.
fn wait_for(terminal: net.Conn, edit screen: tui.Pane, text: Str) {
  while not screen.frame(0).text().contains(text) {
    output = tasks.limit_waits(10s, () => terminal.next()) catch _ { none }
    _ = screen.push(output else panic("it didn't show {text}, but {screen.frame(0).text()}"))
  }
}

// Types the keys, and checks that the screen shows `text` in time.
fn expect_within(limit: Duration, terminal: net.Conn, edit screen: tui.Pane, keys: Str, text: Str) {
  start = Clock.monotonic()
  terminal.add(keys.bytes)
  wait_for(terminal, edit screen, text)
  took = Clock.monotonic() - start
  if took >= limit { panic("it took {took} to show {text}") }
}

// No position is farther from home than this one.
const far_away = "0\rcircle left\rheads square through\rladies chain\rswing through\rheads run\rcenters square through 2\rheads turn back\r"

fn main() {
  program = settings.program("PROGRAM") else panic("PROGRAM isn't set")
  old_notes = "From home, in 1 call:\n  1. heads dosado\n\n".repeat(20_000)
  io.save("calling-notes.txt", old_notes)

  options = exec.Start {
    input: :terminal,
    output: :terminal,
    rows: 24,
    columns: 80,
    input_permit: exec.any_input(),
  }

  :started(child) = exec.start(program, options) else panic("it didn't start")
  terminal = Exec.stream(child, :input) else panic("it has no terminal")
  var screen = tui.Pane.new(80, 24, 0)
  wait_for(terminal, edit screen, "[A]")
  terminal.add(far_away.bytes)
  wait_for(terminal, edit screen, "7. heads turn back")
  expect_within(1s, terminal, edit screen, "\x14", "Home is 7 calls away.")  // Ctrl-T

  // How long a hard round takes to find is a matter of luck, so this times ten together.
  expect_within(5s, terminal, edit screen, "3\r".repeat(10) + "done", "Call: done")
  terminal.add("\x7f".repeat(4).bytes)  // Backspace

  terminal.add("0\r".bytes)
  for round in 1..=100 {
    terminal.add("heads square through\rallemande left\rpromenade\r".bytes)
    wait_for(terminal, edit screen, "Everyone's home, in {3 * round} calls!")
  }

  terminal.add("\x13".bytes)  // Ctrl-S, which the terminal mustn't take as flow control
  wait_for(terminal, edit screen, "Saved in calling-notes.txt.")
  saved = io.read_text("calling-notes.txt")
  if not (saved.starts_with(old_notes) and saved.ends_with("300. promenade\n")) {
    panic("the note wasn't added")
  }

  // Reading a pipe that nobody writes to would never end.
  io.remove("calling-notes.txt")
  file_details.make_pipe("calling-notes.txt", 0o600)
  terminal.add("\x0f".bytes)  // Ctrl-O
  wait_for(terminal, edit screen, "Can't read your notes.")
  terminal.add("\x13".bytes)
  wait_for(terminal, edit screen, "Not saved.")

  io.remove("calling-notes.txt")
  io.save("calling-notes.txt", saved)
  terminal.add("\x0f\x1b[F".bytes)  // Ctrl-O, and End
  wait_for(terminal, edit screen, "│   300. promenade")
  terminal.add("\x11".bytes)  // Ctrl-Q

  // Read to the end, since it can't end while the terminal's buffer is full.
  while tasks.limit_waits(10s, () => terminal.next()) is not none {}
  if not exec.wait_for_end(child) is :exited(0) { panic("it didn't end cleanly") }
}
