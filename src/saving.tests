// These tests run the real main on a simulated machine, whose disk and power can fail.
import extra/tui
import server/scenarios {
  HostProcess, becomes_true, power_loss, read_file, set_disk_fault, start_command,
}
import ./main

fn shows(process: HostProcess, text: Str) -> Bool {
  var pane = tui.Pane.new(80, 24, 0)
  _ = pane.push(process.terminal_output().bytes)
  pane.frame(0).text().contains(text)
}

test "two callers who save at once both keep their notes" with scenarios {
  scenarios.run(main.main, autostart: false, () => {
    first = start_command("", has_terminal: true)
    second = start_command("", has_terminal: true)
    set_disk_fault(:slow(100ms))
    first.type_text("0\rheads dosado\r\x13")
    second.type_text("0\rsides dosado\r\x13")
    expect becomes_true(10s, () => shows(first, "Saved in") and shows(second, "Saved in"))

    saved = read_file("calling-notes.txt") else ""
    expect saved.contains("heads dosado") and saved.contains("sides dosado")
  })
}

test "whatever fails, the old notes are kept, and so is one that was said to be saved"
    with scenarios {
  with_new_note = "Tuesday\n\nFrom home, in 1 call:\n  1. heads dosado\n"
  scenarios.run(main.main, autostart: false, files: [("club.txt", "Tuesday\n")], () => {
    var was_told = false
    simulate(() => {
      process = start_command("club.txt", has_terminal: true)
      process.type_text("0\rheads dosado\r\x13")
      was_told = becomes_true(3s, () => shows(process, "Saved in"))
    })

    power_loss()
    kept = read_file("club.txt")
    expect kept == with_new_note or (kept == "Tuesday\n" and not was_told)
  })
}
