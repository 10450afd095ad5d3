// Calling notes. They're plain text that the program adds to and never parses, so the caller can
// print the file, or write in it.
import io
import ./floor { Floor }
import ./sequence { Sequence, danced }

pub data NotHome {}

// Adds a note to the file, which is replaced in one step, so that a crash can't damage it.
pub fn save(path: Path, sequence: Sequence) {
  // **Only a sequence that brings everyone home is saved.**
  claim before io.update(_, _, _, _) {
    danced(sequence.start, sequence.calls) == some(Floor.home())
  }

  claim if succeeds { io.update returned _ }

  if not sequence.is_success() { fail NotHome {} }
  note = written(sequence)
  io.update(path, wait: 2s, had => with_note(had else [], note))
}

fn written(sequence: Sequence) -> Text {
  count = sequence.calls.size.with_noun("call", "calls")
  var note = ""
  if sequence.start.is_home() {
    note += "From home, in {count}:\n"
  } else {
    note += "From this scramble, in {count}:\n"
    for line in sequence.start.diagram() { note += "    {line}\n" }
  }

  for at, call in sequence.calls { note += "  {at + 1}. {call.words()}\n" }
  note
}

// A note that's there already isn't repeated, so it's safe to try again after a failure.
fn with_note(had: [u8], note: [u8]) -> List<u8> {
  // **Saving never loses what the file held.**
  claim result.starts_with(had)
  claim had.contains(note) or result.ends_with(note)

  var contents = copy had
  if had.contains(note) { return contents }
  if not had.is_empty() {
    contents.extend(if had.ends_with("\n") { "\n" } else { "\n\n" })
  }

  contents.extend(note)
  contents
}

pub fn read_lines(path: Path) -> List<Text> {
  contents = io.read(path) catch io.Error { reason: :missing, .. } { return [] }
  text = contents.utf8_lossy()
  text.lines().map(line => copy line)
}
