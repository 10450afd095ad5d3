// Calling notes. They're plain text that the program adds to and never parses, so the caller can
// print the file, or write in it.
import file_details
import io
import ./calls { Call }
import ./floor { Floor }
import ./sequence { Sequence, danced }

pub data NotHome {}

// Adds a note to the file, which is replaced in one step, so that a crash can't damage it.
pub fn save(path: Path, sequence: Sequence) {
  // **Only a sequence that brings everyone home is saved.**
  claim before io.update(_, _, _, _) {
    danced(sequence.start, sequence.calls) == some(Floor.home())
  }

  claim if succeeds { io.update returned _ }
  claim never uses files except [io.update]

  // The claim about what's written, below, is about this one update.
  claim io.update.calls.size <= 1

  if not sequence.is_success() { fail NotHome {} }
  io.update(path, wait: 2s, had => {
    // **What's written keeps all that the file held, and has this sequence's note.**
    claim result.starts_with(had else []) and result.contains(written(sequence))

    with_note(had else [], written(sequence))
  })
}

fn written(sequence: Sequence) -> Text {
  // The note ends with every call, in order, however many there are.
  claim result.bytes.ends_with(numbered(sequence.calls))

  count = sequence.calls.size.with_noun("call", "calls")
  var note = ""
  if sequence.start.is_home() {
    note += "From home, in {count}:\n"
  } else {
    note += "From this scramble, in {count}:\n"
    for line in sequence.start.diagram() { note += "    {line}\n" }
  }

  spec heading = note
  for at, call in sequence.calls {
    invariant note.bytes == heading.bytes + numbered(sequence.calls[..at])

    note += "  {at + 1}. {call.words()}\n"
  }

  note
}

spec fn numbered(calls: [Call]) -> [u8] {
  last = calls.last() else return []
  numbered(calls[..calls.size - 1]) + "  {calls.size}. {last.words()}\n".bytes
}

// A note that's there already isn't repeated, so it's safe to try again after a failure.
fn with_note(had: [u8], note: [u8]) -> List<u8> {
  // **Saving never loses what the file held.**
  claim result.starts_with(had)
  claim had.contains(note) or result.ends_with(note)

  var contents = copy had
  if had.contains(note) { return contents }
  if not had.is_empty() {
    contents.extend(if had.ends_with("\n") { "\n" } else { "\n\n" })
  }

  contents.extend(note)
  contents
}

pub fn read_lines(path: Path) -> List<Text> {
  claim never uses files except [files.read]

  // A pipe or a device might never end, and no key is heard until this returns.
  file = file_details.open_regular_file(path) catch io.Error { reason: :missing, .. } { return [] }
  text = file.read_all().utf8_lossy()
  text.lines().map(line => copy line)
}
