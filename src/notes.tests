import system { FakeDisk }
import ./calls { all_calls }
import ./dance
import ./diagrams { bodies, corner_box, floor_of }
import ./model { Bodies, Body }
import ./reachable { ways_home }
import ./typing

with Fs, Disk, FileInfo, FileControl = FakeDisk.new()

fn plainly_named(line: Str) -> Call {
  named = typing.parse(line)
  :plain(figure) = named.name else panic("a note has only plain names")
  Call { who: named.who, figure }
}

fn called(start: Floor, lines: [Str]) -> Sequence {
  var sequence = Sequence.new(start)
  for line in lines { _ = sequence.add(plainly_named(line)) }
  sequence
}

test "notes are added in order, each once, with the scramble that they begin from" {
  expect read_lines("notes").is_empty()
  for _ in 0..2 {
    save("notes", called(floor_of(corner_box), ["allemande left", "promenade"]))
    save("notes", called(Floor.home(), ["heads dosado"]))
  }

  expect read_lines("notes").join("\n") == """
    From this scramble, in 2 calls:
        .  .  .  .
        D> c< C> b<
        d> A< a> B<
        .  .  .  .
      1. allemande left
      2. promenade

    From home, in 1 call:
      1. heads dosado
    """
}

test "a sequence that's unfinished or empty isn't saved" {
  expect save("notes", called(Floor.home(), ["turn back"])) fails NotHome {}
  expect save("notes", called(Floor.home(), [])) fails NotHome {}
  expect not io.exists("notes")
}

test "a device isn't read as notes, since it may never end" {
  Fs.files["/dev/zero"] = [0]
  expect read_lines("/dev/zero") fails io.Error { reason: :not_file, .. }
}

test "a device isn't saved over" {
  Fs.files["/dev/zero"] = [0]
  sequence = called(Floor.home(), ["heads dosado"])
  expect save("/dev/zero", sequence) fails io.Error { reason: :invalid, .. }
}

test "whatever the caller wrote in the file is kept, byte for byte" {
  expect with_note([0xe9, 'x'], "note\n") == concat([[0xe9], "x\n\nnote\n"])
}

// What a caller gets from a note: where to stand the dancers, and what to type.
data Reading { start: Bodies, calls: List<Call> }

// Reads a diagram as a person would, with none of the code that drew it.
fn bodies_in(rows: [Str]) -> Bodies {
  cells = rows.flat_map(row => row.words().list())
  expect rows.all(row => row.words().count() == 4) and cells.count(cell => cell == ".") == 8
  ["A", "a", "B", "b", "C", "c", "D", "d"].map(letter => {
    at = cells.find_where(cell => cell.starts_with(letter)) else panic("{letter} is missing")
    quarters = ["^", ">", "v", "<"].find(cells[at][1..]) else panic("{letter} has no arrow")
    Body { x: 2 * (at % 4) - 3, y: 3 - 2 * (at / 4), dx: 0, dy: 1 }.turn(quarters)
  })
}

fn read_back(note: Str) -> Reading {
  lines = note.lines()
  (origin, some(count)) = lines[0].cut_text(", in ") else panic("it has no heading")
  (start, numbered) = match origin {
    "From home" => (model.home(), lines[1..])
    "From this scramble" => (bodies_in(lines[1..5]), lines[5..])
    else => panic("it doesn't say where to start")
  }

  expect count.cut(' ').0.to_int() == numbered.size
  var typed = List<Call>()
  for at, line in numbered {
    typed.push(
      plainly_named(line.trim().strip_prefix("{at + 1}. ") else panic("misnumbered: {line}"))
    )
  }

  Reading { start, calls: typed }
}

fn Reading.gets_home(self) -> Bool {
  var set = @start
  for call in @calls { set = model.after(set, call) else return false }
  set == model.home()
}

test "from every position, a note that's read back and typed in brings the dancers home" {
  set_time_limit(120s)
  ways = ways_home()
  var unwritten = copy all_calls
  for start, _ in ways {
    // Each note begins with a call that none has yet, since some are in no shortest way.
    first = unwritten.first_where(call => dance.after(start, call) is not none)
      else Call { figure: :turn_back }
    var sequence = Sequence.new(start)
    _ = sequence.add(first)
    unwritten.retain(call => call != first)
    for call in ways.get(sequence.floor) else panic("it has a way home") { _ = sequence.add(call) }

    reading = read_back(written(sequence))
    expect reading == Reading { start: bodies(start), calls: sequence.calls }
    expect reading.gets_home()
  }

  // The calls that are left, such as "heads promenade", are refused everywhere.
  expect unwritten.all(call => ways.all((floor, _) => dance.after(floor, call) is none))
}

test "a note that a caller already has is read as the same figures, and gets home" {
  note = """
    From home, in 19 calls:
      1. circle left
      2. circle right
      3. heads dosado
      4. sides half sashay
      5. sides trade
      6. sides turn back
      7. allemande left
      8. right and left grand
      9. promenade
      10. heads square through
      11. right and left through
      12. pass through
      13. trade by
      14. star through
      15. ladies chain
      16. bend the line
      17. circle right
      18. heads right and left through
      19. heads ladies chain
    """
  reading = read_back(note)
  expect reading.gets_home()
  expect reading.calls.map(call => call.figure) == [
    :circle_left,
    :circle_right,
    :dosado,
    :half_sashay,
    :trade,
    :turn_back,
    :allemande_left,
    :right_and_left_grand,
    :promenade,
    :square_through,
    :right_and_left_through,
    :pass_through,
    :trade_by,
    :star_through,
    :ladies_chain,
    :bend_the_line,
    :circle_right,
    :right_and_left_through,
    :ladies_chain,
  ]
}

test "long notes that begin alike are all saved, and each reads back from the file" {
  var saved = List<Reading>()
  for rounds in [40, 4, 1] {
    var sequence = Sequence.new(floor_of(corner_box))
    for at in 0..3 * rounds - 1 {
      _ = sequence.add(plainly_named(["allemande left", "promenade", "heads sq"][at % 3]))
    }

    save("notes", sequence)
    saved.push(Reading { start: bodies(sequence.start), calls: sequence.calls })
  }

  text = io.read_text("notes")
  readings = text.split_text("\n\n").map(note => read_back(note))
  expect readings == saved and readings.all(reading => reading.gets_home())
}
