import system { FakeDisk }
import ./diagrams { corner_box, floor_of }
import ./typing

with Fs, Disk, FileInfo, FileControl = FakeDisk.new()

fn called(start: Floor, lines: [Str]) -> Sequence {
  var sequence = Sequence.new(start)
  for line in lines { _ = sequence.add(typing.parse(line)) }
  sequence
}

test "notes are added in order, each once, with the scramble that they begin from" {
  expect read_lines("notes").is_empty()
  for _ in 0..2 {
    save("notes", called(floor_of(corner_box), ["allemande left", "promenade"]))
    save("notes", called(Floor.home(), ["heads dosado"]))
  }

  expect read_lines("notes").join("\n") == """
    From this scramble, in 2 calls:
        .  .  .  .
        D> c< C> b<
        d> A< a> B<
        .  .  .  .
      1. allemande left
      2. promenade

    From home, in 1 call:
      1. heads dosado
    """
}

test "a sequence that's unfinished or empty isn't saved" {
  expect save("notes", called(Floor.home(), ["turn back"])) fails NotHome {}
  expect save("notes", called(Floor.home(), [])) fails NotHome {}
  expect not io.exists("notes")
}

test "whatever the caller wrote in the file is kept, byte for byte" {
  expect with_note([0xe9, 'x'], "note\n") == concat([[0xe9], "x\n\nnote\n"])
}
