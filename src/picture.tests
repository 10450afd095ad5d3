import ./calls { Call, all_calls }
import ./dance
import ./diagrams {
  corner_box, facing_lines, floor_of, home, sketch, sketch_of_picture, two_faced_lines, waves,
}
import ./motion { ticks_per_beat }
import ./pairs

fn drawn(motion: Motion, size: (Int, Int) = (34, 14)) -> List<Text> {
  var frame = Frame.new(size)
  draw(edit frame, motion)
  frame.text().lines().map(line => copy line.trim_end())
}

fn after_ticks(from: Floor, call: Call, ticks: Int) -> Motion {
  var playing = Motion.new(from, dance.perform(from, call).beats)
  for _ in 0..ticks { playing.tick() }
  playing
}

test "dancers at home stand in front of their letters" {
  expect drawn(Motion.new(Floor.home())) == [
    "            c       C",
    "",
    "    ·      (c)     [C]      ·",
    "            ▼       ▼",
    "",
    "D  [D]►     ·       ·     ◄(b)  b",
    "",
    "",
    "d  (d)►     ·       ·     ◄[B]  B",
    "",
    "            ▲       ▲",
    "    ·      [A]     (a)      ·",
    "",
    "            A       a",
  ]
}

test "dancers pass by the right shoulder" {
  half_way = after_ticks(floor_of(facing_lines), Call { figure: :pass_through }, ticks_per_beat / 2)
  expect half_way.pose(:boy_a) == Pose { column: -0.25, row: 1.5, facing: :north }
  expect half_way.pose(:girl_d) == Pose { column: 0.25, row: 1.5, facing: :south }
  picture = drawn(half_way).join("\n")
  for dancer in Dancer.all { expect picture.contains(dancer.badge()) }
}

test "the picture comes to rest where the call ends" {
  call = Call { who: :heads, figure: :square_through }
  ended = after_ticks(Floor.home(), call, 100)
  expect ended.is_still()
  expect drawn(ended) == drawn(Motion.new(dance.perform(Floor.home(), call).floor))
}

test "after any call, the dancers are drawn where they stand, facing as they do" {
  starts = [
    home,
    facing_lines,
    corner_box,
    waves,
    two_faced_lines,
    ". c> C< . / Dv . . bv / d^ . . B^ / . A> a< .",
    ". . . . / c< D> b< C> / A< d> B< a> / . . . .",
  ]

  var figures_seen = Set<calls.Figure>()
  for start in starts {
    for call in all_calls {
      ended = dance.after(floor_of(start), call) else continue
      picture = drawn(after_ticks(floor_of(start), call, 100)).join("\n")
      expect sketch_of_picture(picture, 4, 2) == sketch(ended)
      figures_seen.add(call.figure)
    }
  }

  expect figures_seen.size == calls.Figure.all.size
}

test "a small frame still shows every dancer and every arrow" {
  picture = drawn(Motion.new(floor_of(facing_lines)), (22, each(4..14))).join("\n")
  for dancer in Dancer.all { expect picture.contains(dancer.badge()) }
  expect picture.count("▲") == 4 and picture.count("▼") == 4
}

// The dots and the dancers' letters, row by row, wherever they're drawn.
fn in_reading_order(picture: [Text]) -> Text {
  var rows = List<Text>()
  for line in picture {
    var row = List<Text>(), previous = ' '
    for sign in line.chars {
      if sign == '·' { row.push(".") } else if previous is '[' | '(' { row.push("{sign}") }
      previous = sign
    }

    if not row.is_empty() { rows.push(row.join(" ")) }
  }

  rows.join(" / ")
}

test "in a frame of any size, each dancer is on the right spot of the grid" {
  start = each(home, corner_box, ". D> c< . / . d> C< . / . A> b< . / . a> B< .")
  var spots: Text = start
  for arrow in ["^", ">", "v", "<"] { spots = spots.replace(arrow, "") }
  for columns in [22, 34, 75, 200] {
    for rows in 4..=40 {
      expect in_reading_order(drawn(Motion.new(floor_of(start)), (columns, rows))) == spots
    }
  }
}

// Where boy A is, half way through each beat of a call for everyone.
fn path_of_boy_a(from: Str, figure: calls.Figure) -> List<(F64, F64)> {
  var playing = after_ticks(floor_of(from), Call { figure }, ticks_per_beat / 2)
  var path = List<(F64, F64)>()
  while not playing.is_still() {
    pose = playing.pose(:boy_a)
    path.push((pose.column, pose.row))
    for _ in 0..ticks_per_beat { playing.tick() }
  }

  path
}

// In these lines he begins at (0, 2), facing north, with his partner on his right.
test "a dosado goes out by one side and back by the other" {
  expect path_of_boy_a(facing_lines, :dosado) == [(-0.25, 1.5), (0.25, 1.5)]
}

test "the boy goes behind the girl in a half sashay" {
  expect path_of_boy_a(facing_lines, :half_sashay) == [(0.5, 2.25)]
}

test "the boy backs up in a courtesy turn, and turns left" {
  expect path_of_boy_a(facing_lines, :right_and_left_through) == [(-0.25, 1.5), (0.5, 1.25)]
  call = Call { figure: :right_and_left_through }
  turning = after_ticks(floor_of(facing_lines), call, 3 * ticks_per_beat / 2)
  expect turning.pose(:boy_a).facing == :west
}

// Where a dancer is after that many beats of a call for everyone.
fn after_beats(from: Str, figure: calls.Figure, beats: Int, dancer: Dancer) -> Pose {
  after_ticks(floor_of(from), Call { figure }, beats * ticks_per_beat).pose(dancer)
}

test "in a flutter wheel, a girl turns the other by the right arm, and brings her boy back" {
  (beats, dancer, column, row, facing) = each(
    (1, Dancer.girl_a, 0.25, 1.5, Direction.north),
    (1, Dancer.girl_d, 0.75, 1.5, Direction.south),
    (1, Dancer.boy_d, 1.0, 1.0, Direction.south),
    (3, Dancer.girl_a, 0.75, 1.5, Direction.south),
    (3, Dancer.boy_d, 1.25, 1.5, Direction.south),
    (4, Dancer.girl_a, 0.5, 1.75, Direction.west),
    (4, Dancer.boy_d, 0.5, 2.25, Direction.west),
  )

  expect after_beats(facing_lines, :flutter_wheel, beats, dancer) == Pose { column, row, facing }
}

// In the corner box he begins on the inside, at (1, 2), facing west.
test "a boy circles left, and then leads the line open" {
  expect path_of_boy_a(corner_box, :circle_to_a_line)
    == [(0.5, 2.0), (0.0, 1.5), (0.5, 1.0), (1.0, 0.5)]
}

test "a boy steps to the end of a wave, swings into the center, and swings again" {
  expect path_of_boy_a(corner_box, :swing_through) == [(1.0, 2.5), (0.75, 2.5), (1.25, 1.5)]
}

test "a couple dives between the two who make the arch" {
  half_way = after_ticks(floor_of(corner_box), Call { figure: :dive_through }, ticks_per_beat / 2)
  expect [Dancer.girl_c, :boy_d, :girl_d, :boy_a].map(dancer => half_way.pose(dancer).row)
    == [0.75, 1.25, 1.75, 2.25]
}

test "a couple that wheels is side by side half way round, facing the middle of its line" {
  (figure, beats, boy_column, girl_column) =
    each((calls.Figure.wheel_and_deal, 1, 1.5, 0.5), (calls.Figure.ferris_wheel, 2, 2.0, 1.25))

  expect after_beats(two_faced_lines, figure, beats, :boy_a)
    == Pose { column: boy_column, row: 1.0, facing: :south }
  expect after_beats(two_faced_lines, figure, beats, :girl_c)
    == Pose { column: girl_column, row: 1.0, facing: :south }
}

test "a ferris wheel begins with a two-faced line down the center" {
  line = [Dancer.boy_a, :girl_c, :girl_a, :boy_c].map(
    dancer => after_beats(two_faced_lines, :ferris_wheel, 1, dancer)
  )
  expect line.map(pose => (pose.column, pose.row))
    == [(1.5, 0.0), (1.5, 1.0), (1.5, 2.0), (1.5, 3.0)]
}

fn half_way_through_trade(from: Str, dancer: Dancer) -> Pose {
  after_ticks(floor_of(from), Call { figure: :trade }, ticks_per_beat / 2).pose(dancer)
}

test "partners who trade turn toward each other" {
  expect half_way_through_trade(facing_lines, :boy_a).facing == :east
  expect half_way_through_trade(facing_lines, :girl_a).facing == :west
}

test "a dancer who trades by the left hand walks forward, and turns left" {
  left_hand_waves = ". . . . / dv D^ cv C^ / Av a^ Bv b^ / . . . ."
  expect half_way_through_trade(left_hand_waves, :girl_a)
    == Pose { column: 0.5, row: 1.75, facing: :west }
}

test "a runner walks forward round the other, who slides over without turning" {
  (who, runner, other, facing) = each(
    (pairs.Who.boys, Dancer.boy_a, Dancer.girl_a, Direction.east),
    (pairs.Who.girls, Dancer.girl_a, Dancer.boy_a, Direction.west),
  )

  half_way = after_ticks(floor_of(facing_lines), Call { who, figure: :run }, ticks_per_beat / 2)
  expect half_way.pose(runner) == Pose { column: 0.5, row: 1.75, facing }
  expect half_way.pose(other) == Pose { column: 0.5, row: 2.0, facing: :north }
}

test "a girl turns left in a ladies chain" {
  half_way = after_ticks(floor_of(facing_lines), Call { figure: :ladies_chain }, ticks_per_beat / 2)
  expect half_way.pose(:girl_a).facing == :west
}

test "a frame with room for the whole grid has room for every step of a call" {
  set_time_limit(120s)

  // Those at the edge who face out and half sashay go farthest from the middle.
  start = floor_of(
    each(
      ". c^ C^ . / D< . . b> / d< . . B> / . Av av .",
      facing_lines,
      waves,
      corner_box,
      two_faced_lines,
    )
  )
  var cut_off = Set<(Int, Int)>()
  for call in all_calls {
    routine = dance.perform(start, call) catch _ { continue }
    var playing = Motion.new(start, routine.beats)
    while not playing.is_still() {
      for columns in 22..=66 {
        for rows in 4..=27 {
          if not fits(columns, rows, playing) { cut_off.add((columns, rows)) }
        }
      }

      playing.tick()
    }
  }

  expect cut_off.keys() == []
}
