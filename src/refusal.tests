// Reads each refusal as the caller does, from its words alone, and asks the model whether it's so.
import ./calls { Call, all_calls }
import ./dance
import ./diagrams { bodies, sketch }
import ./model { Bodies, at_wall, eighth, everyone, is_boy, is_called, is_lines, is_square }
import ./names { NamedCall }
import ./reachable { every_call, reachable_floors }

// The sentences that a refusal can have, with a star for each dancer who is named.
table Sentence    | words: Str {
  takes_eight     | "That call takes all eight dancers, so don't say who."
  no_centers      | "A square has no centers or ends. Call the heads or the sides."
  collide         | "All four walls would collide in the middle. Call just two that face each other, such as the heads."
  which_two       | "Everyone in a square makes four ladies. For two, call the heads or the sides."
  facing_nobody   | "* isn't face to face with anyone who was called."
  alone_in_line   | "* isn't in line with anyone who was called."
  no_couple       | "* and * aren't side by side, facing the same way."
  same_sex        | "It takes a boy facing a girl, but * is facing *."
  wrong_on_right  | "Each boy needs a girl on his right, but * has * there."
  not_facing_in   | "* isn't facing in."
  no_lines        | "The dancers aren't shoulder to shoulder in two lines of four."
  no_trade_by     | "The centers must face each other, with the ends behind them facing out. * faces the wrong way."
  square_trade_by | "Trade by takes centers and ends, and a square has neither."
  no_ring         | "All eight can join hands only from a square or from facing lines."
  no_square       | "The dancers aren't in a square. Allemande left and the circles end in one."
  corner_is_boy   | "The next dancer clockwise from * has to be a girl, but it's *."
  turned_away     | "* is turned away from *."
  wrong_way_round | "Boys must face counterclockwise and girls clockwise, as after allemande left. * doesn't."
  without_partner | "* needs his own partner * at his wall, on the side where she stands at home."
  out_of_order    | "The couples are out of order. They must run A, B, C, D counterclockwise."
  no_eight_chain  | "The dancers aren't in eight chain through position, where each outside couple faces an inside couple."
  inside_boys     | "Each inside couple must be a boy and a girl, but * and * are both boys."
  inside_girls    | "Each inside couple must be a boy and a girl, but * and * are both girls."
  no_waves        | "The dancers aren't in eight chain through position, or in two waves of four."
  no_two_faced    | "The dancers aren't in two-faced lines, where each line has one couple facing in and one facing out."
  no_pairs        | "Run pairs off all eight as a trade does, but some have nobody in line with them."
  two_runners     | "Call exactly one of each pair. * and * are a pair."
  no_way_home     | "It would leave two boys or two girls at each wall, facing opposite ways, and no calls in the list lead home from there."
}

// `named` has the model's numbers for the dancers, in the order that the words name them.
data Complaint { sentence: Sentence, named: List<Int> }

const badges = ["[A]", "(a)", "[B]", "(b)", "[C]", "(c)", "[D]", "(d)"]

fn understood(reason: Str) -> Complaint {
  var named = List<Int>(), words: Text = reason
  for at in 0..reason.size - 2 {
    if badges.find(reason[at..at + 3]) is some(dancer) { named.push(dancer) }
  }

  for badge in badges { words = words.replace(badge, "*") }
  sentence = Sentence.all.first_where(known => known.words == words)
    else panic("what does this mean? {reason}")
  Complaint { sentence, named }
}

// Dancers who look at each other across the square count too, since they'd step in.
fn are_face_to_face(set: Bodies, me: Int, other: Int) -> Bool {
  set[other] == set[me].walk(1).turn(2)
    or (is_square(set) and set[other] == set[me].walk(3).turn(2))
}

// The dancers who are shoulder to shoulder with me, facing my way or the opposite way, and me.
fn line_of(set: Bodies, me: Int) -> List<Int> {
  var line: List<Int> = [me]
  for side in [-1, 1] {
    for steps in 1..=3 {
      beside = set[me].walk(0, side * steps)
      line.push((set.find(beside) else set.find(beside.turn(2))) else break)
    }
  }

  line
}

// Tries every call from every position that this one leads to.
fn leads_home(start: Bodies) -> Bool {
  var seen = Set.of([start]), waiting: List<Bodies> = [start]
  while waiting.pop() is some(set) {
    if set == model.home() { return true }
    for call in all_calls {
      next = model.after_steps(set, call) else continue
      if not seen.has(next) { waiting.push(next) }
      seen.add(next)
    }
  }

  false
}

// Whether the complaint is true, is about dancers who were called, and has a bearing on the call.
fn Complaint.is_fair(self, set: Bodies, call: NamedCall) -> Bool {
  if not @named.all(dancer => is_called(set, call.who, dancer)) { return false }

  (me, other) = (@named.first() else 0, @named.last() else 0)
  (body, figure) = (set[me], call.name.figure())
  must_meet = figure is :pass_through | :dosado | :star_through | :right_and_left_through
      | :ladies_chain | :slide_through
    or model.is_like_square_through(figure)
  needs_couples = figure is :half_sashay | :right_and_left_through | :ladies_chain | :bend_the_line
      | :trade_by | :wheel_and_deal
    or model.is_like_square_through(figure)
    or call.name.title() == "partner trade"
  is_for_four_ladies = call.name.title() is "four ladies chain" | "4 ladies chain"
  is_for_two_ladies = call.name.title() is "two ladies chain" | "2 ladies chain"
  is_for_all = model.is_for_all(figure) or is_for_four_ladies
  is_circle = figure is :circle_left | :circle_right

  match @sentence {
    :takes_eight => is_for_all and call.who is not :everyone
    :no_centers => is_square(set) and call.who is :centers | :ends and not is_for_all
    :which_two => is_for_two_ladies and is_square(set) and call.who is :everyone
    :collide => {
      called = everyone.filter(one => is_called(set, call.who, one))
      walls = Set.of(called.map(one => eighth(set, one) / 2))
      must_meet and called.all(one => set[one].depth() == 3) and walls.size == 4
    }
    :facing_nobody => (must_meet or figure is :right_and_left_grand)
      and not everyone.any(one => is_called(set, call.who, one) and are_face_to_face(set, me, one))
    :alone_in_line => (needs_couples or figure is :trade)
      and line_of(set, me).count(one => is_called(set, call.who, one)) == 1
    :no_couple => needs_couples
      and me != other
      and line_of(set, me).has(other)
      and set[other] != body.walk(0, 1)
      and set[other] != body.walk(0, -1)
    :same_sex =>
      figure is :star_through and is_boy(me) == is_boy(other) and are_face_to_face(set, me, other)
    :wrong_on_right => figure is :right_and_left_through | :ladies_chain
      and set[other] == body.walk(0, 1)
      and (not is_boy(me) or is_boy(other))
    :not_facing_in => if is_circle or figure is :promenade {
      body.depth() == if is_square(set) { -3 } else { -1 }
    } else {
      must_meet and is_square(set) and body.depth() != 3
    }
    :no_lines => figure is :bend_the_line | :wheel_and_deal and not is_lines(set)
    :no_trade_by => figure is :trade_by
      and if body.is_center() {
        body.depth() != 1 or not set.any(one => one.is_at(body.walk(-1)))
      } else {
        body.depth() != -3
      }
    :square_trade_by => figure is :trade_by and is_square(set)
    :no_ring =>
      is_circle and not is_square(set) and not (is_lines(set) and set.all(one => one.depth() == 1))
    :no_square =>
      (figure is :right_and_left_grand | :promenade or is_for_four_ladies) and not is_square(set)
    :corner_is_boy => figure is :allemande_left
      and is_boy(me)
      and is_boy(other)
      and eighth(set, me) == (eighth(set, other) + 1) % 8
    :turned_away => figure is :allemande_left | :promenade
      and (eighth(set, me) - eighth(set, other)).abs() is 1 | 7
      and (set[other].x - body.x) * body.dx + (set[other].y - body.y) * body.dy < 0
    :wrong_way_round => figure is :right_and_left_grand
      and body != at_wall(eighth(set, me)).turn(if is_boy(me) { 1 } else { -1 })
    :without_partner => figure is :promenade
      and is_boy(me)
      and other == me + 1
      and not set[other].is_at(at_wall(eighth(set, me)).walk(0, 1))
    :out_of_order => figure is :promenade
      and everyone.any(one => eighth(set, one) / 2 != (eighth(set, 0) / 2 + one / 2) % 4)
    :no_eight_chain =>
      figure is :circle_to_a_line | :veer_left | :dive_through and not model.is_eight_chain(set)
    :inside_boys | :inside_girls => figure is :dive_through
      and model.is_eight_chain(set)
      and body.is_center()
      and set[other] == body.walk(0, 1)
      and [me, other].all(one => is_boy(one) == (@sentence is :inside_boys))
    :no_waves =>
      figure is :swing_through and not model.is_eight_chain(set) and not model.is_waves(set)
    :no_two_faced => figure is :ferris_wheel and not model.is_two_faced(set)
    :no_pairs => figure is :run and everyone.any(one => line_of(set, one).size == 1)
    :two_runners => figure is :run and model.trading_partner(set, me) == other
    :no_way_home => figure is :slide_through
      and model.after_steps(set, Call { who: call.who, figure }) is some(ended)
      and model.is_square_of_opposed_pairs(ended)
      and not leads_home(ended)
  }
}

test "every refusal from every position says something that's true" {
  set_time_limit(120s)
  var complaints = Map<Refusal, Complaint>(), unfair = List<Text>()
  for floor in reachable_floors() {
    set = bodies(floor)
    for call in every_call {
      _ = dance.perform(floor, call.plain_call(floor)) catch refusal {
        complaint = complaints.get_or_insert_by(refusal, () => understood(refusal.reason()))
        if not complaint.is_fair(set, call) {
          unfair.push("{call.words()} from {sketch(floor)}: {refusal.reason()}")
        }
      }
    }

    expect unfair == []
  }

  expect Set.of(complaints.map((_, complaint) => complaint.sentence)) == Set.of(Sentence.all)
}
