// The calls again, from each dancer's point of view: so many steps forward and sideways, and a
// turn. This knows nothing of shapes, places or exchanges, and calls none of the code that it
// checks.
import ./calls { Call, Figure }
import ./pairs { Who }

// The middle of the floor is (0, 0), north is up, and spots are two apart. (dx, dy) is the facing.
pub data Body { x: Int, y: Int, dx: Int, dy: Int }

// A, a, B, b, C, c, D, d.
pub type Bodies = List<Body>

pub const everyone = [0, 1, 2, 3, 4, 5, 6, 7]

pub fn is_boy(me: Int) -> Bool { me % 2 == 0 }

pub fn Body.walk(self, forward: Int, right: Int = 0) -> Body {
  Body {
    ..self,
    x: @x + 2 * (forward * @dx + right * @dy),
    y: @y + 2 * (forward * @dy - right * @dx),
  }
}

// Turns on the spot, by quarters to the right.
pub fn Body.turn(self, quarters: Int) -> Body {
  var body = self
  for _ in 0..quarters.floor_mod(4) { body = Body { ..body, dx: body.dy, dy: -body.dx } }
  body
}

// Carries a dancer round the middle of the floor, by quarters counterclockwise.
fn Body.orbit(self, quarters: Int) -> Body {
  var body = self
  for _ in 0..quarters {
    body = Body { x: -body.y, y: body.x, dx: -body.dy, dy: body.dx }
  }

  body
}

pub fn Body.is_at(self, other: Body) -> Bool { @x == other.x and @y == other.y }

pub fn Body.is_center(self) -> Bool { @x.abs() == 1 and @y.abs() == 1 }

// How far ahead the middle is. It's 3 for someone at a wall who faces in.
pub fn Body.depth(self) -> Int { -(@x * @dx + @y * @dy) }

// Which eighth of the floor a dancer is in, counterclockwise from A's home. A center is on the edge
// between two, and gets the one that the end beside them isn't in.
pub fn eighth(set: Bodies, me: Int) -> Int {
  var body = set[me]
  if body.is_center() {
    if set.any(other => other.x == 3) { body.y *= 3 } else { body.x *= 3 }
  }

  everyone.find_where(n => at_wall(n).is_at(body)) else panic("off the floor")
}

pub fn at_wall(eighth: Int) -> Body {
  n = eighth.floor_mod(8)
  Body { x: 2 * (n % 2) - 1, y: -3, dx: 0, dy: 1 }.orbit(n / 2)
}

pub fn home() -> Bodies { everyone.map(me => at_wall(me)) }

pub fn is_square(set: Bodies) -> Bool { not set.any(body => body.is_center()) }

pub fn is_lines(set: Bodies) -> Bool {
  not is_square(set)
    and set.all(body => body.depth().abs() == 1 and body.dx.abs() == set[0].dx.abs())
}

// The side that the middle of the floor is on: 1 for the right, and -1 for the left.
fn Body.inward(self) -> Int { @turn(1).depth().sign() }

// The facings along each line, seen from either end, with 1 for the end's own way and -1 for the
// other.
fn has_lines(set: Bodies, facings: [Int]) -> Bool {
  is_lines(set)
    and set.all(
      end => end.is_center()
        or [1, 2, 3].all(
          steps => set.has(end.walk(0, steps * end.inward()).turn(1 - facings[steps]))
        )
    )
}

pub fn is_waves(set: Bodies) -> Bool { has_lines(set, [1, -1, 1, -1]) }

pub fn is_two_faced(set: Bodies) -> Bool { has_lines(set, [1, 1, -1, -1]) }

pub fn is_eight_chain(set: Bodies) -> Bool {
  set.all(
    body => set.any(
      other => other == body.walk(1).turn(2) and other.is_center() != body.is_center()
    )
  ) and not is_square(set)
}

fn can_see_each_other(a: Body, b: Body) -> Bool {
  (b.x - a.x) * a.dx + (b.y - a.y) * a.dy >= 0 and (a.x - b.x) * b.dx + (a.y - b.y) * b.dy >= 0
}

pub fn is_called(set: Bodies, who: Who, me: Int) -> Bool {
  is_head = if is_square(set) { set[me].x.abs() == set[0].x.abs() } else { me % 4 < 2 }
  match who {
    :everyone => true
    :heads | :sides => is_head == (who is :heads)
    :centers | :ends => set[me].is_center() == (who is :centers)
    :boys | :girls => is_boy(me) == (who is :boys)
  }
}

fn opposite(set: Bodies, called: [Bool], me: Int) -> Int? {
  other = try set.find(set[me].walk(1).turn(2))
  if called[other] { other } else { none }
}

// How many spots to the right my partner is, when the called dancers of my line pair off.
fn partner_offset(set: Bodies, called: [Bool], me: Int) -> Int? {
  var line = List<Int>()
  for offset in -3..=3 {
    beside = set[me].walk(0, offset)
    match set.find(beside) else set.find(beside.turn(2)) {
      some(other) => if called[other] { line.push(offset) }
      none => if offset < 0 { line.clear() } else { break }
    }
  }

  if line.size % 2 == 1 { return none }
  line[(try line.find(0)) ^ 1]
}

// Whose spot I'd take, if everyone traded.
pub fn trading_partner(set: Bodies, me: Int) -> Int? {
  there = set[me].walk(0, try partner_offset(set, [true; 8], me))
  set.find_where(other => other.is_at(there))
}

// 1 if I'm the left half of a couple, and -1 if I'm the right half.
fn couple_side(set: Bodies, called: [Bool], me: Int) -> Int? {
  side = try partner_offset(set, called, me)
  if side.abs() == 1 and set.has(set[me].walk(0, side)) { side } else { none }
}

fn provided(condition: Bool, body: Body) -> Body? {
  if condition { body } else { none }
}

// The left-hand dancer of each couple steps aside, to let in the one that they faced.
fn Body.step_to_wave(self) -> Body {
  is_on_left = @inward() == 1
  @walk(if @is_center() { 0 } else { 1 }, if is_on_left { -1 } else { 0 })
}

// Those with a neighbor on that side trade. It's 1 for the right, and -1 for the left.
fn swung(set: Bodies, side: Int) -> Bodies {
  set.map(body => if set.has(body.walk(0, side).turn(2)) {
    body.walk(0, side).turn(2)
  } else {
    body
  })
}

fn my_part(set: Bodies, called: [Bool], figure: Figure, me: Int) -> Body? {
  body = set[me]
  hand = if is_boy(me) { 1 } else { -1 }  // The side that my partner is on at home.
  match figure {
    :turn_back => body.turn(2)
    :trade => body.walk(0, try partner_offset(set, called, me)).turn(2)
    :half_sashay => body.walk(0, try couple_side(set, called, me))
    :dosado => provided(opposite(set, called, me) is not none, body)
    :pass_through => provided(opposite(set, called, me) is not none, body.walk(1))
    :star_through =>
      provided(is_boy(try opposite(set, called, me)) != is_boy(me), body.walk(1).turn(hand))
    :slide_through => provided(opposite(set, called, me) is not none, body.walk(1).turn(hand))
    :square_through => {
      _ = try opposite(set, called, me)
      body.turn(-(try couple_side(set, called, me)))
    }
    :square_through_2 => {
      _ = try opposite(set, called, me)
      side = try couple_side(set, called, me)
      body.walk(1).turn(side).walk(1)
    }
    :square_through_3 => {
      _ = try opposite(set, called, me)
      side = try couple_side(set, called, me)
      body.walk(1).turn(side).walk(1).turn(side).walk(1)
    }
    :flutter_wheel => {
      _ = try opposite(set, called, me)
      is_on_left = (try couple_side(set, called, me)) == 1
      if is_on_left { body.walk(1, 1).turn(2) } else { body }
    }
    :lead_right => {
      _ = try opposite(set, called, me)
      is_on_left = (try couple_side(set, called, me)) == 1
      (if is_on_left { body.walk(1, 1) } else { body }).turn(1)
    }
    :circle_to_a_line => {
      // The line is where the inside couple stood, and faces the way that the outside couple did.
      lined_up = if body.is_center() {
        body.walk(0, try couple_side(set, called, me)).turn(2).walk(0, -1)
      } else {
        body.walk(1, 1)
      }

      provided(is_eight_chain(set), lined_up)
    }
    :veer_left => provided(is_eight_chain(set), body.walk(if body.is_center() { 0 } else { 1 }, -1))
    :dive_through => {
      if not is_eight_chain(set) { return none }
      if not body.is_center() { return body.walk(1) }
      side = try couple_side(set, called, me)
      provided(is_boy(try set.find(body.walk(0, side))) != is_boy(me), body.walk(1, side).turn(2))
    }
    :swing_through => {
      in_waves = if is_eight_chain(set) { set.map(one => one.step_to_wave()) } else { set }
      provided(is_waves(in_waves), swung(swung(in_waves, 1), -1)[me])
    }
    :wheel_and_deal => {
      side = try couple_side(set, called, me)
      is_one_faced = set.has(body.walk(0, 2 * body.inward()))

      // The right-hand couple has the middle of the line on its left.
      is_in_front = body.inward() == -1
      is_inside = if is_one_faced { is_in_front != (body.depth() == 1) } else { body.depth() == 1 }
      wheeled = body.walk(0, if body.is_center() { 0 } else { 2 * side }).turn(2)
      provided(is_lines(set), wheeled.walk(if is_inside { 0 } else { -wheeled.depth() }))
    }
    :ferris_wheel => {
      sideways = if body.is_center() { 0 } else { 2 * body.inward() }
      provided(is_two_faced(set), body.walk(1, sideways).turn(2))
    }
    :run => {
      other = try trading_partner(set, me)
      slid = Body { ..body, x: set[other].x, y: set[other].y }
      provided(called[me] != called[other], if called[me] { slid.turn(2) } else { slid })
    }
    :right_and_left_through => {
      _ = try opposite(set, called, me)
      provided(couple_side(set, called, me) == hand, body.walk(1, hand).turn(2))
    }
    :ladies_chain => {
      if couple_side(set, called, me) != hand { return none }
      across = if is_square(set) {
        try provided(body.depth() == 3, body.orbit(2))
      } else {
        try provided(opposite(set, called, me) is not none, body.walk(1, hand).turn(2))
      }

      if is_boy(me) { body } else { across }
    }
    :bend_the_line => {
      side = try couple_side(set, called, me)
      forward = if body.depth() > 0 { 0 } else { 1 }
      bent = if body.is_center() {
        body.walk(forward - 1).turn(-side)
      } else {
        body.walk(forward, side).turn(side)
      }

      provided(is_lines(set), bent)
    }
    :trade_by if body.is_center() => provided(opposite(set, called, me) is not none, body.walk(1))
    :trade_by => provided(
      not is_square(set) and body.depth() == -3,
      body.walk(0, try couple_side(set, called, me)).turn(2),
    )
    :circle_left | :circle_right => {
      way = if figure is :circle_left { -1 } else { 1 }
      if is_square(set) {
        return provided(body.depth() != -3, at_wall(eighth(set, me) + 2 * way))
      }

      provided(is_lines(set) and body.depth() == 1, at_wall(eighth(set, me) + way))
    }
    :allemande_left => {
      mine = eighth(set, me)
      corner = try everyone.find_where(other => eighth(set, other) == (mine - hand).floor_mod(8))
      ended = at_wall(mine + (mine + me) % 2).turn(hand)
      provided(is_boy(corner) != is_boy(me) and can_see_each_other(body, set[corner]), ended)
    }
    :right_and_left_grand => {
      _ = try opposite(set, called, me)
      provided(is_square(set) and body == at_wall(eighth(set, me)).turn(hand), body.orbit(2))
    }
    :promenade => {
      is_in_order = body.is_at(at_wall(me).orbit(eighth(set, 0) / 2))
      provided(
        is_in_order and body.depth() != -3 and can_see_each_other(body, set[me + hand]),
        at_wall(me),
      )
    }
  }
}

pub fn is_for_all(figure: Figure) -> Bool {
  figure is :circle_left | :circle_right | :allemande_left | :right_and_left_grand | :promenade
    | :bend_the_line | :trade_by | :circle_to_a_line | :veer_left | :dive_through | :swing_through
    | :wheel_and_deal | :ferris_wheel
}

// Whether it's accepted just where square through is.
pub fn is_like_square_through(figure: Figure) -> Bool {
  figure is :square_through | :square_through_2 | :square_through_3 | :flutter_wheel | :lead_right
}

// Whether they're in a square, each beside one of their own sex who faces the other way.
pub fn is_square_of_opposed_pairs(set: Bodies) -> Bool {
  is_square(set) and everyone.all(me => {
    beside = set.find(set[me].walk(0, set[me].inward()).turn(2))
    beside is some(other) and is_boy(other) == is_boy(me)
  })
}

// Returns none if the call has to be refused.
pub fn after(before: Bodies, call: Call) -> Bodies? {
  ended = try after_steps(before, call)
  if call.figure is :slide_through and is_square_of_opposed_pairs(ended) { none } else { ended }
}

// Where the call's steps lead, with or without a way home, or none if they can't be danced.
pub fn after_steps(before: Bodies, call: Call) -> Bodies? {
  if is_for_all(call.figure) and call.who is not :everyone { return none }
  if is_square(before) and call.who is :centers | :ends { return none }
  called = everyone.map(me => is_called(before, call.who, me))

  var set = before
  needs_to_meet = call.figure is :pass_through | :dosado | :star_through | :right_and_left_through
      | :slide_through
    or is_like_square_through(call.figure)
    or (call.figure is :ladies_chain and call.who is not :everyone)
  if needs_to_meet
      and is_square(set)
      and everyone.all(me => not called[me] or set[me].depth() == 3) {
    set = everyone.map(me => if called[me] { before[me].walk(1) } else { before[me] })
    if set.any(one => set.count(other => other.is_at(one)) > 1) { return none }
  }

  var ended = set
  for me in everyone {
    if called[me] or call.figure is :run { ended[me] = try my_part(set, called, call.figure, me) }
  }

  // Centers with an empty wall before or behind them go to it, if the ends have the other two
  // walls.
  squared = ended.map(body => if body.is_center() { body.walk(-body.depth()) } else { body })
  is_clear =
    squared.all(one => one.depth().abs() == 3 and squared.count(other => other.is_at(one)) == 1)
  if is_clear { squared } else { ended }
}

fn are_all_in_couples(set: Bodies, who: Who) -> Bool {
  called = everyone.map(me => is_called(set, who, me))
  everyone.all(me => not called[me] or couple_side(set, called, me) is not none)
}

// The same, for a call as the caller named it.
pub fn after_name(before: Bodies, who: Who, name: Str) -> Bodies? {
  is_whole_square = is_square(before) and who is :everyone
  (plain_name, is_allowed) = match name {
    "four ladies chain" | "4 ladies chain" => ("ladies chain", is_whole_square)
    "two ladies chain" | "2 ladies chain" => ("ladies chain", not is_whole_square)
    "partner trade" => ("trade", are_all_in_couples(before, who))
    else => (name, true)
  }

  figure = Figure.all.first_where(one => one.title == plain_name) else panic("what is {name}?")
  if is_allowed { after(before, Call { who, figure }) } else { none }
}
