import ./calls { Figure, all_calls }
import ./model
import ./reachable { reachable_floors }
import ./diagrams {
  bodies, corner_box, facing_lines, floor_of, home, lines_facing_out, sketch, two_faced_lines,
  waves,
}

fn danced(from: Str, who: Who, figure: Figure) -> Text {
  sketch(perform(floor_of(from), Call { who, figure }).floor)
}

test "pass through" {
  expect danced(facing_lines, :everyone, :pass_through) == lines_facing_out
  expect danced(home, :heads, :pass_through) == ". A^ a^ . / D> . . b< / d> . . B< / . cv Cv ."
  expect danced(lines_facing_out, :everyone, :pass_through) fails :facing_nobody(:boy_a)
  expect danced(home, :everyone, :pass_through) fails :would_collide
}

test "dancers who face across the square aren't blamed for those who don't" {
  heads_turned = ". c> C< . / D> . . b< / d> . . B< / . A> a< ."
  expect danced(heads_turned, :everyone, :pass_through) fails :not_facing_in(:boy_a)
}

test "dosado ends where it began" {
  expect danced(corner_box, :everyone, :dosado) == corner_box
  expect danced(home, :sides, :dosado) == home
}

test "star through" {
  expect danced(home, :heads, :star_through) == ". . . . / D> A> a< b< / d> c> C< B< / . . . ."
  expect danced(
    ". . . . / Dv dv cv Cv / A^ a^ b^ B^ / . . . .",
    :everyone,
    :star_through,
  ) fails :not_boy_and_girl(:boy_a, :boy_d)
}

test "slide through turns boys right and girls left, whoever they faced" {
  expect danced(home, :heads, :slide_through) == ". . . . / D> A> a< b< / d> c> C< B< / . . . ."
  expect danced(". . . . / D> C< c> b< / d> a< A> B< / . . . .", :everyone, :slide_through)
    == ". . . . / C^ Dv bv c^ / av d^ B^ Av / . . . ."
  expect danced(lines_facing_out, :everyone, :slide_through) fails :facing_nobody(:boy_a)
  expect danced(home, :everyone, :slide_through) fails :would_collide
}

test "slide through steps in from a square, and out to an empty wall" {
  boys_face_boys = ". Cv cv . / D> . . b< / d> . . B< / . A^ a^ ."
  in_the_middle = danced(boys_face_boys, :heads, :slide_through)
  expect in_the_middle == ". . . . / D> A> a< b< / d> C< c> B< / . . . ."
  expect danced(danced(home, :heads, :slide_through), :centers, :slide_through)
    == danced(home, :heads, :right_and_left_through)
}

test "a slide through that would leave no way home is refused, though half of it can be danced" {
  start = ". C> B< . / . bv av . / . c^ d^ . / . D> A< ."
  expect danced(start, :everyone, :slide_through) fails :no_way_home
  boys_slid = danced(start, :boys, :slide_through)
  expect boys_slid == ". B^ Cv . / . bv av . / . c^ d^ . / . A^ Dv ."
  expect danced(boys_slid, each(:girls, :centers), :slide_through) fails :no_way_home
}

// Whether each who was called has turned a quarter, a boy to his right and a girl to her left.
fn have_turned_by_sex(before: Floor, ended: Floor, who: Who) -> Bool {
  Dancer.all.all(dancer => {
    quarters: i8 = if not who.includes(before, dancer) { 0 } else if dancer.is_boy { 1 } else { -1 }
    ended.facing(dancer) == before.facing(dancer).turned(quarters)
  })
}

test "from every position, slide through stands in for star through, and turns each by their sex" {
  set_time_limit(120s)
  for floor in reachable_floors() {
    for who in Who.all {
      slid = after(floor, Call { who, figure: :slide_through })
      starred = after(floor, Call { who, figure: :star_through })
      expect starred is none or slid == starred
      if slid is some(ended) { expect have_turned_by_sex(floor, ended, who) }
    }
  }
}

test "trade" {
  expect danced(home, :sides, :trade) == ". cv Cv . / d< . . B> / D< . . b> / . A^ a^ ."
  expect danced(waves, :centers, :trade) == ". . . . / d^ cv D^ Cv / A^ Bv a^ bv / . . . ."
  expect danced(home, each(:centers, :ends), :trade) fails :no_centers
}

test "run" {
  expect danced(home, :boys, :run) == ". C^ cv . / d> . . B> / D< . . b< / . a^ Av ."
  expect danced(waves, :centers, :run) == ". . . . / D^ d^ Cv cv / a^ A^ bv Bv / . . . ."
  expect danced(home, each(:everyone, :heads), :run) fails :not_one_runner(:boy_a, :girl_a)
  expect danced(home, :sides, :run) fails :not_one_runner(:girl_b, :boy_b)
  expect danced(facing_partners, :boys, :run) fails :no_pairs_to_run
}

test "half sashay" {
  expect danced(home, :heads, :half_sashay) == ". Cv cv . / D> . . b< / d> . . B< / . a^ A^ ."
  expect danced(waves, :everyone, :half_sashay) fails :not_a_couple(:boy_a, :girl_a)
}

test "turn back" {
  expect danced(home, :girls, :turn_back) == ". c^ Cv . / D> . . b> / d< . . B< / . A^ av ."
}

test "square through" {
  expect danced(home, :heads, :square_through) == corner_box
  expect danced(facing_lines, :ends, :square_through) fails :not_a_couple(:boy_a, :girl_b)
}

test "square through 2 and 3 stop without turning" {
  expect danced(home, :heads, :square_through_2) == ". . . . / D> a< A> b< / d> C< c> B< / . . . ."
  expect danced(home, :heads, :square_through_3) == ". C^ c^ . / D> . . b< / d> . . B< / . av Av ."
}

test "flutter wheel changes the left-hand dancers, whatever their sex" {
  expect danced(home, :heads, :flutter_wheel) == ". cv Av . / D> . . b< / d> . . B< / . C^ a^ ."
  sashayed = danced(home, :heads, :half_sashay)
  expect danced(sashayed, :heads, :flutter_wheel) == ". Cv av . / D> . . b< / d> . . B< / . c^ A^ ."
}

test "lead right" {
  expect danced(home, :heads, :lead_right) == ". . . . / D> c< A> b< / d> C< a> B< / . . . ."
  expect danced(home, :everyone, :lead_right) fails :would_collide
  expect danced(facing_lines, :ends, :lead_right) fails :not_a_couple(:boy_a, :girl_b)
}

test "right and left through" {
  expect danced(home, :heads, :right_and_left_through)
    == ". av Av . / D> . . b< / d> . . B< / . C^ c^ ."
  sashayed = danced(home, :heads, :half_sashay)
  expect danced(sashayed, :heads, :right_and_left_through) fails :girl_not_on_right(:girl_a, :boy_a)
}

test "ladies chain, for two and for four" {
  expect danced(home, :heads, :ladies_chain) == ". av Cv . / D> . . b< / d> . . B< / . A^ c^ ."
  expect danced(home, :everyone, :ladies_chain) == ". av Cv . / D> . . d< / b> . . B< / . A^ c^ ."
  expect danced(facing_lines, :everyone, :ladies_chain)
    == ". . . . / av Dv bv Cv / A^ d^ B^ c^ / . . . ."
  expect danced(lines_facing_out, :everyone, :ladies_chain) fails :facing_nobody(:boy_a)
}

test "bend the line, from lines that face in and out" {
  expect danced(facing_lines, :everyone, :bend_the_line)
    == ". D> c< . / . d> C< . / . A> b< . / . a> B< ."
  expect danced(lines_facing_out, :everyone, :bend_the_line)
    == ". A> b< . / . a> B< . / . D> c< . / . d> C< ."
  expect danced(each(home, corner_box), :everyone, :bend_the_line) fails :not_in_lines
  expect danced(facing_lines, :heads, :bend_the_line) fails :takes_all_eight
}

test "circle to a line, with the inside couple on the left" {
  led_right = danced(home, :heads, :lead_right)
  expect danced(led_right, :everyone, :circle_to_a_line)
    == ". C> b< . / . c> B< . / . D> a< . / . d> A< ."
}

test "veer left" {
  box = danced(corner_box, :everyone, :right_and_left_through)
  expect danced(box, :everyone, :veer_left) == two_faced_lines
}

test "dive through, under an arch of a boy and a girl" {
  box = danced(corner_box, :everyone, :right_and_left_through)
  expect danced(box, :everyone, :dive_through) == ". . . . / D> A> a< b< / d> c> C< B< / . . . ."
  expect danced(danced(box, :everyone, :half_sashay), :everyone, :dive_through)
    == ". . . . / d> c> C< B< / D> A> a< b< / . . . ."
  two_girls_inside = ". Bv Av . / . b^ c^ . / . av dv . / . C^ D^ ."
  expect danced(two_girls_inside, :everyone, :dive_through) fails :inside_not_boy_and_girl(
    :girl_d, :girl_a,
  )
}

test "swing through starts with the right hand, from a box or from waves of either hand" {
  right_hand_waves = ". c> b> . / . A< B< . / . D> C> . / . d< a< ."
  expect danced(corner_box, :everyone, :swing_through) == right_hand_waves
  expect danced(right_hand_waves, :everyone, :swing_through)
    == ". A> B> . / . d< a< . / . c> b> . / . D< C< ."
  left_hand_waves = danced(right_hand_waves, :everyone, :turn_back)
  expect danced(left_hand_waves, :everyone, :swing_through)
    == ". D< C< . / . c> b> . / . d< a< . / . A> B> ."
  expect danced(
    each(home, facing_lines, two_faced_lines),
    :everyone,
    :swing_through,
  ) fails :no_waves
}

test "the calls for eight chain through position take everyone, and start nowhere else" {
  figure = each(Figure.circle_to_a_line, Figure.veer_left, Figure.dive_through)
  expect danced(each(home, facing_lines), :everyone, figure) fails :not_eight_chain
  expect danced(corner_box, :centers, figure) fails :takes_all_eight
}

test "wheel and deal, from lines of couples" {
  expect danced(two_faced_lines, :everyone, :wheel_and_deal) == corner_box
  expect danced(facing_lines, :everyone, :wheel_and_deal)
    == ". D^ d^ . / . C^ c^ . / . av Av . / . bv Bv ."
  expect danced(lines_facing_out, :everyone, :wheel_and_deal)
    == ". av Av . / . bv Bv . / . D^ d^ . / . C^ c^ ."
  expect danced(waves, :everyone, :wheel_and_deal) fails :not_a_couple(:boy_a, :girl_a)
  expect danced(each(home, corner_box), :everyone, :wheel_and_deal) fails :not_in_lines
}

test "ferris wheel, from two-faced lines of either hand" {
  expect danced(two_faced_lines, :everyone, :ferris_wheel)
    == ". . . . / D> C> c< b< / d> a> A< B< / . . . ."
  left_handed = danced(two_faced_lines, :everyone, :turn_back)
  expect danced(left_handed, :everyone, :ferris_wheel)
    == ". . . . / c> b> D< C< / A> B> d< a< / . . . ."
  expect danced(each(home, facing_lines, waves), :everyone, :ferris_wheel) fails :not_two_faced
}

test "trade by" {
  passed = danced(corner_box, :everyone, :pass_through)
  expect danced(passed, :everyone, :trade_by) == ". . . . / A> b< D> a< / c> B< d> C< / . . . ."
  expect danced(corner_box, :everyone, :trade_by) fails :not_trade_by(:boy_a)
  expect danced(home, :everyone, :trade_by) fails :trade_by_in_square
}

test "centers who finish sideways to the ends step back out to the square" {
  in_the_middle = danced(home, :heads, :star_through)
  expect danced(in_the_middle, each(:heads, :centers), :star_through)
    == danced(home, :heads, :right_and_left_through)
}

test "a head and a side who share a wall stay a couple once they've stepped in" {
  expect danced(". d^ C^ . / D> . . a< / c> . . B< / . Av bv .", :sides, :pass_through)
    == ". d^ C^ . / a< . . D> / B< . . c> / . Av bv ."
}

test "a circle stops at the next wall" {
  expect danced(home, :everyone, :circle_left) == ". dv Dv . / A> . . c< / a> . . C< / . B^ b^ ."
  expect danced(home, :everyone, :circle_right) == ". bv Bv . / C> . . a< / c> . . A< / . D^ d^ ."
  expect danced(facing_lines, :everyone, :circle_right) == home
  expect danced(lines_facing_out, :everyone, :circle_left) fails :not_facing_in(:boy_a)
  expect danced(corner_box, :everyone, :circle_left) fails :no_ring
}

const facing_partners = ". c> C< . / Dv . . bv / d^ . . B^ / . A> a< ."

test "allemande left" {
  expect danced(each(home, corner_box, facing_lines), :everyone, :allemande_left) == facing_partners
  expect danced(facing_partners, :everyone, :allemande_left) fails :back_to(:boy_a, :girl_d)
  sashayed = danced(home, :sides, :half_sashay)
  expect danced(sashayed, :everyone, :allemande_left) fails :corner_is_boy(:boy_a, :boy_d)
}

test "right and left grand" {
  expect danced(facing_partners, :everyone, :right_and_left_grand)
    == ". a> A< . / Bv . . dv / b^ . . D^ / . C> c< ."
  expect danced(home, :everyone, :right_and_left_grand) fails :not_facing_round(:boy_a)
}

test "promenade takes partners home, if they're in order" {
  expect danced(danced(home, :everyone, each(:circle_left, :circle_right)), :everyone, :promenade)
    == home
  expect danced(facing_partners, :everyone, :promenade) == home
  expect danced(corner_box, :everyone, :promenade) fails :not_in_square
  expect danced(danced(home, :sides, :ladies_chain), :everyone, :promenade) fails :not_with_partner(
    :boy_b, :girl_b,
  )
  expect danced(
    danced(home, :heads, :right_and_left_through),
    :everyone,
    :promenade,
  ) fails :out_of_order
}

test "the chicken plucker, which every caller learns, comes back to the corner" {
  var floor: Text = corner_box
  for _ in 0..2 {
    for figure in [Figure.right_and_left_through, :pass_through, :trade_by] {
      floor = danced(floor, :everyone, figure)
    }
  }

  expect floor == corner_box
}

// Each two who stand side by side and face the same way, with the one on the left first.
fn side_by_side(floor: Floor) -> List<Pair> {
  Dancer.all.filter_map(left => {
    right = try floor.neighbor(left, floor.facing(left).right)
    if floor.facing(right) == floor.facing(left) { (left, right) } else { none }
  })
}

test "from every position, the calls for couples part no couple that dances them" {
  set_time_limit(120s)
  figures = [
    Figure.lead_right,
    :circle_to_a_line,
    :veer_left,
    :dive_through,
    :wheel_and_deal,
    :ferris_wheel,
  ]
  var seen = Set<Figure>()
  for floor in reachable_floors() {
    for call in all_calls {
      if not figures.has(call.figure) { continue }
      together = side_by_side(after(floor, call) else continue)
      parted = pairs.couples(floor, call.who).filter(couple => not together.has(couple))
      expect parted == []
      seen.add(call.figure)
    }
  }

  expect seen.size == figures.size
}

test "every call from every position is danced or refused as the model says" {
  set_time_limit(120s)
  var disagreements = List<Text>()
  for floor in reachable_floors() {
    before = bodies(floor)
    for call in all_calls {
      if after(floor, call).map(ended => bodies(ended)) != model.after(before, call) {
        disagreements.push("{call.words()} from {sketch(floor)}")
      }
    }

    expect disagreements == []
  }
}
