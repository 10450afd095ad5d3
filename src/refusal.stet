// Why the dancers can't do a call from where they stand.
import ./dancers { Dancer }

pub type Refusal =
  | takes_all_eight
  | no_centers
  | would_collide
  | which_two_ladies
  | facing_nobody(Dancer)
  | nobody_beside(Dancer)
  | not_a_couple(Dancer, Dancer)
  | not_boy_and_girl(Dancer, Dancer)
  | girl_not_on_right(Dancer, Dancer)
  | not_facing_in(Dancer)
  | not_in_lines
  | not_trade_by(Dancer)
  | trade_by_in_square
  | no_ring
  | not_in_square
  | corner_is_boy(Dancer, Dancer)
  | back_to(Dancer, Dancer)
  | not_facing_round(Dancer)
  | not_with_partner(Dancer, Dancer)
  | out_of_order
  | not_eight_chain
  | inside_not_boy_and_girl(Dancer, Dancer)
  | no_waves
  | not_two_faced
  | no_pairs_to_run
  | not_one_runner(Dancer, Dancer)
  | no_way_home

pub fn Refusal.reason(self) -> Text {
  claim not result.is_empty()

  match self {
    :takes_all_eight => "That call takes all eight dancers, so don't say who."
    :no_centers => "A square has no centers or ends. Call the heads or the sides."
    :would_collide => "All four walls would collide in the middle. Call just two that face each other, such as the heads."
    :which_two_ladies =>
      "Everyone in a square makes four ladies. For two, call the heads or the sides."
    :facing_nobody(dancer) => "{dancer.badge()} isn't face to face with anyone who was called."
    :nobody_beside(dancer) => "{dancer.badge()} isn't in line with anyone who was called."
    :not_a_couple(one, other) =>
      "{one.badge()} and {other.badge()} aren't side by side, facing the same way."
    :not_boy_and_girl(one, other) =>
      "It takes a boy facing a girl, but {one.badge()} is facing {other.badge()}."
    :girl_not_on_right(left, right) =>
      "Each boy needs a girl on his right, but {left.badge()} has {right.badge()} there."
    :not_facing_in(dancer) => "{dancer.badge()} isn't facing in."
    :not_in_lines => "The dancers aren't shoulder to shoulder in two lines of four."
    :not_trade_by(dancer) => "The centers must face each other, with the ends behind them facing out. {dancer.badge()} faces the wrong way."
    :trade_by_in_square => "Trade by takes centers and ends, and a square has neither."
    :no_ring => "All eight can join hands only from a square or from facing lines."
    :not_in_square => "The dancers aren't in a square. Allemande left and the circles end in one."
    :corner_is_boy(boy, corner) =>
      "The next dancer clockwise from {boy.badge()} has to be a girl, but it's {corner.badge()}."
    :back_to(dancer, other) => "{dancer.badge()} is turned away from {other.badge()}."
    :not_facing_round(dancer) => "Boys must face counterclockwise and girls clockwise, as after allemande left. {dancer.badge()} doesn't."
    :not_with_partner(boy, girl) => "{boy.badge()} needs his own partner {girl.badge()} at his wall, on the side where she stands at home."
    :out_of_order => "The couples are out of order. They must run A, B, C, D counterclockwise."
    :not_eight_chain => "The dancers aren't in eight chain through position, where each outside couple faces an inside couple."
    :inside_not_boy_and_girl(one, other) => "Each inside couple must be a boy and a girl, but {one.badge()} and {other.badge()} are both {if one.is_boy { "boys" } else { "girls" }}."
    :no_waves => "The dancers aren't in eight chain through position, or in two waves of four."
    :not_two_faced => "The dancers aren't in two-faced lines, where each line has one couple facing in and one facing out."
    :no_pairs_to_run =>
      "Run pairs off all eight as a trade does, but some have nobody in line with them."
    :not_one_runner(one, other) =>
      "Call exactly one of each pair. {one.badge()} and {other.badge()} are a pair."
    :no_way_home => "It would leave two boys or two girls at each wall, facing opposite ways, and no calls in the list lead home from there."
  }
}
