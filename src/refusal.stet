// Why the dancers can't do a call from where they stand.
import ./dancers { Dancer }

pub type Refusal =
  | no_centers
  | would_collide
  | facing_nobody(Dancer)
  | nobody_beside(Dancer)
  | not_a_couple(Dancer, Dancer)
  | not_boy_and_girl(Dancer, Dancer)

pub fn Refusal.reason(self) -> Text {
  claim not result.is_empty()

  match self {
    :no_centers => "A square has no centers or ends. Call the heads or the sides."
    :would_collide => "All four walls would collide in the middle. Call just two that face each other, such as the heads."
    :facing_nobody(dancer) => "{dancer.badge()} isn't face to face with anyone who was called."
    :nobody_beside(dancer) => "{dancer.badge()} isn't in line with anyone who was called."
    :not_a_couple(one, other) =>
      "{one.badge()} and {other.badge()} aren't side by side, facing the same way."
    :not_boy_and_girl(one, other) =>
      "It takes a boy facing a girl, but {one.badge()} is facing {other.badge()}."
  }
}
