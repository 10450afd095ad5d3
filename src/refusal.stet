// Why the dancers can't do a call from where they stand.
import ./dancers { Dancer }

pub type Refusal = facing_nobody(Dancer) | nobody_beside(Dancer) | not_a_couple(Dancer, Dancer)

pub fn Refusal.reason(self) -> Text {
  claim not result.is_empty()

  match self {
    :facing_nobody(dancer) => "{dancer.badge()} isn't face to face with anyone who was called."
    :nobody_beside(dancer) => "{dancer.badge()} isn't in line with anyone who was called."
    :not_a_couple(one, other) =>
      "{one.badge()} and {other.badge()} aren't side by side, facing the same way."
  }
}
