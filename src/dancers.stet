// The eight dancers. Partners share a letter: the boy has the capital, and the girl the small one.

pub type Couple = a | b | c | d

// They're listed as they stand at home, counterclockwise from the south wall.
pub table Dancer | letter: Str | couple: Couple | is_boy: Bool {
  boy_a          | "A"         | :a             | true
  girl_a         | "a"         | :a             | false
  boy_b          | "B"         | :b             | true
  girl_b         | "b"         | :b             | false
  boy_c          | "C"         | :c             | true
  girl_c         | "c"         | :c             | false
  boy_d          | "D"         | :d             | true
  girl_d         | "d"         | :d             | false
}

pub fn Dancer.is_head(self) -> Bool { @couple is :a | :c }

// Boys are square and girls are round, as on a caller's checkers.
pub fn Dancer.badge(self) -> Text {
  if @is_boy { "[{@letter}]" } else { "({@letter})" }
}

// Each boy with his own girl.
pub const partners: [(Dancer, Dancer); 4] = [
  (:boy_a, :girl_a),
  (:boy_b, :girl_b),
  (:boy_c, :girl_c),
  (:boy_d, :girl_d),
]
