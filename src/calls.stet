// The calls, and how each is explained on the screen.
import ./pairs { Who }

pub table Figure | title: Str {
  pass_through   | "pass through"
  dosado         | "dosado"
  star_through   | "star through"
  trade          | "trade"
  half_sashay    | "half sashay"
  turn_back      | "turn back"
}

// Each says where the figure starts from, and then what the dancers do.
pub table explanation(figure: Figure) -> Str {
  :pass_through => "Face to face: walk past each other by the right shoulder, and end back to back."
  :dosado       => "Face to face: go round each other without turning, and end where you began."
  :star_through => "A boy facing a girl: pass, he turns right and she left, to end side by side."
  :trade        => "Two in a line: walk a half circle into each other's spots, ending turned around."
  :half_sashay  => "A couple: slide sideways into each other's spots, without turning."
  :turn_back    => "Anyone: turn around on the spot."
}

pub data Call { who: Who = :everyone, figure: Figure }

pub fn Call.words(self) -> Text {
  if @who is :everyone { @figure.title } else { "{@who.name} {@figure.title}" }
}
