// The calls, and how each is explained on the screen.
import ./pairs { Who }

pub table Figure         | title: Str               | takes_all_eight: Bool {
  circle_left            | "circle left"            | true
  circle_right           | "circle right"           | true
  allemande_left         | "allemande left"         | true
  right_and_left_grand   | "right and left grand"   | true
  promenade              | "promenade"              | true
  pass_through           | "pass through"           | false
  star_through           | "star through"           | false
  right_and_left_through | "right and left through" | false
  square_through         | "square through"         | false
  dosado                 | "dosado"                 | false
  ladies_chain           | "ladies chain"           | false
  bend_the_line          | "bend the line"          | true
  trade_by               | "trade by"               | true
  trade                  | "trade"                  | false
  half_sashay            | "half sashay"            | false
  turn_back              | "turn back"              | false
  square_through_2       | "square through 2"       | false
  square_through_3       | "square through 3"       | false
  flutter_wheel          | "flutter wheel"          | false
  lead_right             | "lead right"             | false
  circle_to_a_line       | "circle to a line"       | true
  veer_left              | "veer left"              | true
  dive_through           | "dive through"           | true
  swing_through          | "swing through"          | true
  wheel_and_deal         | "wheel and deal"         | true
  ferris_wheel           | "ferris wheel"           | true
  run                    | "run"                    | false
  slide_through          | "slide through"          | false
}

// Each says where the figure starts from, and then what the dancers do.
pub table explanation(figure: Figure) -> Str {
  :circle_left            => "A square or facing lines: all join hands and go clockwise to the next wall, ending in a square."
  :circle_right           => "A square or facing lines: all join hands and go counterclockwise to the next wall, ending in a square."
  :allemande_left         => "Each boy's corner, the next dancer clockwise, is a girl: turn her by the left arm, and face the next girl, in a square."
  :right_and_left_grand   => "After allemande left: weave past four dancers, to meet the same one again at the opposite wall."
  :promenade              => "A square, all with their own partners, and A, B, C, D running counterclockwise: walk round to home."
  :pass_through           => "Face to face: walk past each other by the right shoulder, and end back to back."
  :star_through           => "A boy facing a girl: pass, he turns right and she left, to end side by side."
  :right_and_left_through => "Facing couples, girls on the right: pass through, then wheel around as couples to face each other again."
  :square_through         => "Facing couples: pass four times round the box, turning only between passes. From a square, call heads or sides."
  :dosado                 => "Face to face: go round each other without turning, and end where you began."
  :ladies_chain           => "Facing couples, girls on the right: the girls change spots. If you call everyone in a square, all four cross over."
  :bend_the_line          => "Lines of four: each couple wheels a quarter turn, to face the other couple of its line."
  :trade_by               => "Centers facing, ends behind them facing out: the centers pass through while the ends trade."
  :trade                  => "Two in a line: walk a half circle into each other's spots, ending turned around."
  :half_sashay            => "A couple: slide sideways into each other's spots, without turning."
  :turn_back              => "Anyone: turn around on the spot."
  :square_through_2       => "Facing couples: pass, turn to your partner, pass again, and don't turn. From a square, call heads or sides."
  :square_through_3       => "Facing couples: pass three times round the box, turning only between passes. From a square, call heads or sides."
  :flutter_wheel          => "Facing couples: right-hand dancers turn by the right arm and bring the left-hand ones across. Those two change spots."
  :lead_right             => "Facing couples: each couple wheels a quarter to the right, and ends back to back with the other."
  :circle_to_a_line       => "Eight chain through position: each four circle left, and open into a line that faces in, with the inside couple on the left."
  :veer_left              => "Eight chain through position: each couple slides left and forward, into a two-faced line with the couple that it faced."
  :dive_through           => "Eight chain through position, a boy and a girl in each inside couple: the outsides duck into the center, and the insides go out and trade."
  :swing_through          => "Waves, or eight chain through position, stepping to right-hand waves: those with a neighbor on the right trade, then those with one on the left."
  :wheel_and_deal         => "Lines made of couples: each wheels half way, toward its line's middle. If both faced one way, the right-hand one ends in front. If not, they face."
  :ferris_wheel           => "Two-faced lines: couples facing out wheel and deal. Those facing in pass to the far half of the center, and wheel to face each other."
  :run                    => "Call one of each two who would trade, as in boys run. They change spots, and only the one who was called turns around."
  :slide_through          => "Face to face: pass right shoulders. Then each boy turns a quarter right, and each girl a quarter left, whoever they faced."
}

pub data Call { who: Who = :everyone, figure: Figure }

pub fn Call.words(self) -> Text {
  if @who is :everyone { @figure.title } else { "{@who.name} {@figure.title}" }
}

// Calls for everyone come first, so a search prefers them.
pub const all_calls: List<Call> =
  Who.all.flat_map(who => Figure.all.map(figure => Call { who, figure }))
