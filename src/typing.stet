// Reads a call as a caller types it. Any word of its name may be cut short, if that leaves no
// doubt.
import ./calls { Call, Figure }
import ./pairs { Who }

table who_named(word: Str) -> Who? {
  "everyone" or "everybody" or "all" => :everyone
  "heads" or "head"                  => :heads
  "sides" or "side"                  => :sides
  "centers" or "centres" or "center" => :centers
  "ends"                             => :ends
  "boys" or "men" or "gents"         => :boys
  "girls" or "ladies"                => :girls
  else                               => none
}

const other_names: List<(Figure, Text)> = [
  (:right_and_left_grand, "grand right and left"),
  (:promenade, "promenade home"),
  (:dosado, "do sa do"),
  (:dosado, "do si do"),
  (:dosado, "dosido"),
  (:square_through, "square through 4"),
  (:square_through, "square through four"),
  (:ladies_chain, "four ladies chain"),
  (:trade, "partner trade"),
  (:turn_back, "u turn back"),
]

// What a line could mean so far. `figures` is in the order of `Figure.all`.
data Reading { who: Who, figures: List<Figure> }

fn read(line: Str) -> Reading {
  words = plain_words(line)

  // A figure's name is tried first, since "ladies chain" isn't for the ladies alone.
  figures = figures_named(words)
  if figures.is_empty() and words.first() is some(first) and who_named(first) is some(who) {
    return Reading { who, figures: figures_named(words[1..]) }
  }

  Reading { who: :everyone, figures }
}

fn plain_words(line: Str) -> List<Text> {
  plain = line.lower_ascii().replace("-", " ").replace("&", " and ").replace("thru", "through")

  // "girls chain" can't be among the other names, or "girls" alone would be short for it.
  spaced = plain.words().list().join(" ").replace("girls ch", "ladies ch")
  spaced.words().map(word => copy word)
}

fn figures_named(words: [Text]) -> List<Figure> {
  // "trade" is a whole name as well as the start of "trade by".
  typed = words.join(" ")
  if Figure.all.first_where(figure => figure.title == typed) is some(figure) { return [figure] }

  Figure.all.filter(figure => {
    is_start_of(words, figure.title)
      or other_names.any(((named, name)) => named == figure and is_start_of(words, name))
  })
}

fn is_start_of(words: [Text], name: Str) -> Bool {
  full = name.words().list()
  for at, word in words {
    if at >= full.size or not full[at].starts_with(word) { return false }
  }

  true
}

pub type Unclear = unknown | no_figure | ambiguous(List<Figure>)

pub fn Unclear.reason(self) -> Text {
  match self {
    :unknown => "The dancers don't know that one. They know only the calls in the list."
    :no_figure => "Say which call they should do."
    :ambiguous(figures) => "Do you mean {figures.map(figure => figure.title).join(" or ")}?"
  }
}

pub fn parse(line: Str) -> Call {
  reading = read(line)
  if reading.figures is [figure] { return Call { who: reading.who, figure } }
  if reading.figures.is_empty() { fail Unclear.unknown }
  if reading.figures.size == Figure.all.size { fail Unclear.no_figure }
  fail Unclear.ambiguous(reading.figures)
}

// The first call that the line could become, once some of a figure's name has been typed.
pub fn likeliest(line: Str) -> Call? {
  reading = read(line)
  if reading.figures.size == Figure.all.size { return none }
  Call { who: reading.who, figure: try reading.figures.first() }
}

// The call for the same dancers that's next in the list, which wraps around.
pub fn next_in_list(line: Str, is_forward: Bool) -> Call {
  count = Figure.all.size
  at = match likeliest(line) {
    some(call) => (Int(call.figure) + if is_forward { 1 } else { -1 }).floor_mod(count)
    none => if is_forward { 0 } else { count - 1 }
  }

  Call { who: read(line).who, figure: Figure.all[at] }
}
