// Reads a call as a caller types it. Any word of its name may be cut short, if that leaves no
// doubt.
import ./calls { Call, Figure }
import ./names { Name, NamedCall, all_names }
import ./pairs { Who }

table who_named(word: Str) -> Who? {
  "everyone" or "everybody" or "all" => :everyone
  "heads" or "head"                  => :heads
  "sides" or "side"                  => :sides
  "centers" or "centres" or "center" => :centers
  "ends"                             => :ends
  "boys" or "men" or "gents"         => :boys
  "girls" or "ladies"                => :girls
  else                               => none
}

const other_spellings: List<(Name, Text)> = [
  (:plain(:right_and_left_grand), "grand right and left"),
  (:plain(:promenade), "promenade home"),
  (:plain(:dosado), "do sa do"),
  (:plain(:dosado), "do si do"),
  (:plain(:dosado), "dosido"),
  (:plain(:square_through), "square through 4"),
  (:plain(:square_through), "square through four"),
  (:plain(:turn_back), "u turn back"),
  (:plain(:square_through_2), "square through two"),
  (:plain(:square_through_3), "square through three"),
  (:plain(:flutter_wheel), "flutterwheel"),
  (:strict(:four_ladies), "four girls chain"),
  (:strict(:four_ladies_by_digit), "4 girls chain"),
  (:strict(:two_ladies), "two girls chain"),
  (:strict(:two_ladies_by_digit), "2 girls chain"),
]

// What a line could mean so far. `names` is in the order of `all_names`.
data Reading { who: Who, names: List<Name> }

fn read(line: Str) -> Reading {
  words = plain_words(line)

  // A figure's name is tried first, since "ladies chain" isn't for the ladies alone.
  names = names_fitting(words)
  who = who_named(words.first() else "") else return Reading { who: :everyone, names }
  if names.is_empty() { return Reading { who, names: names_fitting(words[1..]) } }

  // "all le" could be allemande left, or lead right for all.
  if who is :everyone and words.size > 1 {
    return Reading { who, names: names + names_fitting(words[1..]) }
  }

  Reading { who: :everyone, names }
}

fn plain_words(line: Str) -> List<Text> {
  plain = line.lower_ascii().replace("-", " ").replace("&", " and ").replace("thru", "through")

  // "girls chain" can't be among the other spellings, or "girls" alone would be short for it.
  spaced = plain.words().list().join(" ").replace("girls ch", "ladies ch")
  spaced.words().map(word => copy word)
}

fn names_fitting(words: [Text]) -> List<Name> {
  // "trade" is a whole name as well as the start of "trade by".
  typed = words.join(" ")
  if all_names.first_where(name => name.title() == typed) is some(name) { return [name] }

  all_names.filter(name => {
    // Square through is four hands, unless a third word gives another number.
    if name is :plain(:square_through_2 | :square_through_3) and words.size is 1..=2 {
      return false
    }

    is_start_of(words, name.title())
      or other_spellings.any(((named, spelling)) => named == name and is_start_of(words, spelling))
  })
}

fn is_start_of(words: [Text], name: Str) -> Bool {
  full = name.words().list()
  for at, word in words {
    if at >= full.size or not full[at].starts_with(word) { return false }
  }

  true
}

pub type Unclear = unknown | no_figure | ambiguous(List<Name>)

pub fn Unclear.reason(self) -> Text {
  match self {
    :unknown => "The dancers don't know that one. They know only the calls in the list."
    :no_figure => "Say which call they should do."
    :ambiguous(names) => "Do you mean {names.map(name => name.title()).join(" or ")}?"
  }
}

// A number on its own is no call, though it may be the start of one.
pub fn is_number(line: Str) -> Bool { plain_words(line) is [word] and word.to_int() is not none }

pub fn parse(line: Str) -> NamedCall {
  if is_number(line) { fail Unclear.unknown }
  reading = read(line)
  if reading.names is [name] { return NamedCall { who: reading.who, name } }
  if reading.names.is_empty() { fail Unclear.unknown }
  if reading.names.size == all_names.size { fail Unclear.no_figure }
  fail Unclear.ambiguous(reading.names)
}

// The first call that the line could become, once some of a figure's name has been typed.
pub fn likeliest(line: Str) -> NamedCall? {
  reading = read(line)
  if reading.names.size == all_names.size { return none }
  NamedCall { who: reading.who, name: try reading.names.first() }
}

// The call for the same dancers that's next in the list, which wraps around.
pub fn next_in_list(line: Str, is_forward: Bool) -> Call {
  count = Figure.all.size
  at = match likeliest(line) {
    some(call) => (Int(call.name.figure()) + if is_forward { 1 } else { -1 }).floor_mod(count)
    none => if is_forward { 0 } else { count - 1 }
  }

  Call { who: read(line).who, figure: Figure.all[at] }
}
