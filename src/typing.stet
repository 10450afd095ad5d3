// Reads a call as a caller types it. Any word of its name may be cut short, if that leaves no
// doubt.
import ./calls { Call, Figure }
import ./names { Name, NamedCall }
import ./pairs { Who }
import ./spellings { names_fitting, plain_words }

table who_named(word: Str) -> Who? {
  "everyone" or "everybody" or "all" => :everyone
  "heads" or "head"                  => :heads
  "sides" or "side"                  => :sides
  "centers" or "centres" or "center" => :centers
  "ends"                             => :ends
  "boys" or "men" or "gents"         => :boys
  "girls" or "ladies"                => :girls
  else                               => none
}

// What a line could mean so far. `names` is none if no figure was typed, and empty if what was
// typed fits no name. The likeliest name is first.
data Reading { who: Who, names: List<Name>? }

fn read(line: Str) -> Reading {
  words = plain_words(line)
  first = words.first() else return Reading { who: :everyone, names: none }

  // A figure's name is tried first, since "ladies chain" isn't for the ladies alone.
  names = names_fitting(words)
  who = who_named(first) else return Reading { who: :everyone, names }
  rest = words[1..]
  if names.is_empty() and rest.is_empty() { return Reading { who, names: none } }
  if names.is_empty() { return Reading { who, names: names_fitting(rest) } }

  // "all le" could be allemande left, or lead right for all.
  if who is :everyone { return Reading { who, names: names + names_fitting(rest) } }

  Reading { who: :everyone, names }
}

pub type Unclear = unknown | no_figure | ambiguous(List<Name>)

pub fn Unclear.reason(self) -> Text {
  match self {
    :unknown => "The dancers don't know that one. They know only the calls in the list."
    :no_figure => "Say which call they should do."
    :ambiguous(names) => "Do you mean {names.map(name => name.title()).join(" or ")}?"
  }
}

// A number on its own is no call, though it may be the start of one.
pub fn is_number(line: Str) -> Bool { plain_words(line) is [word] and word.to_int() is not none }

pub fn parse(line: Str) -> NamedCall {
  if is_number(line) { fail Unclear.unknown }
  reading = read(line)
  names = reading.names else fail Unclear.no_figure
  match names {
    [name] => NamedCall { who: reading.who, name }
    [] => fail Unclear.unknown
    else => fail Unclear.ambiguous(names)
  }
}

// The first call that the line could become, once some of a figure's name has been typed.
pub fn likeliest(line: Str) -> NamedCall? {
  reading = read(line)
  names = try reading.names
  NamedCall { who: reading.who, name: try names.first() }
}

// The call for the same dancers that's next in the list, which wraps around.
pub fn next_in_list(line: Str, is_forward: Bool) -> Call {
  count = Figure.all.size
  at = match likeliest(line) {
    some(call) => (Int(call.name.figure()) + if is_forward { 1 } else { -1 }).floor_mod(count)
    none => if is_forward { 0 } else { count - 1 }
  }

  Call { who: read(line).who, figure: Figure.all[at] }
}
