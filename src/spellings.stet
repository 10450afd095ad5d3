// The ways to write each name of a call, and which names some typed words could be.
import ./names { Name, all_names }

// A new spelling goes here. It's understood when it's typed, but the screen shows the name's title.
table other_spellings(name: Name) -> List<Text> {
  :plain(:right_and_left_grand) => ["grand right and left"]
  :plain(:promenade)            => ["promenade home"]
  :plain(:dosado)               => ["do sa do", "do si do", "dosido"]
  :plain(:turn_back)            => ["u turn back"]
  :plain(:square_through)       => ["square through 4", "square through four"]
  :plain(:square_through_2)     => ["square through two"]
  :plain(:square_through_3)     => ["square through three"]
  :plain(:flutter_wheel)        => ["flutterwheel"]
  else                          => []
}

// A spelling can be cut down to its first letter, unless that would get in another call's way.
table shortest_form(spelling: Str) -> Str {
  // Any less is a call for the girls, such as "girls c" for a circle.
  "girls chain"          => "girls ch"
  // Without a number, a square through is four hands.
  "square through 2"     => "s t 2"
  "square through 3"     => "s t 3"
  "square through two"   => "s t t"
  "square through three" => "s t t"
  else                   => spelling.first_bytes(1)
}

// Splits a line into words, as the spellings write them. These changes apply to every name.
pub fn plain_words(line: Str) -> List<Text> {
  words_of(line.lower_ascii().replace("-", " ").replace("&", " and ").replace("thru", "through"))
}

fn words_of(text: Str) -> List<Text> { text.words().map(word => copy word) }

data Spelling { name: Name, whole: List<Text>, shortest: List<Text> }

const all_spellings: List<Spelling> = all_names.flat_map(name => spellings_of(name))

fn spellings_of(name: Name) -> List<Spelling> {
  var texts = other_spellings(name)
  texts.push(name.title())

  // "girls" may stand for "ladies" in any title.
  texts.push_unique(name.title().replace("ladies", "girls"))
  texts.map(text => Spelling {
    name,
    whole: words_of(text),
    shortest: words_of(shortest_form(text)),
  })
}

// The names that the words could be short for, in the order of `all_names`. It takes at least one
// word to fit a name.
pub fn names_fitting(words: [Text]) -> List<Name> {
  // "trade" is a whole name as well as the start of "trade by".
  typed = words.join(" ")
  if all_names.first_where(name => name.title() == typed) is some(name) { return [name] }

  var found = List<Name>()
  for spelling in all_spellings {
    if is_short_for(words, spelling.whole) and is_short_for(spelling.shortest, words) {
      found.push_unique(spelling.name)
    }
  }

  found
}

// Whether each word begins the one in the same position of `full`, which may have more.
fn is_short_for(words: [Text], full: [Text]) -> Bool {
  for at, word in words {
    if at >= full.size or not full[at].starts_with(word) { return false }
  }

  true
}
