// The state of a practice session, and what the caller can do to it. There are no ports here.
import random { Rng }
import ./calls { Call }
import ./floor { Floor }
import ./motion { Motion }
import ./scramble { Level, Scramble }
import ./sequence { Sequence, danced }
import ./solver
import ./typing

pub type Tone = plain | good | bad

pub data Message { tone: Tone = :plain, text: Text }

// Text that's shown over the floor.
pub data Page { title: Text, lines: Frozen<List<Text>> }

// The ways that a round can begin.
pub type Opening = open_floor | scrambled(Level)

table opening_numbered(number: Str) -> Opening? {
  "0"  => :open_floor
  "1"  => :scrambled(:easy)
  "2"  => :scrambled(:medium)
  "3"  => :scrambled(:hard)
  else => none
}

pub type App {
  rng: Rng,
  // This is none on the open floor, where the dancers begin at home.
  pub readonly scramble: Scramble? = none,
  pub readonly sequence: Sequence,
  pub readonly motion: Motion,
  pub readonly message: Message = Message { text: "" },
  pub typed: Text = "",
  pub page: Page? = none,
  // Where the dancers stood at the last hint.
  hinted_at: Floor? = none,
}
  // A round begins from its scramble, so the scramble's way home is the round's.
  claim @sequence.start == (@scramble?.floor else Floor.home())

  // **The picture comes to rest where the dancers really are.**
  claim @motion.resting_floor() == @sequence.floor

  // **Only Enter on a round's number drops the round.** Undo takes back just one call.
  claim every pub method except [enter, undo] {
    identical(@scramble, old @scramble) and identical(@sequence, old @sequence)
  }

pub fn App.new(seed: Int) -> App {
  var app = App {
    rng: random.new(seed),
    sequence: Sequence.new(Floor.home()),
    motion: Motion.new(Floor.home()),
  }

  app.begin_round(:easy)
  app
}

// The round that Enter would begin, if the line holds only its number.
pub fn App.typed_opening(self) -> Opening? { opening_numbered(@typed.trim()) }

pub fn App.enter(edit self) {
  claim if (old @typed).trim() is "0" | "1" | "2" | "3" {
    @sequence.calls.is_empty() and @typed.is_empty()
  } else {
    identical(@scramble, old @scramble) and @sequence.calls.starts_with(old @sequence.calls)
  }

  opening = @typed_opening() else return @call_typed()
  @typed.clear()
  match opening {
    :open_floor => @open_floor()
    :scrambled(level) => @begin_round(level)
  }
}

fn App.begin_round(edit self, level: Level) {
  scramble = Scramble.new(level, edit @rng)
  @begin(scramble)
  @say(:plain, "Scrambled! Call each dancer back to their letter on the wall, facing in.")
}

fn App.open_floor(edit self) {
  @begin(none)
  @say(:plain, "Take the dancers wherever you like, and then bring them home.")
}

fn App.begin(edit self, take scramble: Scramble?) {
  start = scramble?.floor else Floor.home()
  @scramble = scramble
  @sequence = Sequence.new(start)
  @motion = Motion.new(start)
  @hinted_at = none
}

// Calls what has been typed. A line that isn't understood stays, so that it can be corrected.
fn App.call_typed(edit self) {
  // The call that was typed is the one that's danced, or else nobody moves and the caller is told.
  claim if not (old @typed).is_blank()
      and typing.parse(old @typed) returns named
      and named.after(old @sequence.floor) is some(ended) {
    @sequence.floor == ended
      and @sequence.calls
        == old @sequence.calls + [Call { who: named.who, figure: named.name.figure() }]
  } else {
    identical(@sequence, old @sequence)
      and identical(@motion, old @motion)
      and ((old @typed).is_blank() or @message.tone is :bad)
  }

  if @typed.is_blank() { return }
  named = typing.parse(@typed) catch unclear { return @say(:bad, unclear.reason()) }
  @typed.clear()

  before = @sequence.floor
  beats = @sequence.add(named.plain_call(before)) catch refusal {
    return @say(:bad, "Refused: {named.words()}. {refusal.reason()}")
  }

  @motion = Motion.new(before, beats)
  if @sequence.is_success() {
    @say(:good, "{@welcome_home()} Ctrl-S saves your calls.")
  } else {
    @say(:plain, "")
  }
}

fn App.welcome_home(self) -> Text {
  // The only calls that it lists are the scramble's own way home.
  claim before in_words(listed) { @scramble is some(round) and listed == round.way_home }

  used = @sequence.calls.size
  welcome = "Everyone's home, in {used.with_noun("call", "calls")}!"
  scramble = @scramble else return welcome
  if used == scramble.way_home.size { return "{welcome} There's no shorter way." }
  "{welcome} It can be done in {scramble.way_home.size}: {in_words(scramble.way_home)}."
}

fn in_words(calls: [Call]) -> Text { calls.map(call => call.words()).join(", ") }

fn App.way_home(self) -> List<Call> {
  claim danced(@sequence.floor, result) == some(Floor.home())
  claim solver.takes_at_least(@sequence.floor, result.size)

  solver.way_home(@sequence.floor) else panic("every floor that calls can reach has a way home")
}

// Gives away one call, and then, if asked again at the same position, all of them.
pub fn App.hint(edit self) {
  claim before in_words(listed) { danced(old @sequence.floor, listed) == some(Floor.home()) }

  way = @way_home()
  first = way.first() else return @say(:plain, "The dancers are home already.")
  if @hinted_at == @sequence.floor { return @say(:plain, "The way home: {in_words(way)}.") }

  @hinted_at = @sequence.floor
  @say(
    :plain,
    "Home is {way.size.with_noun("call", "calls")} away. Try {first.words()}, or ask again for the whole way.",
  )
}

pub fn App.undo(edit self) {
  claim identical(@scramble, old @scramble)
  claim @sequence.calls == (old @sequence.calls)[..max(old @sequence.calls.size - 1, 0)]

  undone = @sequence.undo() else return @say(:plain, "There's no call to take back.")
  @motion = Motion.new(@sequence.floor)
  @say(:plain, "Took back {undone.words()}.")
}

pub fn App.tick(edit self) { @motion.tick() }

pub fn App.say(edit self, tone: Tone, text: Str) { @message = Message { tone, text } }

pub fn App.open_page(edit self, title: Str, take lines: List<Text>) {
  @page = Page { title, lines: Frozen.of(lines) }
}
