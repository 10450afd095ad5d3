// The state of a practice session, and what the caller can do to it. There are no ports here.
import ./floor { Floor }
import ./motion { Motion }
import ./sequence { Sequence }
import ./typing

pub type Tone = plain | good | bad

pub data Message { tone: Tone = :plain, text: Text }

pub type App {
  pub readonly sequence: Sequence,
  pub motion: Motion,
  pub readonly message: Message,
  pub typed: Text = "",
}

pub fn App.new() -> App {
  App {
    sequence: Sequence.new(Floor.home()),
    motion: Motion.new(Floor.home()),
    message: Message { text: "Take the dancers wherever you like, and then bring them home." },
  }
}

// Calls what has been typed. A line that isn't understood stays, so that it can be corrected.
pub fn App.call_typed(edit self) {
  if @typed.is_blank() { return }
  call = typing.parse(@typed) catch unclear { return @say(:bad, unclear.reason()) }
  @typed.clear()

  before = @sequence.floor
  beats = @sequence.add(call) catch refusal {
    return @say(:bad, "Refused: {call.words()}. {refusal.reason()}")
  }

  @motion = Motion.new(before, beats)
  if @sequence.is_success() {
    @say(:good, "Everyone's home, in {@sequence.calls.size.with_noun("call", "calls")}!")
  } else {
    @say(:plain, "")
  }
}

pub fn App.undo(edit self) {
  undone = @sequence.undo() else return @say(:plain, "There's no call to take back.")
  @motion = Motion.new(@sequence.floor)
  @say(:plain, "Took back {undone.words()}.")
}

pub fn App.say(edit self, tone: Tone, text: Str) { @message = Message { tone, text } }
