// A run of calls that the dancers have danced.
import ./calls { Call }
import ./dance { Beat }
import ./floor { Floor }

// Where the calls leave the dancers, or none if one of them is refused.
pub spec fn danced(start: Floor, calls: [Call]) -> Floor? {
  last = calls.last() else return start
  dance.after(try danced(start, calls[..calls.size - 1]), last)
}

pub type Sequence {
  pub readonly start: Floor,
  pub readonly calls: List<Call>,
  pub readonly floor: Floor,
}
  // The dancers are always where the recorded calls take them.
  claim danced(@start, @calls) == some(@floor)

pub fn Sequence.new(start: Floor) -> Sequence { Sequence { start, calls: [], floor: start } }

// Dances a call and returns its beats, or fails with a Refusal.
pub fn Sequence.add(edit self, call: Call) -> List<Beat> {
  claim succeeds == (dance.after(old @floor, call) is not none)
  claim if succeeds { @start == old @start and @calls == old @calls + [call] }
  claim if succeeds { result.last()?.floor == @floor }
  claim if fails { identical(self, old self) }

  routine = dance.perform(@floor, call)
  @calls.push(call)
  @floor = routine.floor
  routine.beats
}

// Takes back the last call, if there is one, and returns it.
pub fn Sequence.undo(edit self) -> Call? {
  claim @start == old @start and result == (old @calls).last()
  claim @calls == (old @calls)[..max(old @calls.size - 1, 0)]

  undone = try @calls.pop()
  var floor = @start
  for call in @calls {
    floor = dance.after(floor, call) else panic("a call that was danced once can be danced again")
  }

  @floor = floor
  undone
}

// Returns a longer sequence, or none if the call is refused.
pub fn Sequence.followed_by(self, call: Call) -> Sequence? {
  claim result?.floor == dance.after(@floor, call)
  claim if result is some(longer) { longer.start == @start and longer.calls == @calls + [call] }

  floor = try dance.after(@floor, call)
  Sequence { start: @start, calls: @calls + [call], floor }
}

pub fn Sequence.is_success(self) -> Bool {
  claim result == (@calls.size > 0 and danced(@start, @calls) == some(Floor.home()))

  not @calls.is_empty() and @floor.is_home()
}
