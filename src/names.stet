// A call as the caller named it. Some names ask more of the dancers than the plain one does.
import ./calls { Call, Figure }
import ./dance
import ./floor { Floor }
import ./pairs { Who }
import ./refusal { Refusal }

pub table StrictName   | title: Str          | figure: Figure {
  four_ladies          | "four ladies chain" | :ladies_chain
  four_ladies_by_digit | "4 ladies chain"    | :ladies_chain
  two_ladies           | "two ladies chain"  | :ladies_chain
  two_ladies_by_digit  | "2 ladies chain"    | :ladies_chain
  partner_trade        | "partner trade"     | :trade
}

pub type Name = plain(Figure) | strict(StrictName)

// The plain names come first, so a short form that could be either is finished as a plain one.
pub const all_names: List<Name> =
  Figure.all.map(figure => Name.plain(figure)) + StrictName.all.map(name => Name.strict(name))

pub fn Name.title(self) -> Str {
  match self {
    :plain(figure) => figure.title
    :strict(name) => name.title
  }
}

pub fn Name.figure(self) -> Figure {
  match self {
    :plain(figure) => figure
    :strict(name) => name.figure
  }
}

pub fn Name.explanation(self) -> Str {
  match self {
    :plain(figure) => calls.explanation(figure)
    :strict(:four_ladies | :four_ladies_by_digit) => "Everyone in a square, facing in, girls on the right: all four girls cross to the opposite wall."
    :strict(:two_ladies | :two_ladies_by_digit) => "Facing couples, girls on the right: the girls change spots. From a square, call heads or sides."
    :strict(:partner_trade) =>
      "A couple, side by side and facing the same way: walk a half circle into each other's spots."
  }
}

pub data NamedCall { who: Who, name: Name }

pub fn NamedCall.words(self) -> Text {
  if @who is :everyone { @name.title() } else { "{@who.name} {@name.title()}" }
}

// Returns the plain call to dance and to list, or fails with a Refusal if the name rules it out
// here. The plain call may yet be refused.
pub fn NamedCall.plain_call(self, floor: Floor) -> Call {
  call = Call { who: @who, figure: @name.figure() }
  match @name {
    :plain(_) => {}
    :strict(:four_ladies | :four_ladies_by_digit) => {
      if @who is not :everyone { fail Refusal.takes_all_eight }
      if floor.shape is not :square { fail Refusal.not_in_square }
    }
    :strict(:two_ladies | :two_ladies_by_digit) => {
      if floor.shape is :square and @who is :everyone { fail Refusal.which_two_ladies }
    }
    :strict(:partner_trade) => {
      // If they can't trade at all, that's the reason to give.
      _ = dance.perform(floor, call)
      _ = pairs.couples(floor, @who)
    }
  }

  call
}

// Where the call leaves the dancers, or none if it's refused.
pub fn NamedCall.after(self, floor: Floor) -> Floor? {
  // **A call is danced just where its plain call is, if its name allows that.**
  claim result
    == if is_allowed(self, floor) {
      dance.after(floor, Call { who: @who, figure: @name.figure() })
    } else {
      none
    }

  call = @plain_call(floor) catch _ { return none }
  dance.after(floor, call)
}

spec fn is_allowed(call: NamedCall, floor: Floor) -> Bool {
  is_whole_square = floor.shape is :square and call.who is :everyone
  match call.name {
    :plain(_) => true
    :strict(:four_ladies | :four_ladies_by_digit) => is_whole_square
    :strict(:two_ladies | :two_ladies_by_digit) => not is_whole_square
    :strict(:partner_trade) => pairs.in_line(floor, call.who) returns traders
      and every (one, other) in traders { pairs.are_side_by_side(floor, one, other) }
  }
}
