// A call as the caller named it. Some names ask more of the dancers than the plain one does.
import ./calls { Call, Figure }
import ./dance
import ./floor { Floor }
import ./pairs { Who }
import ./refusal { Refusal }

// The rules that a name can add to its plain figure's. `plain_call` says what each asks.
pub table StrictRule | figure: Figure {
  four_ladies        | :ladies_chain
  two_ladies         | :ladies_chain
  partner_trade      | :trade
}

// The screen repeats a strict name with its number as the caller wrote it, so a rule may have two
// titles. Everything but the title goes by the rule.
pub table StrictName   | title: Str          | rule: StrictRule {
  four_ladies          | "four ladies chain" | :four_ladies
  four_ladies_by_digit | "4 ladies chain"    | :four_ladies
  two_ladies           | "two ladies chain"  | :two_ladies
  two_ladies_by_digit  | "2 ladies chain"    | :two_ladies
  partner_trade        | "partner trade"     | :partner_trade
}

pub type Name = plain(Figure) | strict(StrictName)

// The plain names come first, so a short form that could be either is finished as a plain one.
pub const all_names: List<Name> =
  Figure.all.map(figure => Name.plain(figure)) + StrictName.all.map(name => Name.strict(name))

pub fn Name.title(self) -> Str {
  match self {
    :plain(figure) => figure.title
    :strict(name) => name.title
  }
}

pub fn Name.figure(self) -> Figure {
  match self {
    :plain(figure) => figure
    :strict(name) => name.rule.figure
  }
}

pub fn Name.explanation(self) -> Str {
  match self {
    :plain(figure) => calls.explanation(figure)
    :strict(name) => strict_explanation(name.rule)
  }
}

table strict_explanation(rule: StrictRule) -> Str {
  :four_ladies   => "Everyone in a square, facing in, girls on the right: all four girls cross to the opposite wall."
  :two_ladies    => "Facing couples, girls on the right: the girls change spots. From a square, call heads or sides."
  :partner_trade => "A couple, side by side and facing the same way: walk a half circle into each other's spots."
}

pub data NamedCall { who: Who, name: Name }

pub fn NamedCall.words(self) -> Text {
  if @who is :everyone { @name.title() } else { "{@who.name} {@name.title()}" }
}

// Returns the plain call to dance and to list, or fails with a Refusal if the name rules it out
// here. The plain call may yet be refused.
pub fn NamedCall.plain_call(self, floor: Floor) -> Call {
  call = Call { who: @who, figure: @name.figure() }
  :strict(name) = @name else return call
  match name.rule {
    :four_ladies => {
      if @who is not :everyone { fail Refusal.takes_all_eight }
      if floor.shape is not :square { fail Refusal.not_in_square }
    }
    :two_ladies => {
      if floor.shape is :square and @who is :everyone { fail Refusal.which_two_ladies }
    }
    :partner_trade => {
      // If they can't trade at all, that's the reason to give.
      _ = dance.perform(floor, call)
      _ = pairs.couples(floor, @who)
    }
  }

  call
}

// Where the call leaves the dancers, or none if it's refused.
pub fn NamedCall.after(self, floor: Floor) -> Floor? {
  // **A call is danced just where its plain call is, if its name allows that.**
  claim result
    == if is_allowed(self, floor) {
      dance.after(floor, Call { who: @who, figure: @name.figure() })
    } else {
      none
    }

  call = @plain_call(floor) catch _ { return none }
  dance.after(floor, call)
}

spec fn is_allowed(call: NamedCall, floor: Floor) -> Bool {
  :strict(name) = call.name else return true
  is_whole_square = floor.shape is :square and call.who is :everyone
  match name.rule {
    :four_ladies => is_whole_square
    :two_ladies => not is_whole_square
    :partner_trade => pairs.in_line(floor, call.who) returns traders
      and every (one, other) in traders { pairs.are_side_by_side(floor, one, other) }
  }
}

// The claim above goes by a name's rule, so each title has to have the rule that it sounds like.
claim every name: StrictName {
  match name.rule {
    :four_ladies => name.title is "four ladies chain" | "4 ladies chain"
    :two_ladies => name.title is "two ladies chain" | "2 ladies chain"
    :partner_trade => name.title == "partner trade"
  }
}
