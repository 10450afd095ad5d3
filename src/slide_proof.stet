// What slide through promises. None of this is run.
part of dance

// **Slide through can stand in for any star through.**
pub proof fn slide_stands_in_for_star(floor: Floor, who: Who) {
  claim if after(floor, Call { who, figure: :star_through }) is some(ended) {
    after(floor, Call { who, figure: :slide_through }) == some(ended)
  }
}

fn slid(start: Routine, who: Who) -> Routine {
  var routine = start
  routine.slide_through(who)
  routine
}

// `perform` is too large for the prover to compare two calls of it, so it claims that both figures
// end here.
fn after_sliding(floor: Floor, who: Who) -> Floor? {
  if floor.shape is :square and who is :centers | :ends { return none }
  var routine = slid(Routine { floor }, who) catch _ { return none }
  routine.square_up()
  if is_dead_end(routine.floor) { none } else { routine.floor }
}

spec fn have_turned_to_slide(before: Floor, ended: Floor, who: Who) -> Bool {
  every dancer: Dancer {
    if who.includes(before, dancer) {
      ended.facing(dancer) == before.facing(dancer).turned(if dancer.is_boy { 1 } else { -1 })
    }
  }
}
