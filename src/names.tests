import ./diagrams { bodies, sketch }
import ./dancers { Dancer }
import ./model
import ./reachable { reachable_floors }

// What a dancer who knows nothing of the rules would expect, on hearing that name.
fn is_as_it_sounds(name: StrictName, before: Floor, ended: Floor) -> Bool {
  // Stepping into the middle changes a dancer's spot, but not their place.
  moved = Dancer.all.filter(dancer => ended.place(dancer) != before.place(dancer))
  crossed = moved.count(dancer => ended.place(dancer) == (before.place(dancer) + 4) % 8)
  only_girls = not moved.any(dancer => dancer.is_boy)
  match name.rule {
    :four_ladies => only_girls and crossed == 4
    :two_ladies => only_girls and moved.size >= 2 and crossed <= 2
    :partner_trade => moved.size >= 2 and moved.all(dancer => {
      facing = before.facing(dancer)
      [facing.left, facing.right].any(side => {
        partner = before.neighbor(dancer, side) else return false
        before.facing(partner) == facing and ended.place(dancer) == before.place(partner)
      })
    })
  }
}

test "every strict name from every position is danced or refused as the model says" {
  set_time_limit(120s)
  var wrong = List<Text>()
  for floor in reachable_floors() {
    before = bodies(floor)
    for name in StrictName.all {
      for who in Who.all {
        call = NamedCall { who, name: :strict(name) }
        ended = call.after(floor)
        if ended.map(one => bodies(one)) != model.after_name(before, who, name.title)
            or (ended is some(one) and not is_as_it_sounds(name, floor, one)) {
          wrong.push("{call.words()} from {sketch(floor)}")
        }
      }
    }

    expect wrong == []
  }
}
