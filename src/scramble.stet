// Makes the positions that practice rounds begin from.
import random { Rng }
import ./calls { Call, all_calls }
import ./dance
import ./floor { Floor }
import ./pairs
import ./sequence { danced }
import ./solver

// A scramble is made by `mixing_calls` random calls, and its shortest way home takes from `fewest`
// to `most`. Mixing is cheap, but each try that ends too near home wastes a search, so a hard one
// is mixed for long.
pub table Level | mixing_calls: Int | fewest: Int | most: Int | keeps_couples: Bool {
  easy          | 4                 | 2           | 2         | true
  medium        | 6                 | 3           | 4         | true
  hard          | 200               | 5           | 7         | false
}

pub type Scramble {
  pub readonly level: Level,
  pub readonly floor: Floor,
  pub readonly way_home: List<Call>,
}
  // **Every scramble starts away from home, and comes with a way home that works.**
  claim not @floor.is_home() and danced(@floor, @way_home) == some(Floor.home())

  // The screen says that it can't be done in fewer calls.
  claim solver.takes_at_least(@floor, @way_home.size)
  claim @level.fewest <= @way_home.size <= @level.most

pub fn Scramble.new(level: Level, edit rng: Rng) -> Scramble {
  claim result.level == level

  loop {
    floor = mix(level, edit rng)
    if floor.is_home() { continue }
    way_home = solver.way_home(floor) else panic("every floor that calls can reach has a way home")
    if level.fewest <= way_home.size <= level.most { return Scramble { level, floor, way_home } }
  }
}

fn mix(level: Level, edit rng: Rng) -> Floor {
  var floor = Floor.home(), calls_left = level.mixing_calls
  while calls_left > 0 {
    next = dance.after(floor, all_calls[rng.below(all_calls.size)]) else continue
    if next == floor or not is_tidy(next, level) { continue }
    floor = next
    calls_left -= 1
  }

  floor
}

// A scramble should look like a dance, so everyone keeps someone at their shoulder.
fn is_tidy(floor: Floor, level: Level) -> Bool {
  _ = pairs.in_line(floor, :everyone) catch _ { return false }
  if level.keeps_couples {
    _ = pairs.couples(floor, :everyone) catch _ { return false }
  }

  true
}
