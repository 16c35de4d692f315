// What the residents do by themselves, a beat at a time. Nobody keeps a plan from one beat to the
// next, so a change to the ice can't leave anyone following a route that's no longer safe.
import random { Rng }
import ./city { City, beats_per_tide }
import ./food
import ./grid { Cell, Level, share_a_side, top_level }
import ./habitat { Habitat }
import ./hearth
import ./nesting
import ./reach
import ./resident { Resident }

const chance_to_wander = 0.4
const chance_to_stray = 0.2

// The errands that nobody has taken yet in this beat.
data Errands { nests: List<Cell>, windows: List<Cell> }

spec fn Errands.all_have_room(self, habitat: Habitat) -> Bool {
  every nest in @nests {
    habitat.shell.tile(nest) == :nursery and habitat.has_room_in(nest)
  }
}

// A level has more people than before only if it can feed them all.
pub spec fn feeds_newcomers(before: Habitat, after: Habitat) -> Bool {
  every level: Level {
    after.headcount(level) <= max(before.headcount(level), food.mouths_fed(after.shell, level))
  }
}

pub spec fn is_a_step_from(before: Resident, after: Resident) -> Bool {
  after.at == before.at or share_a_side(before.at, after.at)
}

// In their turn, someone takes a step at most, and nobody else is touched.
spec fn took_a_turn(before: [Resident], after: [Resident], who: Size) -> Bool {
  before.size <= after.size and every other, one in before {
    if other == who {
      is_a_step_from(one, after[other]) and after[other].age == one.age
    } else {
      after[other] == one
    }
  }
}

pub fn advance(edit town: City) {
  claim habitat.keeps_origins(old town.habitat.residents, town.habitat.residents)
  claim town.habitat.shell == old town.habitat.shell and town.relics == old town.relics
  claim feeds_newcomers(old town.habitat, town.habitat)

  // Everyone swims a cell at most, and gets a beat older.
  claim every who, one in old town.habitat.residents {
    is_a_step_from(one, town.habitat.residents[who])
      and town.habitat.residents[who].age == min(one.age + 1, 56)
  }

  // Nobody who's in a window is kept waiting, or passed over for someone who was laid later.
  claim if old town.habitat.stargazer is none {
    every who, one in old town.habitat.residents {
      if town.habitat.shell.tile(one.at) == :window {
        town.habitat.stargazer is some(first) and first <= who
      }
    }
  }

  // A stargazer is never replaced. A new one was in a window already, stays, and is told of.
  claim if town.habitat.stargazer != old town.habitat.stargazer {
    old town.habitat.stargazer is none
      and town.habitat.stargazer is some(who)
      and who < old town.habitat.residents.size
      and town.habitat.shell.tile((old town).habitat.residents[who].at) == :window
      and town.habitat.residents[who].at == (old town).habitat.residents[who].at
      and town.chronicle.last()?.event == :stars_seen(who)
  }

  // At each eighth beat, everyone who's grown and fed gives one warmth, and hearths add more.
  claim town.beat == old town.beat + 1
  claim town.warmth
    == old town.warmth
      + (if town.beat % 8 == 0 {
        town.habitat.fed_grown() + hearth.extra_due(town.habitat)
      } else {
        0
      })

  town.beat += 1
  town.habitat.grow_older()
  record_hatchings(edit town)

  gazing = see_stars(edit town)
  var rng = random.stream(town.seed, town.beat)
  var errands = errands_in(town)
  spec aged = town.habitat.residents
  for who in 0..town.habitat.residents.size {
    invariant every other, one in aged {
      now = town.habitat.residents[other]
      if other < who { is_a_step_from(one, now) and now.age == one.age } else { now == one }
    }

    invariant if gazing is some(still) { town.habitat.residents[still].at == aged[still].at }

    // Whoever lays strikes off the nurseries that their egg leaves with no room or no food.
    invariant errands.all_have_room(town.habitat)

    if who != gazing { act(edit town.habitat, who, edit errands, edit rng) }
  }

  if town.beat % beats_per_tide == 0 { town.warmth += town.income() }
}

fn record_hatchings(edit town: City) {
  for who, one in copy town.habitat.residents {
    if one.age != resident.hatching_age { continue }
    is_first = town.habitat.residents[..who].all(other => other.home != one.home)
    if is_first { town.record(:first_hatched(who, one.home)) }
  }
}

// If nobody has seen the stars, the eldest who's in a window does. That takes up their turn.
fn see_stars(edit town: City) -> Size? {
  if town.habitat.stargazer is not none { return none }
  who = try town.habitat.residents.find_where(one => town.habitat.shell.tile(one.at) == :window)
  town.habitat.make_stargazer(who)
  town.record(:stars_seen(who))
  who
}

// A nursery is ready if it's empty, and there's food for one more at its pressure.
fn errands_in(town: City) -> Errands {
  claim every cell: Cell {
    result.nests.has(cell)
      == (town.habitat.shell.tile(cell) == :nursery and town.habitat.has_room_in(cell))
  }

  // Nobody is sent to a window once there's a stargazer.
  claim every cell: Cell {
    result.windows.has(cell)
      == (town.habitat.stargazer is none and town.habitat.shell.tile(cell) == :window)
  }

  shell = town.habitat.shell
  in_use = town.habitat.nests_in_use()
  Errands {
    nests: shell.cells_with(:nursery)
      .filter(cell => not in_use.has(cell) and town.generation(shell.level(cell)).has_spare_food()),
    windows: if town.habitat.stargazer is none { shell.cells_with(:window) } else { [] },
  }
}

fn act(edit habitat: Habitat, who: Size, edit errands: Errands, edit rng: Rng) {
  require who < habitat.residents.size
  proved require errands.all_have_room(habitat)
  claim errands.all_have_room(habitat) and feeds_newcomers(old habitat, habitat)
  claim took_a_turn(old habitat.residents, habitat.residents, who)

  if habitat.residents[who].stage() == :egg { return }
  if seek_window(edit habitat, who, edit errands) { return }
  if seek_nursery(edit habitat, who, edit errands) { return }
  wander(edit habitat, who, edit rng)
}

// Returns false, and does nothing, if there's no window for this resident to go to.
fn seek_window(edit habitat: Habitat, who: Size, edit errands: Errands) -> Bool {
  require who < habitat.residents.size and habitat.residents[who].stage() != :egg
  spec before = old habitat.residents[who]
  claim result
    == (before.home <= 2
      and any window in old errands.windows { reach.can_reach(habitat.shell, before, window) })
  claim if result {
    took_a_turn(old habitat.residents, habitat.residents, who)
  } else {
    habitat == old habitat
  }

  one = habitat.residents[who]
  if errands.windows.is_empty() or not one.tolerates(top_level) { return false }
  routes = reach.routes(habitat.shell, one)
  window = errands.windows.first_where(cell => not routes[cell].is_empty()) else return false
  errands.windows.clear()
  if routes[window].size > 1 { habitat.swim(who, routes[window][1]) }
  true
}

// Returns false, and does nothing, unless the nursery that this resident chooses is ready.
fn seek_nursery(edit habitat: Habitat, who: Size, edit errands: Errands) -> Bool {
  require who < habitat.residents.size
  proved require errands.all_have_room(habitat)
  claim errands.all_have_room(habitat) and feeds_newcomers(old habitat, habitat)
  spec before = old habitat.residents[who]

  // A parent who's grown and rested does go, if one of the highest nurseries in reach is ready.
  claim result
    == (before.stage() == :grown
      and before.rest == 0
      and any nest in old errands.nests { nesting.would_choose(habitat.shell, before, nest) })

  // They lay at once if they're in it, and otherwise they swim.
  claim if result {
    habitat.residents.size > old habitat.residents.size or habitat.residents[who].at != before.at
  }

  claim if not result { habitat == old habitat }

  parent = habitat.residents[who]
  if not parent.is_ready_to_lay() { return false }
  if not errands.nests.any(cell => parent.can_enter(habitat.shell, cell)) { return false }
  taken = habitat.shell.cells_with(:nursery).filter(cell => not errands.nests.has(cell))
  choice = nesting.choose(habitat.shell, parent, taken) else return false
  if taken.has(choice.nursery) { return false }

  if choice.route.size > 1 {
    habitat.swim(who, choice.route[1])
    errands.nests.retain(cell => cell != choice.nursery)
  } else {
    habitat.lay(who)

    // This egg may have taken the last of the food at its pressure.
    errands.nests.retain(cell => habitat.shell.level(cell) != habitat.shell.level(choice.nursery))
  }

  true
}

// People drift about, and seldom stray farther from the pressure that they hatched in.
fn wander(edit habitat: Habitat, who: Size, edit rng: Rng) {
  require who < habitat.residents.size and habitat.residents[who].stage() != :egg

  one = habitat.residents[who]
  if not rng.chance(chance_to_wander) { return }
  ways = grid.neighbors(one.at).filter(cell => one.can_enter(habitat.shell, cell))
  if ways.is_empty() { return }
  to = ways[rng.below(ways.size)]
  strays =
    (habitat.shell.level(to) - one.home).abs() > (habitat.shell.level(one.at) - one.home).abs()
  if not strays or rng.chance(chance_to_stray) { habitat.swim(who, to) }
}
