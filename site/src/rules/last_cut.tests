import random
import ./cities { after_cut, city_of, square_city, square_city_with }
import ./life
import ./resident
import ./sketch { at, grown_at }

test "a cut that's taken back at once leaves the city as it was, whatever the tool" {
  (tool, column, row) = each(
    (Tool.melt, 6, 19),
    (Tool.melt, 7, 20),
    (Tool.door, 10, 19),
    (Tool.nursery, 9, 17),
    (Tool.farm, 10, 19),
    (Tool.hearth, 11, 19),
    (Tool.refreeze, 9, 19),
  )

  // With the sea shut off, even the door can be melted.
  before = square_city_with([at(8, 19)])
  start = after_cut(before, :refreeze, 7, 21)
  var town = copy start, last = LastCut.nothing
  build(edit town, edit last, tool, at(column, row))
  expect town.habitat != start.habitat
  expect take_back(edit town, edit last).cell == at(column, row) and town == start
  expect take_back(edit town, edit last) fails Refusal.no_cut
}

test "a farm gives back what it cost, though the next would cost more" {
  var town = square_city(), last = LastCut.nothing
  build(edit town, edit last, :farm, at(6, 19))
  expect town.warmth == 110
  expect take_back(edit town, edit last).paid == 16 and town.warmth == 126
}

test "a tool that's refused isn't a cut, and one that finds a relic hides the cut before it" {
  var town = City(4), last = LastCut.nothing
  build(edit town, edit last, :melt, at(5, 21))
  build(edit town, edit last, :door, at(5, 20))
  expect build(edit town, edit last, :window, at(5, 19)) fails Fault.window_too_deep
  expect last == :made(Cut { cell: at(5, 20), was: :ice, paid: 12 })
  build(edit town, edit last, :melt, at(4, 20))
  for _ in 0..2 {
    expect take_back(edit town, edit last) fails Refusal.found_relic
  }

  expect town.warmth == 42
}

fn wait_until(edit town: City, is_done: fn(City) -> Bool) {
  while not is_done(town) { life.advance(edit town) }
}

test "it's refused while someone is in the cell, and works once they've left" {
  var town = city_of(["."], [grown_at(at(0, 22), 8)]), last = LastCut.nothing
  build(edit town, edit last, :melt, at(0, 21))
  wait_until(edit town, now => now.habitat.residents[0].at == at(0, 21))
  occupied = copy town
  expect take_back(edit town, edit last) fails Danger.frozen_in(0)
  expect town == occupied
  wait_until(edit town, now => now.habitat.residents[0].at != at(0, 21))
  expect take_back(edit town, edit last).paid == 2
}

test "it's refused if it would take the nursery from around an egg" {
  var town = city_of(["F."], [grown_at(at(0, 22), 8)]), last = LastCut.nothing
  build(edit town, edit last, :nursery, at(1, 22))
  wait_until(edit town, now => now.habitat.residents.size == 2)
  expect take_back(edit town, edit last) fails Danger.nest_lost(1)
}

test "it's refused if someone has come in who couldn't bear the old pressure" {
  lines = [".", "F", "N", "D", ".", "."]
  var town = city_of(lines, [grown_at(at(0, 22), 8)]), last = LastCut.nothing
  build(edit town, edit last, :refreeze, at(0, 17))
  wait_until(edit town, now => now.habitat.residents[0].at == at(0, 19))
  expect take_back(edit town, edit last) fails Danger.wrong_pressure(0, 6)
}

test "in any game, it brings back the ice and the warmth from before the cut, or changes nothing" (
  seed: u8,
) {
  var town = City { ..City(seed), warmth: 100_000 }, last = LastCut.nothing, rng = random.new(seed)

  // The model keeps the whole of the ice, and the price that the player was shown.
  var undone: (shell.Shell, Size)? = none
  for _ in 0..60 {
    before = copy town
    if rng.chance(0.3) {
      life.advance(edit town)
    } else if rng.chance(0.8) {
      (tool, cell) = (rng.choice(Tool.all) else Tool.melt, at(5 + rng.below(5), 18 + rng.below(5)))
      build(edit town, edit last, tool, cell) catch _ { continue }
      planned = building.plan(before, tool, cell)
      undone = if planned.reward > 0 { none } else { (before.habitat.shell, planned.cost) }
    } else {
      _ = take_back(edit town, edit last) catch _ {
        expect town == before
        if undone is some((ice, _)) {
          expect not town.habitat.residents.all(one => is_at_ease(ice, one))
        }

        continue
      }

      (ice, price) = undone else panic("there was no cut to take back")
      expect town.habitat.shell == ice and town.habitat.residents == before.habitat.residents
      expect town == City { ..before, habitat: town.habitat, warmth: before.warmth + price }
      undone = none
    }
  }
}

fn is_at_ease(ice: shell.Shell, one: resident.Resident) -> Bool {
  one.can_enter(ice, one.at) and (one.stage() != :egg or ice.tile(one.at) == :nursery)
}
