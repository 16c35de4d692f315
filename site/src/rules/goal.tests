import json
import random { Rng }
import ./building { Tool }
import ./cities { city_of }
import ./life
import ./player
import ./sketch { ancestors, at, from_row, grown_at, heir_at }

fn founders_goal(lines: [Str]) -> Goal { next_goal(city_of(lines, [grown_at(at(5, 23), 8)])) }

test "a new level needs a chamber, a nursery and a farm, in turn" {
  expect founders_goal(["D", ".", "."]) == :open_way(7)
  expect founders_goal([".", "D", ".", "."]) == :fit_nursery(7)
  expect founders_goal(["N", "D", ".", "."]) == :fit_farm(7)
  expect founders_goal(["NF", "D#", ".#", ".#"]) == :await_parent(7)
}

test "a neighborhood that nobody can get to doesn't count" {
  expect founders_goal(["NF", "##", ".#", ".#"]) == :open_way(7)
}

test "a nursery doesn't count if parents would choose a higher one at the old pressure" {
  town = city_of(["##.", "N#F", ".#.", ".DN", "###", "###"], ancestors(8) + [heir_at(at(0, 20), 7)])
  expect next_goal(town) == :fit_nursery(6)
}

test "the goals lead through every level to the window" {
  var goals = List<Goal>()
  _ = player.play_until(1, town => {
    goal = next_goal(town)
    if goals.last() != goal { goals.push(goal) }
    goal == :done
  })

  expect goals.filter(goal => goal is :raise_young(_))
    == [7, 6, 5, 4, 3, 2].map(level => Goal.raise_young(level))
  expect goals[goals.size - 3..] == [:fit_window, :await_stargazer, :done]
}

test "a hearth is only suggested during a wait, at the highest level so far with no lit one" {
  town = city_of(from_row(15, ["HNF.."]), ancestors(2))
  expect hearth_to_suggest(town, :await_parent(5)) == 5
  expect hearth_to_suggest(town, :raise_young(6)) == 7
  expect hearth_to_suggest(town, :raise_young(8)) is none
  expect hearth_to_suggest(town, :fit_farm(5)) is none
  expect hearth_to_suggest(City { ..town, warmth: 299 }, :fit_window) == 2
  expect hearth_to_suggest(City { ..town, warmth: 300 }, :fit_window) is none
}

// Uses any tool anywhere that it might work, with a leaning toward the top of the city.
fn build_at_random(edit town: City, edit rng: Rng) {
  tools: List<Tool> = [:melt, :door, :door, :nursery, :farm, :farm, :window, :refreeze, :hearth]
  tool = tools[rng.below(tools.size)]
  sites = if tool == :refreeze {
    List
      .filled_by(cell_count, cell => grid.Cell(cell))
      .filter(cell => town.habitat.shell.tile(cell).is_open)
  } else {
    building.sites_for(town, tool)
  }

  if sites.is_empty() { return }
  site = sites[min(rng.below(sites.size), min(rng.below(sites.size), rng.below(sites.size)))]
  building.build(edit town, tool, site) catch _ {}
}

test "however the player builds, what the guide says to wait for comes, and the city loads" (
  seed: u32,
) {
  set_time_limit(120s)
  var town = City { ..City(seed), warmth: 1_000_000 }, rng = random.new(seed)
  for _ in 0..30 {
    for _ in 0..12 {
      build_at_random(edit town, edit rng)
      life.advance(edit town)
    }

    goal = next_goal(town)
    deadline = town.beat + 400
    while goal is :await_parent(_) | :raise_young(_) | :await_stargazer
        and next_goal(town) == goal {
      expect town.beat < deadline
      life.advance(edit town)
    }

    expect json.try_decode<City>(json.encode(town)) == town
  }
}
