import ./city { city_of }
import ./player
import ./sketch { ancestors, at, grown_at, heir_at }

fn founders_goal(lines: [Str]) -> Goal { next_goal(city_of(lines, [grown_at(at(5, 23), 8)])) }

test "a new level needs a chamber, a nursery and a farm, in turn" {
  expect founders_goal(["D", ".", "."]) == :open_way(7)
  expect founders_goal([".", "D", ".", "."]) == :fit_nursery(7)
  expect founders_goal(["N", "D", ".", "."]) == :fit_farm(7)
  expect founders_goal(["NF", "D#", ".#", ".#"]) == :await_parent(7)
}

test "a neighborhood that nobody can get to doesn't count" {
  expect founders_goal(["NF", "##", ".#", ".#"]) == :open_way(7)
}

test "a nursery doesn't count if parents would choose a higher one at the old pressure" {
  town = city_of(["##.", "N#F", ".#.", ".DN", "###", "###"], ancestors(8) + [heir_at(at(0, 20), 7)])
  expect next_goal(town) == :fit_nursery(6)
}

test "the goals lead through every level to the window" {
  var goals = List<Goal>()
  _ = player.play_until(1, town => {
    goal = next_goal(town)
    if goals.last() != goal { goals.push(goal) }
    goal == :done
  })

  expect goals.filter(goal => goal is :raise_young(_))
    == [7, 6, 5, 4, 3, 2].map(level => Goal.raise_young(level))
  expect goals[goals.size - 3..] == [:fit_window, :await_stargazer, :done]
}
