import test_tabs { css, wait }
import ./playing { open_game, point, report, settle_level_seven, text, use }
import ./rules/cities { after_cut, city_of, nearly_square_city, square_city }
import ./rules/sketch { ancestors }

with test_tabs

test "following the guide leads to a new generation, which the ladder and the chronicle record" {
  set_time_limit(120s)
  tab = open_game()
  expect text(tab, ".guide h2") == "Open a way to level 7"
  use(tab, "Door", 7, 20)
  use(tab, "Melt", 7, 19)
  expect text(tab, ".guide h2") == "Fit a nursery at level 7"
  use(tab, "Nursery", 7, 19)
  expect text(tab, ".guide h2") == "Plant a farm at level 7"
  use(tab, "Farm", 8, 19)
  expect text(tab, ".guide h2") == "A parent is coming to level 7"
  expect tab.texts(css(".census"))[5..] == ["Nobody yet", "food for 2", "3 grown, food for 5"]

  wait(8s)
  expect text(tab, ".guide h2") == "Level 7 is growing up"
  expect tab.texts(css(".census"))[6] == "1 young, food for 2"
  expect (tab.count(css(".dots i")), tab.count(css(".grown")), tab.count(css(".young")))
    == (7, 3, 1)

  wait(26s)
  expect text(tab, ".guide h2") == "Open a way to level 6"
  expect tab.texts(css(".census"))[6] == "1 grown, 1 young, food for 2"
  expect text(tab, ".warmth small") == "+4 a tide"
  expect tab.texts(css(".chronicle li"))[0].contains("Esho is the first to hatch at level 7.")
}

test "the guide suggests a hearth until it's lit" {
  tab = playing.open_paused(nearly_square_city())
  expect text(tab, ".guide p").ends_with("gives warmth. Try lighting a hearth at level 7, too.")
  use(tab, "Melt", 10, 18)
  expect text(tab, ".guide p").ends_with("gives warmth.")
}

test "the guide's longest advice shows in full on a phone" {
  tab = playing.open_paused(city_of([], ancestors(2)))
  tab.resize(320, 568)
  wait(600ms)
  expect text(tab, ".guide p").ends_with("the melting. Try lighting a hearth at level 2, too.")
  (advice, room) = (tab.bounding_box(css(".guide p")), tab.bounding_box(css(".guide")))
  expect advice.y + advice.height <= room.y + room.height
}

test "the ladder shows each level's wish, and follows its lit hearths" {
  tab = playing.open_saved(playing.save_of(after_cut(square_city(), :melt, 6, 19)))
  tab.click("Pause")
  expect tab.texts(css(".wish")).map(line => line.lower_ascii()) == [
    "a view: a window",
    "a great hall: eight chambers",
    "twin cradles: two nurseries in the same row",
    "a tower: four chambers, one directly above another",
    "a salt garden: two farms, each beside salt",
    "a street: five chambers side by side",
    "a square: four chambers, two by two",
  ]
  expect text(tab, ".hearth") == "Unlit|Unlit|Unlit|Unlit|Unlit|Unlit|Lit"
  expect tab.attribute("Go to level 7: food for 2", "aria-description")
    == "Its wish is a square: four chambers, two by two. It has a lit hearth."
  use(tab, "Melt", 9, 17)
  expect text(tab, ".hearth") == "Unlit|Unlit|Unlit|Unlit|Unlit|Lit|Unlit"
}

test "a rung of the ladder takes the view to its layer" {
  tab = open_game()
  tab.click("Go to level 3: Nobody yet")
  wait(2s)
  tab.click("Look")
  box = tab.bounding_box(playing.canvas())
  tab.point_at(playing.canvas(), box.width / 2.0, box.height / 2.0)
  expect report(tab) == "Solid ice, in layer 3."
}

test "on a phone everything fits, and the ladder is behind a button" {
  tab = open_game()
  tab.resize(360, 700)
  wait(1s)
  for button in ["How to play", "Look"] {
    box = tab.bounding_box(button)
    expect box.x + box.width <= 360.0 and box.y + box.height <= 700.0
  }

  expect not tab.is_visible("The ladder")
  tab.click("Ladder and chronicle")
  expect tab.is_visible("The ladder")
  tab.click(css("dialog .rung", showing: "3 grown"))
  expect not tab.is_visible("The ladder")
}
