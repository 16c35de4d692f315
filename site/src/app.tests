import test_tabs { becomes_true, css, wait }
import ./playing { canvas, open_game, point, report, spot, text, use, warmth }
import ./rules/cities { first_city, square_city_with }
import ./rules/sketch { at }

with test_tabs

test "the README's first moves play as it shows them, however late the player pauses" {
  set_time_limit(120s)
  tab = open_game()
  expect warmth(tab) == "40"
  wait(each(0s, 3s, 40s))
  tab.press("p")
  for (tool, column, row, offer) in [
    ("Door", 7, 20, "Fit a pressure door at level 7, for 12 warmth."),
    ("Nursery", 7, 19, "Fit a nursery at level 7, for 16 warmth."),
    ("Farm", 8, 19, "Plant a farm that feeds 2 at level 7, for 10 warmth."),
  ] {
    tab.click(tool)
    point(tab, column, row)
    expect report(tab) == offer
    playing.click(tab)
  }

  expect text(tab, ".guide h2") == "A parent is coming to level 7"
  tab.press("p")
  expect becomes_true(1m, () => text(tab, ".guide h2") == "Open a way to level 6")
}

test "pointing shows a price, and clicking pays it" {
  tab = open_game()
  point(tab, 6, 22)
  expect report(tab) == "Melt a chamber at level 8, for 2 warmth."
  expect warmth(tab) == "40"
  use(tab, "Melt", 6, 22)
  expect warmth(tab) == "38" and report(tab) == "A chamber at level 8."

  // A second click finds nothing left to melt.
  use(tab, "Melt", 6, 22)
  expect warmth(tab) == "38"
}

test "a cut that would let the sea up is refused, and a door makes it possible" {
  tab = open_game()
  use(tab, "Melt", 7, 20)
  expect report(tab).starts_with("The sea would burst") and warmth(tab) == "40"
  use(tab, "Door", 7, 20)
  use(tab, "Melt", 7, 19)
  expect report(tab) == "A chamber at level 7." and warmth(tab) == "24"
}

test "what can't be paid for isn't built until a tide brings more warmth" {
  tab = open_game()
  use(tab, "Nursery", 2, 22)
  use(tab, "Nursery", 3, 22)
  use(tab, "Nursery", 4, 22)
  expect report(tab) == "Fit a nursery at level 8, for 14 warmth. You need 2 more."
  expect warmth(tab) == "12" and text(tab, ".warmth small") == "+3 a tide"
  wait(4500ms)
  expect warmth(tab) == "15" and text(tab, ".tide b") == "2"
  use(tab, "Nursery", 4, 22)
  expect warmth(tab) == "1"
}

test "a drag moves the view and builds nothing" {
  tab = open_game()
  point(tab, 6, 22)
  tab.pointer_down()
  point(tab, 6, 23)
  tab.pointer_up()
  expect warmth(tab) == "40"

  // Row 21 is now where row 22 was.
  point(tab, 6, 22)
  expect report(tab) == "A nursery at level 8."
}

test "a touch that's interrupted builds nothing, and a second tap does" {
  tab = open_game()
  playing.tap(tab, 6, 22)
  place = spot(tab, 6, 22)
  tab.finger_down(canvas(), place.x, place.y)
  tab.cancel_touch()
  expect warmth(tab) == "40"
  tab.finger_down(canvas(), place.x, place.y)
  tab.finger_up()
  expect warmth(tab) == "38"
}

test "melting out a relic gives warmth, and is announced" {
  tab = open_game()
  tab.click("Pause")
  use(tab, "Door", 6, 20)
  use(tab, "Melt", 5, 20)
  point(tab, 4, 20)
  expect report(tab) == "Melt a chamber at level 7, for 4 warmth. A relic here will give 20."
  use(tab, "Melt", 4, 20)
  expect warmth(tab) == "40"
  expect tab.has_text(css(".toast"), "A relic: a pebble with a burnt skin.")
}

test "the sound stays muted after a reload" {
  tab = open_game()
  expect tab.attribute("Mute", "aria-pressed") == "false"
  tab.click("Mute")
  tab.reload()
  expect tab.attribute("Mute", "aria-pressed") == "true"
}

test "a tool that's used on the wrong kind of cell says why, and pointing only names the cell" {
  tab = playing.open_paused(first_city())
  tab.click("Farm")
  point(tab, 6, 21)
  expect report(tab) == "A nursery at level 8."
  use(tab, "Farm", 6, 21)
  expect report(tab) == "A nursery is in the way. Refreeze it first."
  use(tab, "Door", 7, 23)
  expect report(tab) == "Nothing can be fitted in the open sea. Build in the ice, or in a chamber."
  use(tab, "Refreeze", 6, 22)
  expect report(tab) == "This ice is solid already, so there’s nothing to refreeze."
  expect warmth(tab) == "40"
}

test "the figure for a tide includes what the hearths add" {
  tab = playing.open_paused(square_city_with([at(1, 23), at(0, 23)]))
  expect text(tab, ".warmth small") == "+7 a tide"
  use(tab, "Refreeze", 7, 20)
  expect text(tab, ".warmth small") == "+5 a tide"
}
