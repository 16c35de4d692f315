import test_tabs { BrowserTab, css, wait }
import ./playing { canvas, founders_census, open_game, report, text, use, warmth }

with test_tabs

test "a door can be fitted with the keyboard alone, even after a button had the focus" {
  tab = open_game()
  tab.click("Farm")
  tab.press("2")

  // The first arrow puts the cursor in the middle of the screen, in row 20.
  tab.press("up")
  tab.press("up")
  expect report(tab) == "No grown resident can get there yet."
  tab.press("down")
  expect report(tab) == "Fit a pressure door at level 7, for 12 warmth."
  tab.press("enter")
  expect warmth(tab) == "28" and report(tab) == "A pressure door at level 7."
}

test "key 8 chooses Hearth, and 7 chooses Look" {
  tab = open_game()
  for key in ["p", "8", "up", "down", "enter"] { tab.press(key) }
  expect tab.attribute("Hearth", "aria-pressed") == "true"
  expect warmth(tab) == "20" and report(tab).starts_with("A cold hearth at level 8.")
  tab.press("7")
  expect tab.attribute("Look", "aria-pressed") == "true"
}

// Refreeze is held over the founders' farm.
fn over_the_farm() -> BrowserTab {
  tab = open_game()
  for key in ["p", "6", "up", "down", "right"] { tab.press(key) }
  expect report(tab) == "Let this freeze solid, for nothing."
  tab
}

test "Enter doesn't use the tool on a cell that the ladder has left out of view" {
  tab = over_the_farm()
  tab.press_in("Go to level 1: Nobody yet", "enter")
  wait(2s)
  tab.press_in(canvas(), "enter")
  expect founders_census(tab) == "3 grown, food for 5"

  // The cursor has come to the middle of the view instead.
  expect report(tab) == "Solid ice, in layer 1."
}

test "the cursor stops at the top of the ice" {
  tab = open_game()
  tab.press("7")
  for _ in 0..25 { tab.press("up") }
  expect report(tab) == "Solid ice, in layer 1."
}

test "a pause stops the tides but not the building, and fast forward triples them" {
  tab = open_game()
  tab.click("Pause")
  wait(5s)
  use(tab, "Melt", 6, 22)
  expect text(tab, ".tide b") == "1" and warmth(tab) == "38"
  expect tab.is_visible("Paused. You can still build.")
  tab.press("f")
  expect not tab.is_visible("Paused. You can still build.")
  wait(5s)
  expect text(tab, ".tide b") == "4"
}

test "time stands still while the help is open" {
  tab = open_game()
  tab.press("?")
  expect tab.is_visible("Hearths and wishes")
  wait(5s)
  tab.click("Back to the ice")
  expect text(tab, ".tide b") == "1"
  wait(5s)
  expect text(tab, ".tide b") == "2"
}
