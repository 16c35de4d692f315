import test_tabs
import ./playing { first_city, open_paused, report, tap, warmth }

with test_tabs

const door_offer = "Fit a pressure door at level 7, for 12 warmth."
const asking = " Tap again to confirm."

test "a first tap only shows the preview, and a second builds" {
  tab = open_paused(first_city())
  tab.tap("Door")
  tap(tab, 7, 20)
  expect report(tab) == door_offer + asking and warmth(tab) == "40"
  tap(tab, 7, 20)
  expect report(tab) == "A pressure door at level 7." and warmth(tab) == "28"

  tab.tap("Refreeze")
  tap(tab, 7, 20)
  expect report(tab) == "Let this freeze solid, for nothing." + asking
  tab.tap("Look")
  expect report(tab) == "A pressure door at level 7."
}
