import test_tabs { wait }
import ./playing { click, open_paused, report, use }
import ./rules/cities { first_city }

with test_tabs

test "a refusal and Take back's answer each get their own time, even if one cuts the other short" {
  tab = open_paused(first_city(), width: 1280, height: 800)
  (reason, name) = ("A nursery is in the way. Refreeze it first.", "A nursery at level 8.")
  use(tab, "Farm", 6, 21)
  expect report(tab) == reason
  wait(2s)
  expect report(tab) == reason
  wait(1s)
  expect report(tab) == name

  click(tab)
  tab.press("z")
  expect report(tab) == "There’s no cut to take back."
  wait(3s)
  expect report(tab) == "There’s no cut to take back."
  wait(1500ms)
  expect report(tab) == name
}

test "a refusal goes when the mouse leaves the ice" {
  tab = open_paused(first_city())
  use(tab, "Farm", 6, 21)
  expect report(tab) == "A nursery is in the way. Refreeze it first."
  tab.hover("Melt")
  expect report(tab).starts_with("A farm feeds 2")
}
