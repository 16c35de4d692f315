// The page's tests of taking back the last cut. The rule itself has rules/last_cut.tests.
import json { Json }
import test_tabs { BrowserTab, becomes_true, css, wait }
import ./playing {
  canvas, open_at_the_sea, open_paused, point, report, save_key, save_of, tap, text, use, warmth,
}
import ./rules/cities {
  after_cut, city_of, first_city, nearly_square_city, nearly_there, square_city,
}
import ./rules/city { City }
import ./rules/sketch { at, grown_at }

with test_tabs

const no_cut = "There’s no cut to take back."
const door_taken_back = "Took back the last cut, and its 12 warmth."

data Saved { town: City }
Saved is Json

fn saved_city(tab: BrowserTab) -> City {
  json.decode<Saved>(tab.stored(:local, save_key) else panic("nothing was saved")).town
}

// The mouse comes from another cell, which clears Take back's answer.
fn line_at(tab: BrowserTab, column: Int, row: Int) -> Text {
  point(tab, 7, 23)
  point(tab, column, row)
  report(tab)
}

test "the button takes back a door and its price, once" {
  tab = open_paused(first_city())
  tab.click("Take back")
  expect report(tab) == no_cut
  use(tab, "Door", 7, 20)
  expect warmth(tab) == "28"
  for said in [door_taken_back, no_cut] {
    tab.click("Take back")
    expect report(tab) == said and warmth(tab) == "40"
    expect saved_city(tab) == first_city()
  }
}

test "Z takes back a fitting but not a refused click, and only the one cut" {
  tab = open_paused(first_city())
  use(tab, "Door", 7, 20)
  use(tab, "Melt", 7, 19)
  use(tab, "Nursery", 7, 19)
  use(tab, "Melt", 7, 18)
  expect warmth(tab) == "12" and report(tab).starts_with("Stone can’t be melted")
  for said in ["Took back the last cut, and its 12 warmth.", no_cut] {
    tab.press("z")
    expect report(tab) == said and warmth(tab) == "24"
    expect line_at(tab, 7, 19) == "A chamber at level 7."
    expect saved_city(tab) == after_cut(after_cut(first_city(), :door, 7, 20), :melt, 7, 19)
    expect tab.attribute("Melt", "aria-pressed") == "true"
  }
}

test "Ctrl+Z brings back a farm that was refrozen, for nothing" {
  tab = open_paused(first_city())
  use(tab, "Refreeze", 8, 21)
  expect saved_city(tab).generation(8).food == 3 and warmth(tab) == "40"

  // Elsewhere this is a redo.
  tab.press("ctrl+shift+z")
  expect saved_city(tab).generation(8).food == 3
  tab.press("ctrl+z")
  expect report(tab) == "Took back the last cut." and warmth(tab) == "40"
  expect saved_city(tab) == first_city() and saved_city(tab).generation(8).food == 5
}

test "tides later, it brings back the pressure and the hearth, and leaves the clock and the people" {
  set_time_limit(120s)
  tab = open_paused(square_city())
  use(tab, "Melt", 9, 17)
  expect warmth(tab) == "118" and line_at(tab, 9, 19).starts_with("A cold hearth at level 6.")
  tab.press("p")
  expect becomes_true(20s, () => text(tab, ".tide b") == "5")
  tab.press("p")
  before = saved_city(tab)
  expect warmth(tab) == "130" and before.habitat.residents.size > 3

  tab.click("Take back")
  expect warmth(tab) == "138" and text(tab, ".tide b") == "5"
  expect line_at(tab, 9, 19) == "A lit hearth at level 7."
  after = saved_city(tab)
  expect after.habitat.shell == square_city().habitat.shell
  expect after.habitat.residents == before.habitat.residents and after.beat == before.beat
}

fn hearth_entries(tab: BrowserTab) -> Int {
  tab.texts(css(".chronicle li")).count(line => line.contains("A hearth is lit at level 7."))
}

test "the chronicle keeps a hearth whose lighting is taken back, and doesn't tell of it twice" {
  tab = open_at_the_sea(nearly_square_city())
  use(tab, "Melt", 10, 18)
  tab.click("Take back")
  expect warmth(tab) == "130" and line_at(tab, 9, 19).starts_with("A cold hearth at level 7.")
  expect saved_city(tab).habitat == nearly_square_city().habitat and hearth_entries(tab) == 1
  use(tab, "Melt", 10, 18)
  expect warmth(tab) == "126" and line_at(tab, 9, 19) == "A lit hearth at level 7."
  expect hearth_entries(tab) == 1
}

test "a cut that found a relic stays, however often the button is pressed" {
  tab = open_paused(first_city())
  use(tab, "Melt", 5, 21)
  use(tab, "Door", 5, 20)
  use(tab, "Melt", 4, 20)
  found = saved_city(tab)
  for _ in 0..3 {
    tab.click("Take back")
    expect report(tab) == "A cut that found a relic can’t be taken back."
    expect warmth(tab) == "42" and saved_city(tab) == found
  }
}

test "what's taken back is saved, but the cut to take back isn't" {
  set_time_limit(120s)
  tab = open_paused(first_city())
  use(tab, "Door", 7, 20)
  tab.click("Take back")
  reload_paused(tab)
  tab.click("Look")
  expect warmth(tab) == "40" and line_at(tab, 7, 20) == "Solid ice, in layer 7."

  use(tab, "Door", 7, 20)
  reload_paused(tab)
  tab.click("Take back")
  expect report(tab) == no_cut and warmth(tab) == "28"
  expect saved_city(tab).habitat.shell.tile(at(7, 20)) == :door
}

fn reload_paused(tab: BrowserTab) {
  tab.reload()
  tab.click("Pause")
  wait(600ms)
}

test "a new city has no cut to take back, but one that was nearly given up still has" {
  (answer, said) = each(("Start over", no_cut), ("Cancel", door_taken_back))
  tab = open_paused(first_city())
  use(tab, "Door", 7, 20)
  tab.click("New city")
  tab.click(answer)
  tab.click("Take back")
  expect report(tab) == said and warmth(tab) == "40"
}

test "there's no cut to take back once another tab has saved, even if this one hadn't heard" {
  set_time_limit(120s)
  (is_before_cut, is_heard) = each((false, true), (false, false), (true, false))
  tab = open_paused(first_city())
  theirs = save_of(City { ..after_cut(first_city(), :door, 7, 20), warmth: 777 })
  if is_before_cut { tab.store(:local, save_key, theirs, is_heard: is_heard) }
  use(tab, "Door", 7, 20)
  if not is_before_cut { tab.store(:local, save_key, theirs, is_heard: is_heard) }
  tab.click("Take back")
  expect report(tab) == no_cut and warmth(tab) == "777" and tab.stored(:local, save_key) == theirs
}

test "a finger takes back with one tap, and its next tap only previews, whatever came of that" {
  tab = open_paused(first_city())
  tab.tap("Door")
  for _ in 0..2 { tap(tab, 7, 20) }
  tab.tap("Melt")
  tap(tab, 9, 21)
  for said in [door_taken_back, no_cut] {
    tab.tap("Take back")
    expect report(tab) == said and warmth(tab) == "40"
    tap(tab, 9, 21)
    expect report(tab) == "Melt a chamber at level 8, for 2 warmth. Tap again to confirm."
    expect saved_city(tab) == first_city()
  }
}

fn line_in_the_middle(tab: BrowserTab) -> Text {
  box = tab.bounding_box(canvas())
  tab.point_at(canvas(), box.width / 2.0, box.height / 2.0)
  report(tab)
}

test "the view moves to a cell that's out of sight, whichever way it lies" {
  set_time_limit(120s)
  (across, down) = each((0.0, -4000.0), (4000.0, 0.0))
  tab = open_paused(first_city())
  use(tab, "Refreeze", 6, 21)
  tab.click("Look")
  tab.scroll_by(canvas(), across, down)
  for _ in 0..3 { tab.press("+") }
  expect not line_in_the_middle(tab).contains("level 8")
  tab.press("z")
  wait(2s)
  expect report(tab) == "Took back the last cut."
  wait(3s)
  expect report(tab) == "Point at a place to see what’s there, and who."
  expect line_in_the_middle(tab) == "A nursery at level 8."
}

test "the view stays where it is if the cell is in sight" {
  tab = open_paused(first_city())
  use(tab, "Melt", 5, 21)
  expect warmth(tab) == "38"
  tab.press("z")
  wait(2s)
  expect warmth(tab) == "40" and line_at(tab, 8, 21) == "A farm that feeds 2 at level 8."
}

test "its answer lasts a few seconds, through a held key and the mouse leaving the ice" {
  tab = open_paused(first_city())
  use(tab, "Melt", 7, 20)
  use(tab, "Door", 7, 20)
  tab.key_down("z")
  tab.key_repeat("z")
  tab.key_up("z")
  tab.hover("Melt")
  wait(3500ms)
  expect report(tab) == door_taken_back
  wait(1s)
  expect report(tab).starts_with("A door lets people through")
}

test "its answer gives way to a tool that's chosen or used" {
  tab = open_paused(first_city())
  use(tab, "Door", 7, 20)
  tab.press("z")
  tab.press_in(canvas(), "enter")
  expect report(tab) == "A pressure door at level 7." and warmth(tab) == "28"
  tab.press("z")
  tab.press("2")
  expect report(tab) == "Fit a pressure door at level 7, for 12 warmth."
}

test "it's refused while someone is in the way, and works with the clock running once they've left" {
  set_time_limit(120s)

  // Ora is shut in a room, so they soon drift into any new chamber and out again.
  tab = open_at_the_sea(city_of(["#######.", "#", "#"], [grown_at(at(7, 20), 8)]))
  use(tab, "Melt", 7, 19)
  tab.press("7")
  tab.press("f")
  expect becomes_true(60s, () => report(tab).contains("Ora is here"))
  tab.press("p")
  before = warmth(tab)
  tab.press("z")
  expect report(tab) == "The last cut can’t be taken back now. Ora would be frozen in."
  expect warmth(tab) == before and line_at(tab, 7, 19).contains("Ora is here")

  tab.press("p")
  expect becomes_true(60s, () => not report(tab).contains("Ora is here"))
  tab.press("z")
  expect report(tab) == "Took back the last cut, and its 4 warmth."
  expect line_at(tab, 7, 19) == "Solid ice, in layer 7."
}

test "Z does nothing during the ending, and the cut can be taken back after it" {
  set_time_limit(120s)
  tab = open_at_the_sea(nearly_there())
  use(tab, "Melt", 6, 22)
  expect warmth(tab) == "498"
  tab.press("p")
  wait(3s)
  tab.press("z")
  expect tab.is_visible("Keep building") and warmth(tab) == "498"
  tab.click("Keep building")
  tab.press("z")
  expect report(tab) == "Took back the last cut, and its 2 warmth." and warmth(tab) == "500"
}

test "the help lists both keys, and they do nothing while it's open" {
  tab = open_paused(first_city())
  use(tab, "Door", 7, 20)
  tab.press("?")
  tab.click("Keys")
  expect text(tab, ".shortcuts > *").contains("Take back Z|Take back Ctrl Z")
  tab.press("z")
  expect warmth(tab) == "28"
}

test "it's refused once an egg has been laid in the nursery that it would clear" {
  set_time_limit(120s)
  tab = open_paused(first_city(), width: 1280, height: 800)
  use(tab, "Door", 7, 20)
  use(tab, "Farm", 7, 19)
  use(tab, "Melt", 8, 19)
  use(tab, "Nursery", 8, 19)
  expect warmth(tab) == "2"
  tab.press("p")
  wait(8s)
  tab.press("p")
  tab.press("z")
  expect report(tab) == "The last cut can’t be taken back now. Tala’s egg needs this nursery."
}
