import test_tabs { BrowserTab, css, wait }
import ./playing { canvas, open_saved, report, save_of }
import ./rules/city { City, city_of }
import ./rules/sketch { at, grown_at }

with test_tabs

// The cursor is on a cut whose preview has every part that one can have.
fn over_a_wordy_cut() -> BrowserTab {
  lines = ["#######.", "#######.", "#######.", "#######D", "#######."]
  town = City { ..city_of(lines, [grown_at(at(14, 23), 8)]), warmth: 3, relics: [at(7, 17)] }
  tab = open_saved(save_of(town))
  for key in ["p", "4", "up", "up", "up", "up"] { tab.press(key) }
  expect report(tab)
    == "Plant a farm that feeds 2 at level 6, for 14 warmth. A relic here will give 40. "
      + "3 other chambers would go from level 7 to 6, which nobody can bear yet. You need 11 more."
  tab
}

fn shows_whole_report(tab: BrowserTab) -> Bool {
  (words, room) = (tab.bounding_box(css(".report span")), tab.bounding_box(css(".report")))
  0.0 <= room.y <= words.y
    and words.y + words.height <= room.y + room.height
    and not words.overlaps(tab.bounding_box(css(".tools")))
}

test "a long preview can be read in full on a phone" {
  tab = over_a_wordy_cut()
  tab.resize(320, 568)
  wait(600ms)
  expect shows_whole_report(tab)
}

test "on any screen a report shows in full, and its length never moves the ice" {
  set_time_limit(120s)
  tab = over_a_wordy_cut()

  // There's a size or two for each of the style sheet's layouts.
  for (width, height) in [
    (1280, 800), (1060, 700), (810, 700), (360, 640), (667, 375), (480, 320),
  ] {
    tab.resize(width, height)
    tab.press("7")
    wait(600ms)
    ice = tab.bounding_box(canvas())
    expect shows_whole_report(tab)
    tab.press("4")
    wait(600ms)
    expect report(tab).ends_with("You need 11 more.")
    expect shows_whole_report(tab) and tab.bounding_box(canvas()) == ice
  }
}
