import test_tabs { BrowserTab, css, wait }
import ./playing { canvas, open_paused, open_saved, point, report, save_key, save_of, use, warmth }
import ./rules/cities { after_cut, city_of, first_city, one_farm_for, square_city }
import ./rules/life
import ./rules/city { City }
import ./rules/resident { Resident }
import ./rules/sketch { at, grown_at, heir_at }

with test_tabs

// The cursor is on a cut whose preview has most of the parts that one can have.
fn over_a_wordy_cut() -> BrowserTab {
  lines = ["#######.", "#######F", "###N###.", "#######D", "#######."]
  residents = [grown_at(at(14, 23), 8), Resident { ..heir_at(at(3, 20), 7), age: 0 }]
  town = City { ..city_of(lines, residents), warmth: 3, relics: [at(7, 17)] }
  tab = open_saved(save_of(town))
  for key in ["p", "4", "up", "up", "up", "up"] { tab.press(key) }
  expect report(tab)
    == "Plant a farm that feeds 2 at level 6, for 14 warmth. A relic here will give 40. "
      + "3 other chambers would go from level 7 to 6, which nobody can bear yet. "
      + "Level 7 would have food for 0 of its 1. You need 11 more."
  tab
}

fn shows_whole_report(tab: BrowserTab) -> Bool {
  (words, room) = (tab.bounding_box(css(".report span")), tab.bounding_box(css(".report")))
  0.0 <= room.y <= words.y
    and words.y + words.height <= room.y + room.height
    and not words.overlaps(tab.bounding_box(css(".tools")))
}

test "a long preview can be read in full on a phone" {
  tab = over_a_wordy_cut()
  tab.resize(320, 568)
  wait(600ms)
  expect shows_whole_report(tab)
}

test "on any screen a report shows in full, and its length never moves the ice" {
  set_time_limit(120s)
  tab = over_a_wordy_cut()

  // There's a size or two for each of the style sheet's layouts.
  for (width, height) in [
    (1280, 800), (1060, 700), (810, 700), (360, 640), (667, 375), (480, 320),
  ] {
    tab.resize(width, height)
    tab.press("7")
    wait(600ms)
    ice = tab.bounding_box(canvas())
    expect shows_whole_report(tab)
    tab.press("4")
    wait(600ms)
    expect report(tab).ends_with("You need 11 more.")
    expect shows_whole_report(tab) and tab.bounding_box(canvas()) == ice
  }
}

test "on any screen all eight tools fit, and each label is inside its own button" {
  set_time_limit(120s)
  tab = open_paused(first_city())

  // These are the narrowest screens of each layout.
  for (width, height) in [(320, 568), (400, 320), (480, 320), (480, 800), (800, 700), (1280, 800)] {
    tab.resize(width, height)
    wait(600ms)
    (buttons, labels) = (tab.bounding_boxes(css(".tool")), tab.bounding_boxes(css(".tool span")))
    expect buttons.size == 8
    for index, button in buttons {
      label = labels[index]
      expect 0.0 <= button.x and button.x + button.width <= F64(width)
      expect button.y + button.height <= F64(height)
      expect button.x + 2.0 <= label.x and label.x + label.width + 2.0 <= button.x + button.width
      expect not buttons[..index].any(other => other.overlaps(button))
    }
  }
}

test "on any screen Take back is in view and clear of the rest, and takes no room from the ice" {
  set_time_limit(120s)
  tab = open_paused(first_city())

  // Take back shares the tools' row, and mustn't make it any taller. So the ice has all the height
  // that the bar, the guide, the line and the eight tools leave it, which is the last figure here.
  for (width, height, ice_height) in [
    (320, 568, 252.0), (390, 568, 271.0), (400, 320, 87.0), (480, 320, 124.0), (480, 568, 288.0),
    (600, 320, 149.0), (800, 568, 390.0), (1280, 568, 406.0),
  ] {
    tab.resize(width, height)
    wait(600ms)
    (button, label) = (tab.bounding_box("Take back"), tab.bounding_box(css(".take-back span")))
    expect 0.0 <= button.x and button.x + button.width <= F64(width)
    expect button.y + button.height <= F64(height)
    expect button.x + 2.0 <= label.x and label.x + label.width + 2.0 <= button.x + button.width
    others = tab.bounding_boxes(css(".tool, .report, .bar, .guide, canvas"))
    expect others.size == 12 and not others.any(other => other.overlaps(button))
    expect tab.bounding_box(canvas()).height.floor() == ice_height
  }
}

fn warns(tab: BrowserTab) -> Bool { tab.is_visible(css(".report.caution svg")) }

test "refreezing the founders' farm warns once there's an egg to feed, and a click builds it" {
  tab = open_paused(first_city())
  tab.click("Refreeze")
  point(tab, 8, 21)
  expect report(tab) == "Let this freeze solid, for nothing." and not warns(tab)

  var town = first_city()
  while town.generation(8).size() < 4 or town.habitat.residents.any(one => one.at == at(8, 21)) {
    life.advance(edit town)
  }

  tab.store(:local, save_key, save_of(town))
  expect report(tab)
    == "Let this freeze solid, for nothing. Level 8 would have food for 3 of its 4."
  expect warns(tab)
  use(tab, "Refreeze", 8, 21)
  expect report(tab) == "Solid ice, in layer 8." and not warns(tab)
}

test "a warning of hunger shows in full on a phone" {
  tab = open_paused(City { ..one_farm_for(2), warmth: 5 })
  playing.tap(tab, 7, 17)
  tab.resize(320, 568)
  wait(600ms)
  expect report(tab)
    == "Melt a chamber at level 6, for 8 warmth. 3 other chambers would go from level 7 to 6. "
      + "Level 7 would have food for 0 of its 2. You need 3 more."
  expect warns(tab) and shows_whole_report(tab)
}

test "a warning's figures keep up with the city, even just after a click that it couldn't pay for" {
  tab = open_paused(City { ..one_farm_for(2), warmth: 5 })
  use(tab, "Melt", 7, 17)
  tab.store(:local, save_key, save_of(City { ..one_farm_for(3), warmth: 5 }))
  expect report(tab).contains("food for 0 of its 3.") and warmth(tab) == "5"
}

test "a preview says when a level would gain a lit hearth, and warns when it would lose it" {
  set_time_limit(120s)
  tab = open_paused(City { ..first_city(), warmth: 200 })
  playing.settle_level_seven(tab)
  tab.click("Hearth")
  point(tab, 9, 19)
  expect report(tab)
    == "Fit a hearth at level 7, for 24 warmth. "
      + "To be lit, it would need a square (four chambers, two by two)."
  use(tab, "Hearth", 9, 19)
  use(tab, "Melt", 10, 19)
  use(tab, "Melt", 9, 18)
  point(tab, 9, 19)
  expect report(tab) == "A cold hearth at level 7. It needs a square (four chambers, two by two)."

  point(tab, 10, 18)
  expect report(tab) == "Melt a chamber at level 7, for 4 warmth. Level 7 would have a lit hearth."
  expect not warns(tab)
  use(tab, "Melt", 10, 18)
  point(tab, 9, 19)
  expect report(tab) == "A lit hearth at level 7."
  expect warmth(tab) == "126" and playing.text(tab, ".warmth small") == "+3 a tide"

  tab.click("Door")
  point(tab, 10, 19)
  expect report(tab)
    == "Fit a pressure door at level 7, for 8 warmth. Level 7 would have no lit hearth."
  expect warns(tab)
  use(tab, "Door", 10, 19)
  point(tab, 9, 19)
  expect report(tab).starts_with("A cold hearth")
}

test "a preview that moves a lit hearth to another level shows in full on a phone" {
  tab = open_paused(after_cut(square_city(), :melt, 6, 19))
  playing.tap(tab, 9, 17)
  tab.resize(320, 568)
  wait(600ms)
  expect report(tab)
    == "Melt a chamber at level 6, for 8 warmth. "
      + "7 other chambers would go from level 7 to 6, which nobody can bear yet. "
      + "Level 6 would have a lit hearth. Level 7 would have no lit hearth. Tap again to confirm."
  expect warns(tab) and shows_whole_report(tab)
}

test "the tools show their least prices, in the order of the keys that choose them" {
  tab = open_paused(first_city(), width: 1280, height: 800)
  expect tab.texts(css(".tool")) == [
    "Melt 2+", "Door 8+", "Nursery 12+", "Farm 6+", "Window 300+", "Refreeze free", "Look free",
    "Hearth 20+",
  ]
  for index, title in tab.texts(css(".tool span")) {
    tab.press("{index + 1}")
    expect tab.texts(css(`.tool[aria-pressed="true"] span`)) == [title]
  }
}
