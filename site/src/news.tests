// The page's tests of where its messages go.
import test_tabs { BoundingBox, BrowserTab, css, wait }
import ./playing { canvas, open_paused, report }
import ./rules/cities { after_cut, city_of, first_city }
import ./rules/city { City }
import ./rules/life
import ./rules/resident { Resident }
import ./rules/sketch { at, grown_at, heir_at }

with test_tabs

// The first city, a beat before level 7's first egg hatches.
fn about_to_hatch() -> City {
  var town = first_city()
  town = after_cut(after_cut(after_cut(town, :door, 7, 20), :nursery, 7, 19), :farm, 8, 19)
  while not town.habitat.residents.any(one => one.age == resident.hatching_age - 1) {
    life.advance(edit town)
  }

  town
}

fn is_inside(inner: BoundingBox, outer: BoundingBox) -> Bool {
  outer.x <= inner.x
    and inner.x + inner.width <= outer.x + outer.width
    and outer.y <= inner.y
    and inner.y + inner.height <= outer.y + outer.height
}

fn leaves_controls_clear(tab: BrowserTab) -> Bool {
  controls = tab.bounding_boxes(css(".bar, .report, .tools"))
  news = tab.bounding_box(css(".toasts"))
  controls.size == 3 and not controls.any(control => control.overlaps(news))
}

fn shows_all_news(tab: BrowserTab) -> Bool {
  news = tab.bounding_box(css(".toasts"))
  is_inside(news, tab.bounding_box(css(".game")))
    and tab.bounding_boxes(css(".toast")).all(toast => is_inside(toast, news))
}

test "on a phone, the news of a hatching shows in full, and one tap on Pause pauses" {
  set_time_limit(120s)
  (width, height) = each((390, 844), (320, 568), (667, 375), (568, 320))
  tab = open_paused(about_to_hatch(), width: width, height: height)
  tab.tap("Pause")
  wait(2s)
  expect tab.has_text(css(".toast"), "is the first to hatch at level 7.")
  expect leaves_controls_clear(tab) and shows_all_news(tab)
  tab.tap("Pause")
  expect tab.attribute("Pause", "aria-pressed") == "true"
}

test "on a phone on its side, pausing covers none of the ice" {
  tab = open_paused(first_city(), width: 667, height: 375)
  expect tab.attribute("Pause", "aria-pressed") == "true"
  expect not tab.is_visible("Paused. You can still build.")
  tab.resize(390, 844)
  expect tab.is_visible("Paused. You can still build.")
}

// These are at the edges of the style sheet's layouts, and on either side of 300 pixels of ice.
const screens: List<(Int, Int)> = [
  (320, 568), (390, 580), (390, 620), (390, 844), (480, 800), (576, 800), (799, 480), (568, 320),
  (576, 320), (667, 375), (844, 390), (1280, 479), (800, 480), (1056, 700), (1280, 800),
]

test "on any screen, the most news at once and a long preview leave each other and the rest clear" {
  set_time_limit(120s)
  lines = ["N", "#", "#", "N", "#", "#", "#######.", "#######F", "###N###.", "#######D", "#######."]
  eggs = [heir_at(at(3, 20), 7), heir_at(at(0, 15), 6), heir_at(at(0, 12), 5)].map(one => Resident {
    ..one,
    age: resident.hatching_age - 1,
  })

  town = city_of(lines, [grown_at(at(14, 23), 8)] + eggs)
  tab = open_paused(City { ..town, warmth: 3, relics: [at(7, 17)] }, height: 1300)
  tab.tap("Farm")
  playing.tap(tab, 7, 17)
  tab.press("p")
  wait(1500ms)
  expect tab.count(css(".toast")) == 3 and report(tab).size > 150
  for (width, height) in screens {
    tab.resize(width, height)
    expect leaves_controls_clear(tab) and shows_all_news(tab)
  }
}

test "on any screen, a pause has its notice just when the ice is at least 300 pixels tall" {
  set_time_limit(120s)
  tab = open_paused(first_city())
  for (width, height) in screens {
    tab.resize(width, height)
    is_tall = tab.bounding_box(canvas()).height >= 300.0
    expect tab.is_visible("Paused. You can still build.") == is_tall
  }
}
