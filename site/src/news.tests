// The page's tests of where its messages go.
import test_tabs { BoundingBox, BrowserTab, becomes_true, css, wait }
import ./playing { canvas, first_city, open_paused }
import ./rules/city { City }
import ./rules/hearth { after_cut }
import ./rules/life
import ./rules/resident

with test_tabs

// The first city, a beat before level 7's first egg hatches.
fn about_to_hatch() -> City {
  var town = first_city()
  town = after_cut(after_cut(after_cut(town, :door, 7, 20), :nursery, 7, 19), :farm, 8, 19)
  while not town.habitat.residents.any(one => one.age == resident.hatching_age - 1) {
    life.advance(edit town)
  }

  town
}

fn is_inside(inner: BoundingBox, outer: BoundingBox) -> Bool {
  outer.x <= inner.x
    and inner.x + inner.width <= outer.x + outer.width
    and outer.y <= inner.y
    and inner.y + inner.height <= outer.y + outer.height
}

fn leaves_controls_clear(tab: BrowserTab) -> Bool {
  controls = tab.bounding_boxes(css(".bar, .report, .tools"))
  news = tab.bounding_box(css(".toasts"))
  controls.size == 3 and not controls.any(control => control.overlaps(news))
}

fn shows_all_news(tab: BrowserTab) -> Bool {
  news = tab.bounding_box(css(".toasts"))
  is_inside(news, tab.bounding_box(css(".game")))
    and tab.bounding_boxes(css(".toast")).all(toast => is_inside(toast, news))
}

test "on a phone, the news of a hatching shows in full, and one tap on Pause pauses" {
  set_time_limit(120s)
  (width, height) = each((390, 844), (320, 568), (667, 375), (568, 320))
  tab = open_paused(about_to_hatch(), width: width, height: height)
  tab.tap("Pause")
  wait(2s)
  expect tab.has_text(css(".toast"), "is the first to hatch at level 7.")
  expect leaves_controls_clear(tab) and shows_all_news(tab)
  tab.tap("Pause")
  expect tab.attribute("Pause", "aria-pressed") == "true"
}

test "on a phone on its side, pausing covers none of the ice" {
  tab = open_paused(first_city(), width: 667, height: 375)
  expect tab.attribute("Pause", "aria-pressed") == "true"
  expect not tab.is_visible("Paused. You can still build.")
  tab.resize(390, 844)
  expect tab.is_visible("Paused. You can still build.")
}
