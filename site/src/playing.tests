// Steps and questions that the page's tests share.
import json
import test_tabs { BrowserTab, css, open_blank_tab, open_tab, role, wait }
import ./camera { Camera, Point }
import ./rules/city { City }
import ./rules/sketch { at }

pub fn canvas() -> Text { css("canvas") }

// Few frames make a long wait quick to test. This lasts until one has been drawn.
fn slow_down(tab: BrowserTab) {
  tab.set_frame_rate(2)
  wait(600ms)
}

pub fn open_game() -> BrowserTab {
  tab = open_tab("/")
  slow_down(tab)
  tab
}

pub const save_key = "upward-through-the-ice"

// Opens the page with this as its save. `set_up` gets the tab before the page has loaded.
pub fn visit_saved(saved: Str, set_up: fn(BrowserTab)) -> BrowserTab {
  tab = open_blank_tab()
  set_up(tab)
  tab.store(:local, save_key, saved)
  tab.visit("/")
  tab
}

pub fn open_saved(saved: Str) -> BrowserTab {
  tab = visit_saved(saved, _ => {})
  slow_down(tab)
  tab
}

// The city is paused before its first beat, on a phone that has a mouse and keys too.
pub fn open_paused(town: City, width: Int = 390, height: Int = 640) -> BrowserTab {
  tab = visit_saved(save_of(town), blank => {
    blank.add_touch_screen()
    blank.resize(width, height)
  })

  pause_at_once(tab)
  tab
}

// The view opens on the highest resident, and `spot` needs it to be at the sea.
pub fn open_at_the_sea(town: City) -> BrowserTab {
  tab = open_paused(town)
  tab.resize(1280, 800)
  tab.click(css("li:last-child .rung"))
  wait(2s)
  tab
}

// For a page that has just loaded.
pub fn pause_at_once(tab: BrowserTab) {
  tab.click("Pause")
  slow_down(tab)
}

pub fn save_of(town: City) -> Text { json.fill(`{"town": ?}`, town) }

// The view that rests at the sea, with its first zoom.
pub fn first_shot(tab: BrowserTab) -> Camera {
  box = tab.bounding_box(canvas())
  Camera(box.width, box.height)
}

// Where a cell is on the canvas, as long as the view hasn't been moved.
pub fn spot(tab: BrowserTab, column: Int, row: Int) -> Point {
  first_shot(tab).screen_at(camera.center_of(at(column, row)))
}

pub fn point(tab: BrowserTab, column: Int, row: Int) {
  place = spot(tab, column, row)
  tab.point_at(canvas(), place.x, place.y)
}

// Clicks wherever the mouse is.
pub fn click(tab: BrowserTab) {
  tab.pointer_down()
  tab.pointer_up()
}

pub fn use(tab: BrowserTab, tool: Str, column: Int, row: Int) {
  tab.click(tool)
  point(tab, column, row)
  click(tab)
}

pub fn tap(tab: BrowserTab, column: Int, row: Int) {
  place = spot(tab, column, row)
  tab.finger_down(canvas(), place.x, place.y)
  tab.finger_up()
}

// A door, with a nursery and a farm at level 7 beyond it.
pub fn settle_level_seven(tab: BrowserTab) {
  use(tab, "Door", 7, 20)
  use(tab, "Nursery", 7, 19)
  use(tab, "Farm", 8, 19)
}

pub fn text(tab: BrowserTab, selector: Str) -> Text { tab.texts(css(selector)).join("|") }

pub fn report(tab: BrowserTab) -> Text { text(tab, ".report") }

pub fn warmth(tab: BrowserTab) -> Text { text(tab, ".warmth b") }

// What the ladder says of level 8.
pub fn founders_census(tab: BrowserTab) -> Text { tab.texts(css(".census"))[7] }
