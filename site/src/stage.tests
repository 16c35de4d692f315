import random
import test_tabs { BrowserTab, css, wait }
import ./draw/colors
import ./draw/reading { pixel }
import ./playing {
  canvas, click, founders_census, open_at_the_sea, open_game, open_paused, point, report, save_of,
  spot, use, warmth,
}
import ./rules/cities { city_of, first_city, two_rooms }
import ./rules/sketch { at, grown_at }

with test_tabs

test "a cut over an occupied room is refused, and leaves the ice and the warmth as they were" {
  tab = open_at_the_sea(two_rooms())
  use(tab, "Melt", 3, 17)
  expect report(tab) == "This would put Sevu at level 6, and they can only bear levels 7 to 8."
  expect warmth(tab) == "40"
  tab.click("Look")
  point(tab, 3, 17)
  expect report(tab) == "Solid ice, in layer 6."
}

test "a pinch builds nothing" {
  tab = open_game()
  playing.tap(tab, 3, 22)
  place = spot(tab, 3, 22)
  tab.finger_down(canvas(), place.x, place.y)
  tab.finger_down(canvas(), place.x + 60.0, place.y, finger: 2)
  tab.finger_up(finger: 2)
  tab.finger_up()
  expect warmth(tab) == "40"
}

test "random clicks and keys never break the page" {
  set_time_limit(120s)
  open_game().run_random_steps(40)
}

test "after a scroll or a zoom, the pointer is on the cell that's now under it" {
  tab = open_game()
  tab.click("Pause")
  tab.click("Look")
  place = spot(tab, 7, 23)
  tab.scroll_by(canvas(), 0.0, -4000.0)
  tab.point_at(canvas(), place.x, place.y)
  expect report(tab).ends_with("layer 1.")

  // Three presses take the nursery about twice as far from the middle of the screen.
  tab.scroll_by(canvas(), 0.0, 4000.0)
  (box, nursery) = (tab.bounding_box(canvas()), spot(tab, 6, 21))
  for _ in 0..3 { tab.press("+") }
  zoom = 1.25 * 1.25 * 1.25
  tab.point_at(
    canvas(),
    box.width / 2.0 + (nursery.x - box.width / 2.0) * zoom,
    box.height / 2.0 + (nursery.y - box.height / 2.0) * zoom,
  )
  expect report(tab) == "A nursery at level 8."
}

// A test's tab has no pen, so the two taps themselves are tested with a finger.
test "a pen counts as a finger, and a mouse doesn't" {
  expect is_finger(PointerEvent { pen: true }) and is_finger(PointerEvent { touch: true })
  expect not is_finger(PointerEvent {})
}

const freezing = "Let this freeze solid, for nothing."

fn holding_refreeze() -> BrowserTab {
  tab = open_paused(first_city(), width: 1280, height: 800)
  tab.click("Refreeze")
  tab
}

test "after a zoom by the keys, the line is of the cell that's now under a resting mouse" {
  tab = holding_refreeze()
  point(tab, 9, 22)
  expect report(tab) == "Solid ice, in layer 8."
  for _ in 0..2 { tab.press("+") }
  expect report(tab) == freezing
  click(tab)
  expect founders_census(tab) == "3 grown, food for 3"
}

test "a click while the keys have outlined another cell only brings the preview back" {
  tab = holding_refreeze()
  point(tab, 8, 21)
  tab.press("up")
  expect report(tab) == "Solid ice, in layer 7."
  click(tab)
  expect founders_census(tab) == "3 grown, food for 5" and report(tab) == freezing
  click(tab)
  expect founders_census(tab) == "3 grown, food for 3"
}

test "a click that slips over a cell's edge cuts neither cell" {
  tab = holding_refreeze()
  (chamber, farm) = (spot(tab, 7, 21), spot(tab, 8, 21))
  edge = (chamber.x + farm.x) / 2.0
  tab.point_at(canvas(), edge - 1.0, farm.y)
  tab.pointer_down()
  tab.point_at(canvas(), edge + 1.0, farm.y)
  tab.pointer_up()
  expect tab.stored(:local, playing.save_key) == save_of(first_city()) and report(tab) == freezing
}

// Whether an outline passes on both sides of a point of the canvas. Its corners are rounded, so
// this looks a little above and below too.
fn is_in_outline(tab: BrowserTab, x: F64, y: F64) -> Bool {
  [0.0, -10.0, 10.0].any(down => [-1.0, 1.0].all(way => any out in -10..135 {
    [colors.white, colors.green].has(pixel(tab, x + way * F64(out), y + down))
  }))
}

// Whatever can come between pointing and clicking, while the mouse rests.
type Interruption =
  | zoom(Text)
  | scroll(F64)
  | ladder(Int)
  | resize(Int, Int)
  | take_back
  | arrow(Text)
  | tap

const interruptions: List<Interruption> = [
  :zoom("+"), :zoom("-"), :scroll(-130.0), :ladder(5), :resize(780, 700), :take_back, :arrow("up"),
  :arrow("right"), :tap,
]

fn interrupt(tab: BrowserTab, interruption: Interruption) {
  match interruption {
    :zoom(key) => for _ in 0..2 { tab.press(key) }
    :scroll(down) => tab.scroll_by(canvas(), 0.0, down)
    :ladder(level) => tab.press_in("Go to level {level}: Nobody yet", "enter")
    :resize(width, height) => tab.resize(width, height)
    :take_back => {
      tab.press("z")
      wait(4s)
    }
    :arrow(key) => tab.press(key)
    :tap => {
      tab.finger_down(canvas(), 400.0, 60.0)
      tab.finger_up()
    }
  }

  wait(2s)
}

test "whatever comes between pointing and clicking, a click cuts only what's outlined" {
  set_time_limit(120s)

  // A shaky hand moves the mouse a pixel and back while its button is down.
  is_shaky = each(false, true)
  var rng = random.new(if is_shaky { 1 } else { 2 }), order = copy interruptions
  rng.shuffle(edit order)

  // Two rows in three are chambers that can be refrozen.
  hall = "..............."
  town = city_of([hall, hall, "#"].repeat(7) + [hall, hall], [grown_at(at(0, 23), 8)])
  tab = open_paused(town, width: 1280, height: 800)
  tab.click("Refreeze")
  for interruption in order {
    tab.resize(1280, 800)
    wait(600ms)
    box = tab.bounding_box(canvas())

    // A test's wheel always turns in the middle.
    (x, y) = if interruption is :scroll(_) {
      (box.width / 2.0, box.height / 2.0)
    } else {
      (F64(rng.between(200, 620)), F64(rng.between(240, 440)))
    }

    tab.point_at(canvas(), x, y)
    interrupt(tab, interruption)

    // The canvas may have moved under the mouse.
    down = y + box.y - tab.bounding_box(canvas()).y
    is_put_away = report(tab).starts_with("Let a chamber or a fitting")
    is_previewed = is_put_away or is_in_outline(tab, x, down)
    expect is_previewed == (interruption is not :arrow(_) | :tap)

    (line, before) = (report(tab), tab.stored(:local, playing.save_key))
    tab.pointer_down()
    if is_shaky {
      for slip in [1.0, 0.0] { tab.point_at(canvas(), x + slip, down) }
    }

    tab.pointer_up()
    is_cut = tab.stored(:local, playing.save_key) != before
    if not is_put_away { expect is_cut == (is_previewed and line == freezing) }
    if not is_previewed {
      wait(600ms)
      expect is_in_outline(tab, x, down)
    }

    // A refusal has its own color, and lasts this long.
    wait(3s)
  }
}

test "the keys keep their cursor through a zoom, wherever the mouse is resting" {
  tab = holding_refreeze()
  point(tab, 8, 22)
  for key in ["up", "+", "+"] { tab.press(key) }
  wait(600ms)
  tab.press("enter")
  expect founders_census(tab) == "3 grown, food for 3"
}
