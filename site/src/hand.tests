import json
import random
import test_tabs { BrowserTab, css, wait }
import ./dock
import ./playing { canvas, click, open_paused, point, report, save_key, save_of, spot, tap, warmth }
import ./words
import ./rules/cities { city_of, first_city, nearly_there }
import ./rules/city { City }
import ./rules/sketch { at, grown_at }

with test_tabs

const door_offer = "Fit a pressure door at level 7, for 12 warmth."
const asking = " Tap again to confirm."

test "a first tap only shows the preview, and a second builds" {
  tab = open_paused(first_city())
  tab.tap("Door")
  tap(tab, 7, 20)
  expect report(tab) == door_offer + asking and warmth(tab) == "40"
  tap(tab, 7, 20)
  expect report(tab) == "A pressure door at level 7." and warmth(tab) == "28"

  tab.tap("Refreeze")
  tap(tab, 7, 20)
  expect report(tab) == "Let this freeze solid, for nothing." + asking
  tab.tap("Look")
  expect report(tab) == "A pressure door at level 7."
}

test "a tap on another cell, or a drag, starts again, but a mouse builds at once" {
  tab = open_paused(first_city())
  tab.tap("Door")
  for column in [7, 6, 7] { tap(tab, column, 20) }
  place = spot(tab, 7, 20)
  tab.finger_down(canvas(), place.x, place.y)
  tab.finger_move(canvas(), place.x, place.y + 20.0)
  tab.finger_up()
  tab.finger_down(canvas(), place.x, place.y + 20.0)
  tab.finger_up()
  expect report(tab) == door_offer + asking and warmth(tab) == "40"

  tab.point_at(canvas(), place.x, place.y + 20.0)
  click(tab)
  expect report(tab) == "A pressure door at level 7." and warmth(tab) == "28"
}

test "a second tap is refused if someone has swum into danger since the first" {
  // Ora is on the way to lay in the empty room.
  lines = ["######N", "######F", "######.", "######D", "######."]
  tab = open_paused(city_of(lines, [grown_at(at(6, 23), 8)]))
  tap(tab, 6, 17)
  expect report(tab).starts_with("Melt a chamber at level 6") and report(tab).ends_with(asking)
  tab.tap("Pause")
  wait(2s)
  tab.tap("Pause")
  reason = "This would put Ora at level 6, and they can only bear levels 7 to 8."
  expect report(tab) == reason
  tap(tab, 6, 17)
  expect report(tab) == reason and warmth(tab) == "40"
  tab.tap("Look")
  expect report(tab) == "Solid ice, in layer 6."
}

test "a tap waits as long as it takes, and asks to confirm once the city can pay" {
  tab = open_paused(City { ..first_city(), warmth: 10 })
  tab.tap("Door")
  tap(tab, 7, 20)
  expect report(tab) == door_offer + " You need 2 more."
  tab.tap("Pause")
  wait(4500ms)
  tab.tap("Pause")
  wait(20s)
  expect report(tab) == door_offer + asking and warmth(tab) == "13"
  tap(tab, 7, 20)
  expect warmth(tab) == "1"
}

test "a tap during the ending, when there's no line to read, doesn't count as a first" {
  tab = open_paused(nearly_there())
  tab.resize(1280, 800)
  tab.tap("Pause")
  wait(8s)
  tab.finger_down(canvas(), 150.0, 600.0)
  tab.finger_up()
  tab.tap("Keep building")
  tab.tap("Pause")
  expect report(tab) == "Melt the ice beside a chamber. It costs more the higher you go."
  tab.finger_down(canvas(), 150.0, 600.0)
  tab.finger_up()
  expect report(tab) == "Melt a chamber at level 2, for 44 warmth." + asking
}

// Whatever can come between two taps. The first few are at a column of row 20.
type Step =
  | tap(Int)
  | hover(Int)
  | click(Int)
  | enter(Int)
  | choose(Tool?)
  | arrows
  | drag
  | pinch(spread: F64)
  | other_tab_saves
  | linger

// Each gesture ends where it began, so that the cells stay where `spot` says.
fn take_step(tab: BrowserTab, step: Step, town: City) {
  place = spot(tab, 7, 20)
  match step {
    :tap(column) => tap(tab, column, 20)
    :hover(column) | :click(column) | :enter(column) => {
      point(tab, column, 19)
      point(tab, column, 20)
      if step is :enter(_) { tab.press_in(canvas(), "enter") }
      if step is :click(_) { click(tab) }
    }
    :choose(tool) => tab.tap(dock.title_of(tool))
    :arrows => for key in ["left", "right"] { tab.press(key) }
    :drag => {
      tab.finger_down(canvas(), place.x, place.y)
      for down in [20.0, 0.0] { tab.finger_move(canvas(), place.x, place.y + down) }
      tab.finger_up()
    }
    :pinch(spread) => {
      tab.finger_down(canvas(), place.x, place.y)
      tab.finger_down(canvas(), place.x + 80.0, place.y, finger: 2)
      if spread > 0.0 {
        for across in [80.0 + spread, 80.0] {
          tab.finger_move(canvas(), place.x + across, place.y, finger: 2)
        }
      }

      tab.finger_up(finger: 2)
      tab.finger_up()
    }
    :other_tab_saves => tab.store(:local, save_key, save_of(town))
    :linger => wait(3s)
  }
}

fn is_saved(tab: BrowserTab, town: City) -> Bool {
  (tab.stored(:local, save_key) else "").contains(json.encode(town))
}

const other_steps: List<Step> = [
  :tap(6), :hover(6), :hover(7), :click(7), :enter(7), :choose(:door), :choose(:door),
  :choose(:refreeze), :choose(:refreeze), :choose(none), :arrows, :drag, :pinch(0.0), :pinch(20.0),
  :other_tab_saves, :linger,
]

test "whatever comes between taps, a finger builds just the cut that the line asks to confirm" {
  set_time_limit(120s)
  var rng = random.new(each(0..2)), order = copy other_steps
  rng.shuffle(edit order)
  var town = City { ..first_city(), warmth: 5000 }, held: Tool? = :door, tapped: Int? = none
  tab = open_paused(town)
  tab.tap("Door")

  // Three taps use the tool once, and leave a first tap for the next step to interrupt.
  for step in order.flat_map(other => [Step.tap(7), :tap(7), :tap(7), other]) {
    used: Int? = match step {
      :tap(column) if tapped == column => column
      :click(column) | :enter(column) => column
      else => none
    }

    if used is some(column) and held is some(tool) {
      building.build(edit town, tool, at(column, 20)) catch _ {}
    }

    if step is :choose(tool) { held = tool }
    if step == :other_tab_saves { town.warmth += 1 }
    tapped = match step {
      :tap(column) if used is none => column
      :linger => tapped
      else => none
    }

    take_step(tab, step, town)
    expect is_saved(tab, town)
    if tapped is some(column) {
      expected = messages.of_preview(town, preview.of(town, held, at(column, 20)))
      if expected.verdict == :allowed { expect report(tab) == expected.sentence + asking }
      expect report(tab).ends_with(asking) == (expected.verdict == :allowed)
    } else {
      expect not report(tab).ends_with(asking)
    }
  }
}

test "every tool that doesn't work on a kind of cell says so as a refusal, to a mouse or a finger" {
  set_time_limit(120s)
  held = each(Tool.melt, :door, :nursery, :farm, :window, :refreeze, :hearth)

  // This has every kind of cell, and a tall screen has them all in view.
  lines = ["#######W"] + ["#"].repeat(20) + ["####O*.DFNH", "#"]
  town = city_of(lines, [grown_at(at(0, 23), 8)])
  tab = open_paused(town)
  tab.resize(390, 1300)
  wait(600ms)
  tab.tap(dock.title_of(held))
  for (column, row) in [(7, 0), (7, 23)] + List.filled_by(8, index => (index + 3, 21)) {
    tile = town.habitat.shell.tile(at(column, row))
    if building.works_on(held, tile) { continue }
    point(tab, column, row)
    name = words.place(town, at(column, row))
    expect report(tab) == name

    click(tab)
    reason = report(tab)
    expect reason != name and tab.is_visible(css(".verdict-refused"))
    if tile is :door | :nursery | :farm | :window | :hearth {
      expect reason.lower_ascii().contains("refreeze it")
    }

    tab.tap(dock.title_of(held))
    expect report(tab) == name
    tap(tab, column, row)
    expect report(tab) == reason and tab.is_visible(css(".verdict-refused"))
  }

  expect is_saved(tab, town)
}

test "a finger takes the cursor from a resting mouse, and keeps its first tap through a zoom" {
  tab = open_paused(first_city(), width: 1280, height: 800)
  tab.click("Door")
  point(tab, 3, 22)
  tap(tab, 7, 20)
  expect report(tab) == door_offer + asking
  for key in ["+", "-"] {
    tab.press(key)
    expect report(tab) == door_offer + asking
  }

  tap(tab, 7, 20)
  expect report(tab) == "A pressure door at level 7." and warmth(tab) == "28"
}
