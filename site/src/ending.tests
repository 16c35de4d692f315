import random { Rng }
import test_tabs { BrowserTab, css, wait }
import ./draw/colors { Rgb }
import ./draw/reading { pixel, sight_of }
import ./playing { canvas, click, open_paused, open_saved, save_of, text }
import ./rules/cities { first_release, nearly_there }
import ./rules/city { City, Entry }
import ./rules/life
import ./rules/player
import ./rules/shell { Tile }
import ./rules/sketch { at, grown_at }

with test_tabs

// The sky just over the horizon, at the right of the view.
fn sky_blue(tab: BrowserTab) -> Int { blue_at(tab, 900, 400) }

test "the first to reach a window ends the game, and the sky comes out" {
  set_time_limit(120s)
  tab = open_saved(save_of(nearly_there()))
  expect text(tab, ".guide h2") == "Someone is on their way"
  expect blue_at(tab, 900, 100) == 11
  wait(8s)
  expect text(tab, ".ending h2") == "Voumi sees the stars"
  expect tab.texts(css(".line li"))
    == ["Ora 8", "Umith 7", "Talo 6", "Nimen 5", "Quelara 4", "Eshis 3", "Voumi 2"]
  expect tab.texts(css(".score dd")) == ["50", "50", "8", "1 of 3", "0 of 7"]
  expect sky_blue(tab) > 60

  // A click on the ice builds nothing.
  tab.point_at(canvas(), 150.0, 600.0)
  click(tab)
  expect playing.warmth(tab) == "500"

  // Time has stood still since, and goes on when the player does.
  expect text(tab, ".tide b") == "50"
  tab.click("Keep building")
  wait(4s)
  expect text(tab, ".tide b") == "51"
  tab.click("See the ending again")
  expect tab.texts(css(".score dd"))[0] == "50"
}

test "the plain player's ending has no hearths" {
  set_time_limit(120s)
  tab = open_saved(save_of(player.won(4)))
  tab.click("See the ending again")
  expect tab.texts(css(".score div"))
    == ["Tides 82", "Your best 82", "Residents 32", "Relics 0 of 7", "Hearths 0 of 7"]
}

test "the first city's ending is Ileo's, but a save that already has its stargazer keeps them" {
  set_time_limit(120s)
  tab = open_saved(save_of(player.window_city()))
  wait(4s)
  expect text(tab, ".ending h2") == "Ileo sees the stars"
  expect text(tab, ".line li") == "Nimu 8|Voen 7|Othix 6|Ilim 5|Uma 4|Quelo 3|Ileo 2"
  expect tab.texts(css(".score div"))[0] == "Tides 82"

  tab.store(:local, playing.save_key, "\{\"town\": {first_release}}")
  tab.click("Pause")
  wait(1s)
  tab.click("See the ending again")
  expect text(tab, ".ending h2") == "Zunoa sees the stars"
}

test "the ending counts the levels that have a lit hearth, and not the hearths" {
  var town = nearly_there()
  for index, tile in [Tile.nursery, :farm, :hearth, :hearth] {
    town.habitat = town.habitat.with_tile(at(index + 1, 0), tile)
  }

  town.habitat = town.habitat.with_tile(at(7, 7), :hearth)
  tab = open_saved(save_of(town))
  wait(3s)
  expect tab.texts(css(".score div")).last() == "Hearths 1 of 7"
}

test "the best score outlasts a slower city, and a new city has no sky yet" {
  saved = save_of(nearly_there()).replace(`{"town"`, `{"best_tide": 41, "town"`)
  tab = open_saved(saved)
  wait(3s)
  expect tab.texts(css(".score dd"))[..2] == ["50", "41"]
  tab.click("Try new ice")
  tab.click("Start over")
  expect text(tab, ".guide h2") == "Open a way to level 7"
  expect (tab.stored(:local, playing.save_key) else "").contains(`"best_tide":41`)
  tab.click("Go to level 1: Nobody yet")
  wait(2s)
  expect blue_at(tab, 900, 100) == 11
}

test "the clock still runs if another tab takes over while the player is asked about new ice" {
  tab = open_saved(save_of(nearly_there()))
  wait(3s)
  tab.click("Try new ice")
  tab.store(:local, playing.save_key, save_of(City(1)))
  tab.click("Cancel")
  tab.click("Pause")
  wait(5s)
  expect text(tab, ".tide b") == "2"
}

fn canvas_size(tab: BrowserTab) -> (Int, Int) {
  box = tab.bounding_box(canvas())
  (box.width.to_int_clamped(), box.height.to_int_clamped())
}

fn blue_at(tab: BrowserTab, x: Int, y: Int) -> Int { pixel(tab, F64(x), F64(y)).2 }

fn is_like(seen: Rgb, wanted: Rgb) -> Bool {
  (seen.0 - wanted.0).abs() + (seen.1 - wanted.1).abs() + (seen.2 - wanted.2).abs() < 30
}

fn has_color(tab: BrowserTab, x: Int, y: Int, wanted: Rgb) -> Bool {
  is_like(pixel(tab, F64(x), F64(y)), wanted)
}

// How far down the canvas the pale top of the ice is. One pale pixel may be just a star.
fn horizon(tab: BrowserTab, width: Int, height: Int) -> Int? {
  for y in 0..height {
    across = [3, 4, 5, 6, 7].map(tenths => pixel(tab, F64(width * tenths / 10), F64(y)))
    if across.count(((red, _, blue)) => blue > 200 and red < 190) > 1 { return y }
  }

  none
}

// Looks for the night sky, and under it for someone from level 2 in a window's brass dome. This
// reads only the canvas, so it doesn't depend on where the view is meant to be.
fn shows_stargazing(tab: BrowserTab) -> Bool {
  (width, height) = canvas_size(tab)
  ground = horizon(tab, width, height) else return false
  if ground < 40 or ground > height - 15 or blue_at(tab, width / 2, 5) < 20 { return false }
  for y in ground - 6..ground + 12 by 2 {
    for x in 10..width - 10 by 3 {
      if not has_color(tab, x, y, colors.level_two_body) { continue }
      if any up in 1..20 { has_color(tab, x, y - up, colors.brass) } { return true }
    }
  }

  false
}

// Starts a new city, and looks over the foot of the canvas for the three founders' bodies, a
// nursery's shell and a farm's stalks.
fn new_ice_shows_founders(tab: BrowserTab) -> Bool {
  tab.click("Try new ice")
  tab.click("Start over")
  tab.press("p")
  wait(2s)
  (width, height) = canvas_size(tab)
  var founders = 0, last_body = -100, has_nursery = false, has_farm = false
  for x in max(width / 2 - 150, 0)..width / 2 + 150 by 4 {
    for y in max(height - 260, 0)..height by 3 {
      seen = pixel(tab, F64(x), F64(y))
      if is_like(seen, colors.nursery_cup) { has_nursery = true }
      if is_like(seen, (55, 196, 140)) { has_farm = true }
      if seen != colors.founder_body { continue }
      if x - last_body > 20 { founders += 1 }
      last_body = x
    }
  }

  founders == 3 and has_nursery and has_farm
}

fn zoom(tab: BrowserTab, key: Str) {
  for _ in 0..5 { tab.press(key) }
}

fn pinch_out(tab: BrowserTab) {
  tab.finger_down(canvas(), 40.0, 60.0)
  tab.finger_down(canvas(), 280.0, 60.0, finger: 2)
  tab.finger_move(canvas(), 80.0, 60.0, finger: 2)
  tab.finger_up(finger: 2)
  tab.finger_up()
}

test "after a zoom, the ending rests on the stars and the window, and so it does when seen again" {
  set_time_limit(120s)
  tab = open_paused(player.window_city(), width: 1280, height: 800)
  zoom(tab, "-")
  tab.press("p")
  wait(9s)
  expect shows_stargazing(tab)
  for key in ["-", "+"] {
    tab.click("Keep building")
    zoom(tab, key)
    wait(3s)
    tab.click("See the ending again")
    wait(4s)
    expect shows_stargazing(tab)
  }
}

test "after a pinch on a phone, the ending rests on the stars and the window, either way up" {
  set_time_limit(120s)
  tab = open_paused(player.window_city(), width: 390, height: 844)
  pinch_out(tab)
  tab.press("p")
  wait(9s)
  expect shows_stargazing(tab)
  tab.resize(844, 390)
  wait(2s)
  expect shows_stargazing(tab)

  // The player can still look away.
  tab.scroll_by(canvas(), 0.0, 600.0)
  wait(2s)
  expect not shows_stargazing(tab)
}

test "once the player has looked away, turning the phone doesn't bring the sky back" {
  set_time_limit(120s)
  tab = open_paused(player.won(4), width: 390, height: 844)
  tab.click("See the ending again")
  wait(6s)
  expect shows_stargazing(tab)
  tab.scroll_by(canvas(), 0.0, 600.0)
  tab.resize(844, 390)
  wait(2s)
  expect not shows_stargazing(tab)
}

test "an ending that's over lets go of the view, and glides back to the sky when it's seen again" {
  set_time_limit(120s)
  tab = open_paused(player.won(4), width: 390, height: 844)
  tab.click("See the ending again")
  wait(6s)
  tab.click("Keep building")
  tab.resize(844, 390)
  wait(2s)
  tab.click("See the ending again")
  wait(1s)
  (width, height) = canvas_size(tab)
  on_the_way = horizon(tab, width, height)
  wait(5s)
  expect shows_stargazing(tab) and horizon(tab, width, height) != on_the_way
}

test "after a zoom during the ending, new ice opens on the sea and the founders" {
  set_time_limit(120s)
  tab = open_paused(player.window_city(), width: 1280, height: 800)
  tab.press("p")
  wait(9s)
  expect shows_stargazing(tab)
  zoom(tab, "-")
  expect new_ice_shows_founders(tab)
}

// The last of these may leave the view still on its way.
fn move_view_at_random(tab: BrowserTab, edit rng: Rng) {
  for _ in 0..4 {
    match rng.below(5) {
      0 => zoom(tab, "-")
      1 => zoom(tab, "+")
      2 => pinch_out(tab)
      3 => tab.scroll_by(canvas(), F64(rng.between(-900, 900)), F64(rng.between(-2000, 2000)))
      else => if tab.is_visible("Carry the news down") { tab.click("Carry the news down") }
    }
  }
}

test "on any screen, however the view was left, each ending and then new ice come into view" {
  set_time_limit(120s)
  (width, height) = each((1280, 800), (390, 844), (320, 568), (667, 375), (568, 320))
  var rng = random.new(width)
  tab = open_paused(player.window_city(), width: width, height: height)
  move_view_at_random(tab, edit rng)
  tab.press("p")
  wait(9s)
  expect shows_stargazing(tab)

  // Meanwhile the stargazer is free to swim off.
  tab.click("Keep building")
  wait(10s)
  move_view_at_random(tab, edit rng)
  tab.click("See the ending again")
  wait(4s)
  expect shows_stargazing(tab)

  move_view_at_random(tab, edit rng)
  expect new_ice_shows_founders(tab)
}

// Voumi has seen the stars, and swum four rows down. Nobody else hatched at level 2.
fn long_after() -> City {
  var town = nearly_there()
  while town.habitat.residents[7].at != at(0, 4) { life.advance(edit town) }
  town
}

test "an ending that's seen again shows the stargazer in the window, wherever they've swum to" {
  set_time_limit(120s)
  tab = open_paused(long_after())
  tab.click("See the ending again")
  wait(6s)
  expect shows_stargazing(tab)
}

test "if the window has gone, an ending that's seen again still shows the sky and the stargazer" {
  set_time_limit(120s)
  var town = long_after()
  town.habitat = town.habitat.with_tile(at(0, 0), :ice)
  tab = open_paused(town, width: each(375, 667), height: 375)
  tab.click("See the ending again")
  wait(6s)
  (width, height) = canvas_size(tab)
  ground = horizon(tab, width, height) else panic("there's no ice")
  expect ground > 25 and blue_at(tab, width / 2, 5) >= 20
  expect any x in 0..width / 4 {
    any y in ground..height { has_color(tab, 2 * x, y, colors.level_two_body) }
  }
}

// The founders' nursery and the dark of the deep water are where a view from the sea has them.
fn rests_at_the_sea(tab: BrowserTab) -> Bool {
  sight = sight_of(tab)
  (_, green, _) = sight.color(at(0, 23), 0.0, 65.0)
  is_like(sight.color(at(6, 21), 0.0, 19.0), colors.nursery_cup) and green < 80
}

test "carrying the news down takes the view to the sea and leaves it there, and the ending goes on" {
  set_time_limit(120s)
  tab = open_paused(player.won(4), width: 1280, height: 800)
  tab.click("See the ending again")
  wait(6s)
  expect shows_stargazing(tab) and not rests_at_the_sea(tab)
  tab.click("Carry the news down")
  for time in [10s, 3s] {
    wait(time)
    expect rests_at_the_sea(tab)
  }

  expect text(tab, ".ending h2") == "Ileo sees the stars" and text(tab, ".tide b") == "82"
}

// The columns whose dome has someone from level 2 in it. The whole width of the ice is in view.
fn domes_in_use(tab: BrowserTab) -> List<Int> {
  (width, height) = canvas_size(tab)
  ground = horizon(tab, width, height) else panic("there's no ice")
  [4, 5, 6].filter(column => {
    x = playing.spot(tab, column, 0).x.to_int_clamped()
    any y in ground - 10..ground + 4 { has_color(tab, x, y, colors.level_two_body) }
  })
}

test "an ending that's seen again has the stargazer in the nearest window, or the leftmost of two" {
  set_time_limit(120s)
  var town = player.won(4)
  while town.beat < 655 { life.advance(edit town) }
  ileo = town.habitat.stargazer else panic("nobody saw the stars")
  expect town.habitat.residents[ileo].at == at(5, 1)
  town.habitat = town.habitat.with_tile(at(4, 0), :window).with_tile(at(6, 0), :window)
  is_refrozen = each(false, true)
  if is_refrozen { town.habitat = town.habitat.with_tile(at(5, 0), :ice) }
  tab = open_paused(town, width: 1280, height: 800)
  tab.click("See the ending again")
  wait(6s)
  expect domes_in_use(tab) == [if is_refrozen { 4 } else { 5 }]
}
