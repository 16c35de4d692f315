import test_tabs { BrowserTab, css, wait }
import ./playing { canvas, open_saved, save_of, text }
import ./rules/city { City, Entry, city_of }
import ./rules/player
import ./rules/resident { Resident }
import ./rules/shell { Tile }
import ./rules/sketch { at, grown_at }

with test_tabs

// At tide 50, Voumi is two cells under a window. Their line goes back to Ora through a room in each
// layer, and Sevu is no relation.
pub fn nearly_there() -> City {
  lines = ["W", ".", "D", ".", ".", "#"] + ["#", "###.", "#"].repeat(5) + ["#", "#"]
  founder = grown_at(at(5, 23), 8)
  var residents = [founder, founder].list(), parent: Size = 0
  for (home, row) in [(7, 19), (6, 16), (5, 13), (4, 10), (3, 7)] {
    residents.push(Resident { ..grown_at(at(3, row), home), parent })
    parent = residents.size - 1
  }

  residents.push(Resident { ..grown_at(at(0, 2), 2), parent })
  City {
    ..city_of(lines, residents),
    beat: 392,
    warmth: 500,
    relics: [at(9, 9), at(9, 12)],
    chronicle: [Entry { tide: 3, event: :relic_found(7) }],
  }
}

// The sky just over the horizon, at the right of the view.
fn sky_blue(tab: BrowserTab) -> Int { tab.color_at(canvas(), 900.0, 400.0).b }

test "the first to reach a window ends the game, and the sky comes out" {
  set_time_limit(120s)
  tab = open_saved(save_of(nearly_there()))
  expect text(tab, ".guide h2") == "Someone is on their way"
  expect tab.color_at(canvas(), 900.0, 100.0).b == 11
  wait(8s)
  expect text(tab, ".ending h2") == "Voumi sees the stars"
  expect tab.texts(css(".line li"))
    == ["Ora 8", "Umith 7", "Talo 6", "Nimen 5", "Quelara 4", "Eshis 3", "Voumi 2"]
  expect tab.texts(css(".score dd")) == ["50", "50", "8", "1 of 3", "0 of 7"]
  expect sky_blue(tab) > 60

  // A click on the ice builds nothing.
  tab.point_at(canvas(), 150.0, 600.0)
  tab.pointer_down()
  tab.pointer_up()
  expect playing.warmth(tab) == "500"

  // Time has stood still since, and goes on when the player does.
  expect text(tab, ".tide b") == "50"
  tab.click("Keep building")
  wait(4s)
  expect text(tab, ".tide b") == "51"
  tab.click("See the ending again")
  expect tab.texts(css(".score dd"))[0] == "50"
}

test "the plain player's ending has no hearths" {
  set_time_limit(120s)
  tab = open_saved(save_of(player.won(4)))
  tab.click("See the ending again")
  expect tab.texts(css(".score div"))
    == ["Tides 82", "Your best 82", "Residents 32", "Relics 0 of 7", "Hearths 0 of 7"]
}

test "the ending counts the levels that have a lit hearth, and not the hearths" {
  var town = nearly_there()
  for index, tile in [Tile.nursery, :farm, :hearth, :hearth] {
    town.habitat = town.habitat.with_tile(at(index + 1, 0), tile)
  }

  town.habitat = town.habitat.with_tile(at(7, 7), :hearth)
  tab = open_saved(save_of(town))
  wait(3s)
  expect tab.texts(css(".score div")).last() == "Hearths 1 of 7"
}

test "the best score outlasts a slower city, and a new city has no sky yet" {
  saved = save_of(nearly_there()).replace(`{"town"`, `{"best_tide": 41, "town"`)
  tab = open_saved(saved)
  wait(3s)
  expect tab.texts(css(".score dd"))[..2] == ["50", "41"]
  tab.click("Try new ice")
  tab.click("Start over")
  expect text(tab, ".guide h2") == "Open a way to level 7"
  expect (tab.stored(:local, playing.save_key) else "").contains(`"best_tide":41`)
  tab.click("Go to level 1: Nobody yet")
  wait(2s)
  expect tab.color_at(canvas(), 900.0, 100.0).b == 11
}

test "the clock still runs if another tab takes over while the player is asked about new ice" {
  tab = open_saved(save_of(nearly_there()))
  wait(3s)
  tab.click("Try new ice")
  tab.store(:local, playing.save_key, save_of(City(1)))
  tab.click("Cancel")
  tab.click("Pause")
  wait(5s)
  expect text(tab, ".tide b") == "2"
}
