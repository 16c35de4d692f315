import test_tabs { css, wait }
import ./playing { open_game, open_saved, point, report, save_key, save_of, text, use, warmth }
import ./rules/cities { nearly_square_city, nearly_there }
import ./rules/player
import ./rules/resident { Resident }
import ./rules/sketch { at }

with test_tabs

test "the city is still there after a reload" {
  tab = open_game()
  wait(4s)
  use(tab, "Door", 7, 20)
  tab.reload()
  wait(600ms)
  point(tab, 7, 20)
  tab.press("7")
  expect report(tab).starts_with("A pressure door at level 7.")
  expect warmth(tab) == "31" and text(tab, ".tide b") == "2"
}

test "a level's first lit hearth is told once, and it's still lit after a reload" {
  set_time_limit(120s)
  tab = open_saved(save_of(nearly_square_city()))
  tab.click("Pause")
  news = "A hearth is lit at level 7. In the square, people linger for no reason at all."
  use(tab, "Melt", 10, 18)
  expect tab.has_text(css(".toast"), news)
  for (tool, state) in [
    ("Look", "A lit hearth"), ("Door", "A cold hearth"), ("Melt", "A lit hearth"),
  ] {
    tab.reload()
    tab.click("Pause")
    wait(600ms)
    use(tab, tool, 10, 19)
    point(tab, 9, 19)
    expect report(tab).starts_with(state) and tab.count(css(".toast")) == 0
    expect tab.texts(css(".chronicle li")).filter(line => line.contains("hearth"))
      == ["Tide 1 {news}"]
  }
}

const unreadable_notice = "Your saved city can’t be read"

test "a saved city that breaks a rule isn't loaded, and only gives way to a new one after a yes" {
  set_time_limit(120s)
  rich = save_of(City { ..City(first_seed), warmth: 77 })
  expect warmth(open_saved(rich)) == "77"

  // This puts founders who hatched at level 3 in the sea.
  broken = rich.replace(`"home":8`, `"home":3`)
  tab = open_saved(broken)
  expect warmth(tab) == "40"
  wait(5s)
  expect tab.stored(:local, save_key) == broken and tab.is_visible(unreadable_notice)
  tab.click("Give it up")
  tab.click("Cancel")
  expect tab.stored(:local, save_key) == broken and tab.is_visible(unreadable_notice)

  tab.click("Give it up")
  tab.click("Start over")
  use(tab, "Melt", 6, 22)
  tab.reload()
  expect warmth(tab) == "38" and not tab.is_visible(unreadable_notice)
}

test "a save loads if its stargazer was born in layer 3, and can't be read if it's layer 4" {
  set_time_limit(120s)
  (row, is_readable) = each((8, true), (9, false))
  won = player.won(4)
  ileo = won.habitat.residents[won.habitat.stargazer else panic("nobody saw the stars")]
  expect ileo.birthplace == at(5, 4)
  moved = Resident { ..ileo, birthplace: at(5, row) }
  changed = save_of(won).replace(json.encode(ileo), json.encode(moved))
  expect changed != save_of(won)
  tab = open_saved(changed)
  expect tab.is_visible(unreadable_notice) == not is_readable
  expect (text(tab, ".guide h2") == "The city has seen the stars") == is_readable
}

test "a saved city with over a trillion warmth or beats can't be read, and is left as it is" {
  set_time_limit(120s)
  (first, too_many) = (City(first_seed), 1_000_000_000_001)
  damaged = save_of(each(City { ..first, warmth: too_many }, City { ..first, beat: too_many }))
  tab = open_saved(damaged)
  wait(5s)
  expect tab.is_visible(unreadable_notice) and tab.stored(:local, save_key) == damaged
}

test "a saved city with a trillion warmth and beats loads, and plays on through tides and cuts" {
  set_time_limit(120s)
  most = 1_000_000_000_000
  richest = save_of(City { ..City(first_seed), warmth: most, beat: most })
  tab = open_saved(richest.replace(`{"town"`, `{"best_tide": 41, "town"`))
  expect warmth(tab) == "1000000000000" and text(tab, ".tide b") == "125000000001"
  wait(8s)
  use(tab, "Melt", 6, 22)
  expect warmth(tab) == "1000000000004" and text(tab, ".tide b") == "125000000003"
  expect not tab.is_visible(unreadable_notice)
  expect (tab.stored(:local, save_key) else "").contains(`"best_tide":41`)

  // What's been saved since is over the limit.
  tab.reload()
  expect tab.is_visible(unreadable_notice)
}

// The save with the first number under this name changed, or with the first in its list.
fn with_number(saved_text: Str, name: Str, number: Int) -> Text {
  named = saved_text.find_bytes("\"{name}\":") else panic("the save has no {name}")
  digits = ascii_set("0123456789")
  start = named + (saved_text.bytes[named..].find_in(digits) else panic("{name} has no number"))
  "{saved_text[..start]}{number}{saved_text[saved_text.bytes.skip(start, digits)..]}"
}

test "a save with any kind of number at its largest either can't be read, or plays on" {
  set_time_limit(120s)
  var lived = City { ..City(first_seed), beat: 6 }
  for event in [city.Event.first_hatched(0, 8), :relic_found(7), :stars_seen(0), :hearth_lit(7)] {
    lived.record(event)
  }

  whole = save_of(lived).replace(`{"town"`, `{"best_tide": 41, "town"`)

  // The habitat's numbers have claims of their own, which rules/city.tests tries.
  name = each(
    "best_tide",
    "seed",
    "relics",
    "warmth",
    "beat",
    "tide",
    "first_hatched",
    "relic_found",
    "stars_seen",
    "hearth_lit",
  )
  damaged = with_number(whole, name, 1 << 56)
  tab = open_saved(damaged)
  wait(2s)
  if tab.is_visible(unreadable_notice) {
    expect tab.stored(:local, save_key) == damaged
  } else {
    expect text(tab, ".tide b") == "2" and warmth(tab) == "43"
  }
}

test "the notice of an unreadable city stays through Escape, and trying again loads a mended one" {
  tab = open_saved("damaged")
  for _ in 0..3 { tab.press("escape") }
  expect tab.is_visible(unreadable_notice)
  tab.store(:local, save_key, save_of(City { ..City(first_seed), warmth: 77 }), is_heard: false)
  tab.click("Try again")
  wait(600ms)
  expect warmth(tab) == "77" and not tab.is_visible(unreadable_notice)
}

test "an unreadable city can be given up even if the browser's storage is full" {
  tab = open_saved("damaged")
  tab.set_storage_full(true)
  tab.click("Give it up")
  tab.click("Start over")
  use(tab, "Melt", 6, 22)
  tab.set_storage_full(false)
  use(tab, "Melt", 5, 22)
  tab.reload()
  expect warmth(tab) == "36"
}

test "a second tab follows the first, and pauses so as not to save over it" {
  first = open_game()
  second = open_game()
  use(first, "Melt", 6, 22)
  wait(500ms)
  expect warmth(second) == "38" and second.is_visible("Paused. You can still build.")
  use(second, "Melt", 5, 22)
  wait(500ms)
  expect warmth(first) == "36" and first.is_visible("Paused. You can still build.")
}

test "a tab that was frozen while another played on shows the newer city when it wakes" {
  tab = open_game()
  tab.hide()
  tab.store(:local, save_key, save_of(City { ..City(first_seed), warmth: 777 }), is_heard: false)
  tab.show()
  wait(600ms)
  expect warmth(tab) == "777" and tab.is_visible("Paused. You can still build.")
  wait(5s)
  tab.reload()
  expect warmth(tab) == "777"
}

// Everything that makes a tab save, apart from starting over.
type Occasion = cut | tide | stars

test "whatever a tab does, it leaves a save that it hadn't heard of as it is" {
  occasion = each(Occasion.cut, :tide, :stars)
  tab = open_saved(save_of(if occasion == :stars { nearly_there() } else { City(first_seed) }))
  theirs = save_of(City { ..City(first_seed), warmth: 777 })
  tab.store(:local, save_key, theirs, is_heard: false)
  if occasion == :cut { use(tab, "Melt", 6, 22) } else { wait(5s) }
  expect tab.stored(:local, save_key) == theirs and warmth(tab) == "777"
}

test "whatever a tab does, it leaves another tab's save as it is if it can't read it" {
  set_time_limit(120s)
  (occasion, is_heard) = each(
    (Occasion.tide, true),
    (Occasion.cut, false),
    (Occasion.tide, false),
    (Occasion.stars, false),
  )
  tab = open_saved(save_of(if occasion == :stars { nearly_there() } else { City(first_seed) }))
  theirs = `{"town": {"from": "a newer version"}}`
  tab.store(:local, save_key, theirs, is_heard: is_heard)
  if occasion == :cut { use(tab, "Melt", 6, 22) } else { wait(5s) }
  expect tab.stored(:local, save_key) == theirs and tab.is_visible(unreadable_notice)

  // Nothing goes on that couldn't be saved.
  tide = text(tab, ".tide b")
  wait(5s)
  expect text(tab, ".tide b") == tide
}

test "starting over keeps a best score that the tab hadn't heard of" {
  tab = open_game()
  tab.click("New city")
  theirs = save_of(City { ..City(first_seed), warmth: 777 })
  tab.store(
    :local,
    save_key,
    theirs.replace(`{"town"`, `{"best_tide": 41, "town"`),
    is_heard: false,
  )
  tab.click("Start over")
  tab.reload()
  expect warmth(tab) == "40" and (tab.stored(:local, save_key) else "").contains(`"best_tide":41`)
}

test "while the browser's storage is full the city goes on, and it's saved once there's room" {
  tab = open_game()
  tab.click("Pause")
  use(tab, "Melt", 6, 22)
  tab.set_storage_full(true)
  use(tab, "Melt", 5, 22)
  use(tab, "Melt", 4, 22)
  tab.set_storage_full(false)
  use(tab, "Melt", 3, 22)
  tab.reload()
  expect warmth(tab) == "32"
}

test "starting over asks first" {
  tab = open_game()
  use(tab, "Door", 7, 20)
  tab.click("New city")
  wait(5s)
  tab.click("Cancel")
  expect warmth(tab) == "28"
  tab.click("New city")
  tab.click("Start over")
  expect warmth(tab) == "40"
  tab.reload()
  expect warmth(tab) == "40"
}
