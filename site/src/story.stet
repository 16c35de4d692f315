// What the page says about the city's progress.
import ./rules/city { City, Event, Generation }
import ./rules/goal { Goal }
import ./rules/grid { Level }
import ./rules/wish { Wish }
import ./words

pub fn goal_title(next: Goal) -> Text {
  match next {
    :open_way(level) => "Open a way to level {level}"
    :fit_nursery(level) => "Fit a nursery at level {level}"
    :fit_farm(level) => "Plant a farm at level {level}"
    :await_parent(level) => "A parent is coming to level {level}"
    :raise_young(level) => "Level {level} is growing up"
    :fit_window => "Open the first window"
    :await_stargazer => "Someone is on their way"
    :done => "The city has seen the stars"
  }
}

pub table advice(next: Goal) -> Str {
  :open_way(7)     => "Nobody here has ever seen the sky. Fit a door just over the dashed line, and melt a chamber beyond it."
  :open_way(_)     => "Melt up to the next dashed line, fit a door just over it, and melt a chamber beyond. Drag to see higher."
  :fit_nursery(_)  => "Parents choose the highest one they can reach, and whoever hatches there can go a level higher."
  :fit_farm(_)     => "Nobody lays an egg until there’s food for it at the nursery’s level."
  :await_parent(_) => "Meanwhile, more farms make more residents, and each one who’s grown and fed gives warmth."
  :raise_young(_)  => "While you wait, you could melt out a glinting relic, or plant farms beside green salt."
  :fit_window      => "Fit a door into layer 1, and melt toward the very top row. A window costs 300 warmth, plus the melting."
  :await_stargazer => "The whole city is waiting to hear what they see."
  :done            => "Keep building for as long as you like."
}

// This follows the advice, and has to be short enough for both to show on a phone.
pub fn hearth_advice(level: Level) -> Text { "Try lighting a hearth at level {level}, too." }

pub fn telling(town: City, event: Event) -> Text {
  match event {
    :first_hatched(who, level) => {
      "{words.name_of(town, who)} is the first to hatch at level {level}. {first_impression(level)}"
    }
    :relic_found(layer) => "A relic: {relic_tale(layer)}"
    :stars_seen(who) => "{words.name_of(town, who)} looks through the window, and sees the stars."
    :hearth_lit(level) => "A hearth is lit at level {level}. {hearth_tale(level)}"
  }
}

table first_impression(level: Level) -> Str {
  8    => "A founder’s child."
  7    => "The elders say that the water up there tastes thin."
  6    => "They ask what the ice is for."
  5    => "They will never swim in the sea."
  4    => "To them, the ocean is a story."
  3    => "They say that the ice is getting paler."
  2    => "They keep looking up."
  else => "They have never known the dark."
}

table relic_tale(layer: Level) -> Str {
  7    => "a pebble with a burnt skin. Nothing down here burns."
  6    => "a lump of iron, at the bottom of a long, straight scar."
  5    => "a bubble with no water in it at all."
  4    => "a thin sheet of dust. It settled from above."
  3    => "a bead of glass, which bends a faint light."
  2    => "a scrap of gold foil, folded by somebody."
  else => "a small wheel, and a plate with a map of eight worlds."
}

table hearth_tale(level: Level) -> Str {
  7    => "In the square, people linger for no reason at all."
  6    => "The street has two ends, and soon each has gossip about the other."
  5    => "The salt garden glitters, and supper tastes of the sea."
  4    => "Warm water climbs the tower, and the children ride it to the top."
  3    => "One lullaby does for both cradles."
  2    => "The great hall is so wide that a song comes back."
  else => "If anyone is out there, they can see a light in the window."
}

// What a screen reader says of a rung, after its label.
pub fn wish_and_hearth(wanted: Wish, is_lit: Bool) -> Text {
  state = if is_lit { "It has a lit hearth." } else { "It has no lit hearth." }
  "Its wish is {words.wish_name(wanted)}: {words.what_it_takes(wanted)}. {state}"
}

// As in "3 grown, 1 young, food for 6".
pub fn census(generation: Generation) -> Text {
  var parts = List<Text>()
  if generation.grown > 0 { parts.push("{generation.grown} grown") }
  if generation.young > 0 { parts.push("{generation.young} young") }
  if parts.is_empty() and generation.food == 0 { return "Nobody yet" }
  parts.push(if generation.food == 0 { "no food" } else { "food for {generation.food}" })
  parts.join(", ")
}

expect census(Generation { level: 5 }) == "Nobody yet"
expect census(Generation { level: 5, food: 2 }) == "food for 2"
expect census(Generation { level: 5, grown: 3, young: 1 }) == "3 grown, 1 young, no food"
