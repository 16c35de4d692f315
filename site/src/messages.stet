// The sentences for the line over the tools: what a cut would do, and what came of Take back.
import ./preview { Lighting, Offer, Preview, Shift, Verdict }
import ./rules/building { Tool }
import ./rules/city { City }
import ./rules/grid { Cell, Level }
import ./rules/habitat { Danger }
import ./rules/last_cut { Cut, Refusal }
import ./rules/shell { Fault, Tile }
import ./words

pub data Message { verdict: Verdict, sentence: Text, is_warning: Bool = false }

// The preview has to be of this very city.
pub fn of_preview(town: City, shown: Preview) -> Message {
  sentence: Text = match shown.finding {
    :only_looking => words.place_and_people(town, shown.cell)
    :only_pointing => words.place(town, shown.cell)
    :wrong_tile(tool) => wrong_tile_sentence(tool, town.habitat.shell.tile(shown.cell))
    :out_of_reach => "No grown resident can get there yet."
    :fault(fault) => fault_sentence(fault)
    :danger(danger) => harm_sentence(town, danger)
    :offer(offer) => offer_sentences(town, shown, offer)
  }

  Message { verdict: shown.verdict, sentence, is_warning: shown.warns() }
}

pub fn of_first_tap(town: City, shown: Preview) -> Message {
  var message = of_preview(town, shown)
  if shown.verdict == :allowed { message.sentence.add(" Tap again to confirm.") }
  message
}

pub fn taken_back(cut: Cut) -> Message {
  refund = if cut.paid > 0 { ", and its {cut.paid} warmth" } else { "" }
  Message { verdict: :allowed, sentence: "Took back the last cut{refund}." }
}

pub fn not_taken_back(refusal: Refusal) -> Message {
  match refusal {
    :no_cut => Message { verdict: :neutral, sentence: "There’s no cut to take back." }
    :found_relic => Message {
      verdict: :refused,
      sentence: "A cut that found a relic can’t be taken back.",
    }
  }
}

pub fn unsafe_to_take_back(town: City, danger: Danger) -> Message {
  harm = harm_sentence(town, danger)
  Message { verdict: :refused, sentence: "The last cut can’t be taken back now. {harm}" }
}

fn offer_sentences(town: City, shown: Preview, offer: Offer) -> Text {
  cost = shown.cost else panic("every offer has a price")
  var said = "{deed(town, offer, shown.cell)}, {price(cost)}."
  if offer.reward > 0 { said.add(" A relic here will give {offer.reward}.") }
  if shown.shifts.first() is some(first) {
    said.add(" {shift_sentence(town, shown.shifts, first)}")
  }

  if not offer.needs.is_empty() {
    said.add(" To be lit, it would need {words.list_of(offer.needs)}.")
  }

  for short in shown.shortages {
    said.add(" Level {short.level} would have food for {short.food} of its {short.mouths}.")
  }

  for lighting in shown.lightings { said.add(" {lighting_sentence(lighting)}") }
  if shown.verdict == :costly { said.add(" You need {cost - town.warmth} more.") }
  said
}

fn deed(town: City, offer: Offer, cell: Cell) -> Text {
  level = offer.level
  match offer.tool {
    :melt if town.habitat.shell.tile(cell) == :door => "Take out this door"
    :melt => "Melt a chamber at level {level}"
    :door => "Fit a pressure door at level {level}"
    :nursery => "Fit a nursery at level {level}"
    :farm => "Plant a farm that feeds {town.yield_at(cell)} at level {level}"
    :window => "Open a window on whatever is above"
    :refreeze => "Let this freeze solid"
    :hearth => "Fit a hearth at level {level}"
  }
}

fn price(cost: Size) -> Text {
  if cost == 0 { "for nothing" } else { "for {cost} warmth" }
}

fn shift_sentence(town: City, shifts: [Shift], first: Shift) -> Text {
  chambers = shifts.size.with_noun("other chamber", "other chambers")
  is_bearable = town.habitat.residents.any(one => one.tolerates(first.level))
  warning = if is_bearable { "" } else { ", which nobody can bear yet" }
  "{chambers} would go from level {town.habitat.shell.level(first.cell)} to {first.level}{warning}."
}

fn lighting_sentence(lighting: Lighting) -> Text {
  "Level {lighting.level} would have {if lighting.is_lit { "a" } else { "no" }} lit hearth."
}

table wrong_tile_sentence(tool: Tool, tile: Tile) -> Str {
  :melt     | :sea     => "The open sea has no ice to melt."
  :refreeze | :sea     => "The open sea can’t be frozen."
  _         | :sea     => "Nothing can be fitted in the open sea. Build in the ice, or in a chamber."
  :refreeze | :stone   => "Stone is solid already, so there’s nothing to refreeze."
  _         | :stone   => "Stone can’t be melted or built in. Go around it."
  :refreeze | :salt    => "Salt is solid already, so there’s nothing to refreeze."
  _         | :salt    => "Salt can’t be melted or built in. Build beside it."
  _         | :ice     => "This ice is solid already, so there’s nothing to refreeze."
  _         | :hollow  => "This chamber is melted already."
  :door     | :door    => "There’s a door here already. To clear it, melt it or refreeze it."
  _         | :door    => "A door is in the way. Melt it or refreeze it first."
  :nursery  | :nursery => "There’s a nursery here already. To clear it, refreeze it."
  _         | :nursery => "A nursery is in the way. Refreeze it first."
  :farm     | :farm    => "There’s a farm here already. To clear it, refreeze it."
  _         | :farm    => "A farm is in the way. Refreeze it first."
  :window   | :window  => "There’s a window here already. To clear it, refreeze it."
  _         | :window  => "A window is in the way. Refreeze it first."
  :hearth   | :hearth  => "There’s a hearth here already. To clear it, refreeze it."
  _         | :hearth  => "A hearth is in the way. Refreeze it first."
}

table fault_sentence(fault: Fault) -> Str {
  :sea_would_burst  => "The sea would burst into a higher layer. Put a pressure door between them."
  :would_cave_in(_) => "A neighborhood that spans three layers would cave in. Use a pressure door."
  :window_too_deep  => "A window has to be in the very top row."
}

fn harm_sentence(town: City, danger: Danger) -> Text {
  match danger {
    :frozen_in(who) => "{words.mention(town, who)} would be frozen in."
    :nest_lost(who) => "{words.mention(town, who)} needs this nursery."
    :wrong_pressure(who, level) => pressure_sentence(town, who, level)
  }
}

fn pressure_sentence(town: City, who: Size, level: Level) -> Text {
  range = words.range_of(town.habitat.residents[who])
  "This would put {words.mention(town, who)} at level {level}, and they can only bear {range}."
}
