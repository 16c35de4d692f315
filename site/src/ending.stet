// What's shown once somebody has looked through the window.
import ./draw/brush { hue_of }
import ./game
import ./rules/grid
import ./rules/hearth
import ./rules/spotlight { Stargazing }
import ./rules/wish { Wish }
import ./viewport
import ./words

pub view Ending(stargazing: Stargazing, on.start_over) {
  live town = game.town
  live line = @town.habitat.line_of(stargazing.who)
  live founder = words.name_of(@town, @line[0])

  task look_up { viewport.visit_sky(stargazing.lookout) }

  // The view stays on the sky if the phone is turned, unless the player has moved it since.
  task keep_looking_up {
    restart on viewport.size

    viewport.return_to(:sky(stargazing.lookout))
  }

  <section class="ending" aria-label="The ending">
    <h2 tabindex="-1" autofocus>"{words.name_of(@town, stargazing.who)} sees the stars"</h2>
    <p>
      "There is no more ice. There is another ocean, with no roof at all, and it’s full of lights. "
      "{@founder} can never come up to see it, so each generation will tell the one below."
    </p>
    <ol class="line" aria-label="The line from the founder">
      for who in @line {
        home = @town.habitat.residents[who].home
        <li style.--hue={hue_of(home)}>"{words.name_of(@town, who)} "<b>{home}</b></li>
      }
    </ol>
    <dl class="score">
      if @town.tide_of_stars() is some(tide) {
        <div><dt>"Tides"</dt><dd>{tide}</dd></div>
        <div><dt>"Your best"</dt><dd>{game.best_tide else tide}</dd></div>
      }
      <div><dt>"Residents"</dt><dd>{@town.habitat.residents.size}</dd></div>
      <div>
        <dt>"Relics"</dt>
        <dd>"{@town.relics_found()} of {@town.relics_found() + @town.relics.size}"</dd>
      </div>
      <div>
        <dt>"Hearths"</dt>
        <dd>"{hearth.lit_levels(@town.habitat.shell).size} of {Wish.all.size}"</dd>
      </div>
    </dl>
    <div class="choices">
      <button class="primary" on.click={viewport.visit_layer(grid.sea_level, time: 9s)}>
        "Carry the news down"
      </button>
      <button on.click={game.show_ending(false)}>"Keep building"</button>
      <button on.click={on.start_over()}>"Try new ice"</button>
    </div>
  </section>
}
