// What's shown beside the canvas: the next goal, the ladder of generations and the chronicle.
import icons { Icon }
import widgets/dialog
import ./draw/brush { hue_of }
import ./game
import ./rules/city { Generation }
import ./rules/goal
import ./rules/hearth
import ./rules/wish
import ./story
import ./viewport
import ./words

const most_dots = 16

pub view Guide() {
  live next = goal.next_goal(game.town)
  live unlit = goal.hearth_to_suggest(game.town, @next)

  <section class="guide" aria-label="Next goal" aria-live="polite">
    <h2>{story.goal_title(@next)}</h2>
    <p>
      {story.advice(@next)}
      if @unlit is some(level) { " {story.hearth_advice(level)}" }
    </p>
    if @next == :done {
      <button class="link" on.click={game.show_ending(true)}>"See the ending again"</button>
    }
  </section>
}

pub view Ladder() {
  live lit = hearth.lit_levels(game.town.habitat.shell)

  <section class="ladder">
    <h2>"The ladder"</h2>
    <ol>
      for generation in game.town.generations() key generation.level {
        <li><Rung generation={generation} is_lit={@lit.has(generation.level)}/></li>
      }
    </ol>
  </section>
}

// Each dot is a resident, or a place at the table that's still free.
view Rung(generation: Generation, is_lit: Bool) {
  live wanted = wish.wish_of(generation.level)

  <button
    class="rung plain"
    class.unsettled={generation.size() == 0}
    style.--hue={hue_of(generation.level)}
    aria-label="Go to level {generation.level}: {story.census(generation)}"
    aria-description={@wanted.map(it => story.wish_and_hearth(it, is_lit))}
    on.click={
      game.cover(none)
      viewport.visit_layer(generation.level)
    }
  >
    <b>{generation.level}</b>
    <span class="census">{story.census(generation)}</span>
    <span class="dots">
      for seat in 0..min(max(generation.size(), generation.food), most_dots) {
        <i
          class.grown={seat < generation.grown}
          class.young={generation.grown <= seat < generation.size()}
        ></i>
      }
    </span>
    if @wanted is some(wanted) {
      <span class="wish"><em>{words.wish_name(wanted)}</em>": {words.what_it_takes(wanted)}"</span>
      <span class="hearth" class.lit={is_lit}>
        <Icon name={if is_lit { icons.flame_kindling } else { icons.circle_dashed }}/>
        if is_lit { "Lit" } else { "Unlit" }
      </span>
    }
  </button>
}

pub view Chronicle() {
  <section class="chronicle">
    <h2>"Chronicle"</h2>
    <ol>
      for index, entry in reverse game.town.chronicle key index {
        <li><small>"Tide {entry.tide}"</small>{story.telling(game.town, entry.event)}</li>
      }
      <li><small>"Tide 1"</small>"Three founders wonder what the ice is holding up."</li>
    </ol>
  </section>
}

// A small screen has no room for these beside the canvas.
pub view RecordsSheet(on.close) {
  <dialog.Sheet side={:bottom} aria-label="Ladder and chronicle" on.close={on.close()}>
    <Ladder/>
    <Chronicle/>
    <footer><button class="primary" on.click={on.close()}>"Back to the ice"</button></footer>
  </dialog.Sheet>
}
