import widgets/dialog
import widgets/shortcuts
import ./commands

pub view Help(on.close) {
  <dialog.Dialog class="help" aria-label="How to play" on.close={on.close()}>
    <h2 tabindex="-1" autofocus>"How to play"</h2>
    <p>
      "Nobody in this ocean has ever seen the sky. Build a ladder of neighborhoods up through the "
      "ice, until someone born near the top can look through a window."
    </p>
    <dl class="lessons">
      <Lesson title="Pressure">
        "Chambers that share a side have one pressure: the number of the highest layer that they "
        "reach. A door keeps two pressures apart. A neighborhood can span two layers at most. "
        "The pale pockets are free rooms, but mind their pressure before you break in."
      </Lesson>
      <Lesson title="Generations">
        "People can go one level up from where they hatched, and two down: hatch at 5, live from 4 "
        "to 7. An egg can bear no change. A cut that would endanger anyone is refused."
      </Lesson>
      <Lesson title="Nurseries and farms">
        "Parents choose the highest nursery they can reach, and lay once the farms at its level "
        "have food to spare. So fill a level before you build above it, if you want it full. "
        "A cut that would leave a level hungry is allowed, but its preview turns orange."
      </Lesson>
      <Lesson title="Warmth">
        "Everyone who’s grown and fed gives 1 warmth a tide, and relics give more. You can only "
        "build beside a place that a grown resident can reach."
      </Lesson>
      <Lesson title="Hearths and wishes">
        "A hearth is lit while its own neighborhood has a nursery, a farm and its level’s wish, "
        "which the ladder shows. Fitted chambers count, but not doors or anything beyond them. At "
        "level 8 it’s always cold. A preview turns orange if a level would lose its last lit one."
      </Lesson>
      <Lesson title="What a hearth pays">
        "You can win without them. But everyone who’s grown and fed, and can reach a lit hearth at "
        "the level where they hatched, gives extra warmth each tide: 1 at level 7, 2 at level 6, "
        "and so on to 7 at level 1. A second hearth in their reach adds nothing."
      </Lesson>
    </dl>
    <p>
      "Click to use a tool. With a finger, tap once to see what it would do, and again to confirm. "
      "Drag or scroll to move, and pinch to zoom. With a keyboard, move with the arrows and press "
      "Enter."
    </p>
    <p>
      "Take back, on Z or Ctrl+Z, undoes your last cut and returns its warmth, unless the cut found "
      "a relic, or undoing it would endanger anyone."
    </p>
    <details>
      <summary>"Keys"</summary>
      <shortcuts.Sheet commands={commands.all}/>
    </details>
    <footer><button class="primary" on.click={on.close()}>"Back to the ice"</button></footer>
  </dialog.Dialog>
}

view Lesson(title: Str, children: view()) {
  <div><dt>{title}</dt><dd>children()</dd></div>
}
