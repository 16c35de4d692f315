import browser
import icons { Icon }
import widgets/dialog
import widgets/toasts
import widgets/tooltips
import ./camera
import ./commands
import ./cursor
import ./dock { Dock }
import ./ending { Ending }
import ./game
import ./hand
import ./help { Help }
import ./line
import ./panels { Chronicle, Guide, Ladder, RecordsSheet }
import ./rules/building
import ./rules/last_cut
import ./sound
import ./stage { Stage }
import ./viewport

// A city can't be got back, so the page only gives one up after asking.
claim before game.start_over() { dialog.confirm returned true }
claim before game.write_save() { dialog.confirm returned true or game.can_save returned true }

// Nothing else replaces the city, or writes over the one that's saved.
claim never uses game.replace_town except [game.start_over, game.follow_other_tab]
claim never uses Storage.set except [game.write_save, sound.toggle]

// Every cut is noted, so the one that's taken back is always the last.
claim never uses building.build except [last_cut.build]

// A tool is only used on a cell that's under the pointer, or in view.
claim before game.build(_, cell) {
  camera.Camera.cell_under returned some(cell) or viewport.is_in_view(cell) returned true
}

// Nor is it used on one cell while another is outlined.
claim before game.build(_, cell) { line.outlines_another(cell) returned false }

// Only a mouse or the keys can use a tool at once. A finger has to have seen the preview.
claim before game.build(_, cell) {
  stage.is_finger returned false
    or viewport.is_in_view(cell) returned true
    or cursor.is_second_tap(cell) returned true
}

view Page() {
  <main class="game dark" on.keydown={commands.press(event)}>
    <header class="bar">
      <h1>"Upward Through the Ice"</h1>
      <Figures/>
      <Controls/>
    </header>
    <div class="stage">
      <Stage/>
      if game.pace == :paused { <p class="paused">"Paused. You can still build."</p> }
    </div>
    if game.ending is some(stargazing) {
      <Ending stargazing={stargazing} on.start_over={offer_new_city()}/>
    } else {
      <Dock/>
      <Guide/>
      <aside class="records"><Ladder/><Chronicle/></aside>
    }
    if game.overlay == :help { <Help on.close={game.cover(none)}/> }
    if game.overlay == :records { <RecordsSheet on.close={game.cover(none)}/> }
    if game.is_save_unreadable { <UnreadableSave/> }
    <dialog.ConfirmDialog/>
    <toasts.ToastList/>
    <tooltips.Tooltips/>
  </main>
}

// This is an action so that it finishes even if the button that began it goes away.
action offer_new_city() {
  skip if running

  game.cover(:starting_over)
  detail = "You’ll get new ice, and this city will be lost."
  is_sure = await dialog.confirm(
    "Start a new city?",
    detail: detail,
    accept: "Start over",
    is_destructive: true,
  )
  game.cover(none)
  if is_sure { begin_again() }
}

fn begin_again() {
  game.start_over()
  hand.choose(:melt)
  viewport.visit_founders()
}

// This can't be closed, since nothing that was built behind it would be saved.
view UnreadableSave() {
  <dialog.AlertDialog aria-label="Your saved city can’t be read" on.close={}>
    <h2>"Your saved city can’t be read"</h2>
    <p>
      "It may be damaged, or a newer version of this page may have saved it. It’s been left as it "
      "is. If you give it up, your best score goes with it."
    </p>
    <footer>
      <button class="primary" on.click={window.location.reload()}>"Try again"</button>
      <button on.click={offer_new_city()}>"Give it up"</button>
    </footer>
  </dialog.AlertDialog>
}

view Figures() {
  <dl class="figures">
    <div class="warmth">
      <dt><Icon name={icons.flame}/><span>"Warmth"</span></dt>
      <dd><b>{game.town.warmth}</b><small>"+{game.town.income()} a tide"</small></dd>
    </div>
    <div class="tide">
      <dt><Icon name={icons.waves}/><span>"Tide"</span></dt>
      <dd><b>{game.town.tide()}</b></dd>
    </div>
  </dl>
}

view Controls() {
  <div class="controls">
    <Control label="Pause" aria-pressed={game.pace == :paused} on.click={game.toggle(:paused)}>
      <Icon name={icons.pause}/>
    </Control>
    <Control label="Fast forward" aria-pressed={game.pace == :fast} on.click={game.toggle(:fast)}>
      <Icon name={icons.fast_forward}/>
    </Control>
    <span class="when-small">
      <Control label="Ladder and chronicle" on.click={game.cover(:records)}>
        <Icon name={icons.scroll_text}/>
      </Control>
    </span>
    <Control label="Mute" aria-pressed={sound.is_muted} on.click={sound.toggle()}>
      <Icon name={if sound.is_muted { icons.volume_x } else { icons.volume_2 }}/>
    </Control>
    <Control label="New city" on.click={offer_new_city()}>
      <Icon name={icons.map_plus}/>
    </Control>
    <Control label="How to play" on.click={game.cover(:help)}>
      <Icon name={icons.circle_question_mark}/>
    </Control>
  </div>
}

view Control(label: Str, children: view(), ...button) {
  <button class="ghost icon" aria-label={label} data-tip={label} ...>children()</button>
}
