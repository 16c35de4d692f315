import icons { Icon }
import ./dock { Dock }
import ./game
import ./panels { Chronicle, Guide, Ladder }
import ./stage { Stage }

view Page() {
  <main class="game dark">
    <header class="bar">
      <h1>"Upward Through the Ice"</h1>
      <Figures/>
    </header>
    <div class="stage"><Stage/></div>
    <Dock/>
    <Guide/>
    <aside class="records"><Ladder/><Chronicle/></aside>
  </main>
}

view Figures() {
  <dl class="figures">
    <div class="warmth">
      <dt><Icon name={icons.flame}/><span>"Warmth"</span></dt>
      <dd><b>{game.town.warmth}</b><small>"+{game.town.income()} a tide"</small></dd>
    </div>
    <div class="tide">
      <dt><Icon name={icons.waves}/><span>"Tide"</span></dt>
      <dd><b>{game.town.tide()}</b></dd>
    </div>
  </dl>
}
