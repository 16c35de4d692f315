// The game that's being played, and the clock that moves it on.
import json { Json }
import storage
import widgets/toasts
import ./cursor
import ./draw/people { Stride }
import ./rules/building { Tool }
import ./rules/city { City }
import ./rules/grid { Cell }
import ./rules/last_cut { Cut, LastCut }
import ./rules/life
import ./rules/spotlight { Stargazing }
import ./sound
import ./story

// Everyone's first city has the same ice, which is known to make a good start.
const first_seed = 4
const seconds_per_beat = 0.5

pub table Pace | rate: F64 {
  paused       | 0.0
  steady       | 1.0
  fast         | 3.0
}

// Time stands still while one of these is over the city.
pub type Overlay = help | records | starting_over

// A saved city that breaks any of the habitat's claims isn't loaded.
data Save { town: City? = none, best_tide: Int? = none }
Save is Json

// No real game comes near this much warmth or this many beats, and it leaves both room to grow.
const most_saved_count = 1_000_000_000_000

// The limit isn't on the type, since a city that's loaded at the limit has to play on past it.
fn read_save(text: Str) -> Save? {
  found = try json.try_decode<Save>(text)
  if found.town is some(kept) and max(kept.warmth, kept.beat) > most_saved_count { return none }
  found
}

live saved = storage.slot(
  "upward-through-the-ice",
  Save {},
  from_text: read_save,
  on.outside_change: follow_other_tab(),
)

pub var town = @saved.value.town else City(first_seed)
pub var stride = Stride {}
pub var pace = Pace.steady
pub var overlay: Overlay? = none
pub var is_ending = false

// The ending's words, its view and its drawing all go by this.
pub live ending: Stargazing? = if @is_ending { spotlight.stargazing(@town.habitat) } else { none }

// This isn't saved, so a reload leaves nothing to take back.
var last = LastCut.nothing

// The soonest that any of this player's cities has seen the stars.
pub live best_tide = @saved.value.best_tide

// It may be damaged, or from a newer version of the page. It's kept until the player gives it up,
// and is still there after that if there was no room to store the new city.
pub live is_save_unreadable = @saved.is_unreadable and not @is_save_given_up
var is_save_given_up = false

// Goes to this pace, or back to the usual one if it's there already.
pub fn toggle(wanted: Pace) {
  @pace = if @pace == wanted { :steady } else { wanted }

  // Swimmers finish their strokes, so that the player plans around where they really are.
  if @pace == :paused { @stride.from.clear() }
}

pub fn cover(shown: Overlay?) { @overlay = shown }

pub fn show_ending(is_shown: Bool) { @is_ending = is_shown }

pub fn build(tool: Tool, cell: Cell) {
  told = @town.chronicle.size
  last_cut.build(edit @town, edit @last, tool, cell)
  sound.built(grid.layer_of(cell))
  announce(told)
  save()
}

pub fn take_back() -> Cut {
  // If another tab has saved since, the cut isn't this one's to take back.
  catch_up()
  cut = last_cut.take_back(edit @town, edit @last)
  sound.built(grid.layer_of(cut.cell))
  save()
  cut
}

pub fn start_over() {
  catch_up()
  replace_town(City(Random.below(1_000_000)))
  @pace = :steady
  write_save()
}

// Only one tab can run the city, so this one waits and watches while another is saving it.
fn follow_other_tab() {
  replace_town(@saved.value.town else return)
  @pace = :paused
}

// A tab that the browser has frozen hears nothing of other tabs' saves. If there's been one, this
// follows it at once.
fn catch_up() { @saved.read_again() }

task catch_up_on_waking {
  loop {
    await Window.wait_for(["visibilitychange"])
    catch_up()
  }
}

fn replace_town(take next: City) {
  @town = next
  @last = :nothing
  @stride = Stride {}
  @is_ending = false
  cursor.forget_tap()
}

fn save() {
  if can_save() { write_save() }
}

fn can_save() -> Bool {
  catch_up()
  not @is_save_unreadable
}

fn write_save() {
  best = [@best_tide, @town.tide_of_stars()].filter_map(tide => tide).min()
  @saved.set(Save { town: @town, best_tide: best })
  @is_save_given_up = @saved.is_unreadable
}

task keep_time {
  run while @pace != :paused and @overlay is none and not @is_ending and not @is_save_unreadable

  var last_frame = await Window.next_frame()
  loop {
    now = await Window.next_frame()

    // A hidden tab gets no frames, and the city waits for the player to come back.
    @stride.progress += min(now - last_frame, 500.0) / 1000.0 * @pace.rate / seconds_per_beat
    last_frame = now
    while @stride.progress >= 1.0 and not @is_ending { beat() }
  }
}

fn beat() {
  from = @town.habitat.residents.map(one => one.at)
  @stride = Stride { from, progress: @stride.progress - 1.0 }
  told = @town.chronicle.size
  life.advance(edit @town)
  announce(told)
  if @is_ending or @town.beat % city.beats_per_tide == 0 { save() }
}

// Tells the player about the chronicle's entries from this position on.
fn announce(from: Size) {
  for entry in copy @town.chronicle[from..] {
    match entry.event {
      :first_hatched(_, level) | :relic_found(level) | :hearth_lit(level) => {
        toasts.show(story.telling(@town, entry.event), duration: 6s)
        sound.good_news(level)
      }
      :stars_seen(_) => {
        @is_ending = true
        @stride = Stride {}
        sound.stars()
      }
    }
  }
}
