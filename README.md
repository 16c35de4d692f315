# Upward Through the Ice

Nobody in this ocean has ever seen the sky. Melt chambers up through its frozen roof, and fit them
with pressure doors, nurseries and farms. Each generation can live one level higher than where it
hatched, so the city grows as a ladder of neighborhoods, until someone born near the top looks
through the first window.

It's a web page that draws on a 2D canvas, written in Stet. Stet's pages are experimental, and this
one has only been tried in Chromium.

    stet run --watch    # serves it at http://127.0.0.1:8080 (needs Node 22.15 or later)
    stet test           # runs the tests, some of them in Chromium
    stet prove          # proves the claims

## Playing

Choose a tool, and click a cell. Under the mouse or the keyboard's cursor, the line over the
tools says what a cut would cost and change, or why it's refused. The guide always has the next
step. Drag or scroll to move, and pinch to zoom. On a keyboard, 1 to 8 choose a tool, the arrows
move, Enter builds, Z or Ctrl+Z takes back the last cut, P pauses and ? opens the help. If the cursor
is out of view, Enter only brings it back.

When the view moves under a resting mouse, the outline and the line follow to the cell that's now
under it, or are put away. A cursor that the keys or a finger placed stays on its cell. A click never
cuts one cell while another is outlined: it builds nothing, and brings the preview to the mouse.

With Look, pointing or tapping at the middle of anyone who's at rest gives the line for their cell.
So for Look alone, the deep water counts as the sea's cell over it, and a dome as its window.

If a tool is used or tapped on a cell that it doesn't work on, the line says why, and how to clear a
fitting that's in the way. Pointing there only names the cell.

A finger never builds a cut whose preview wasn't showing. A first tap only shows the line, which
ends "Tap again to confirm." while the cut could be built. A second tap on that cell, however much
later, uses the tool on the city as it is by then. The next tap is a first one again after using a
tool, choosing one, dragging, pinching, pointing with the mouse or the keys, pressing Take back, or a
change of city. A pen counts as a finger, even one that can hover.

Every ending comes to rest on the sky, the window and the stargazer, however the view was left. When
it's seen again, the stargazer is drawn in the window that's nearest to them, though they go on from
where they really are. If no window is left, the view takes in the sky and wherever they are. A new
city opens on the sea and the founders.

News shows for six seconds. On screens down to 320 by 568, either way up, it leaves the top bar, the
line and the tools clear, though on a phone it covers the guide. The notice of a pause is left out
where the ice's view is under 300 pixels tall.

The city is saved in the browser at every tide, every cut and every cut that's taken back. If two
tabs have it open, the one that didn't save last pauses and follows the other, even if the browser
had frozen it meanwhile.

## The rules

From the brief:

- **Chambers that are joined without a door have the same whole-number pressure.** It's the number
  of the highest layer that they reach, from 8 at the sea to 1 at the top.
- **Nobody enters a level beyond their tolerance,** which is one level up from where they hatched and
  two down. An egg can bear no change at all.
- **Parents choose the highest nursery that they can reach.** That's the one in the highest row,
  whatever its pressure. They wait for it, even if it's taken or has no food. Only between nurseries
  in one row do they prefer a free one.
- **A cut that would endanger an occupied room is refused.** So is any other change that would.

Hearths, which are optional:

- A hearth costs 20, plus any melting. It's fitted, refused and cleared as a nursery is.
- **It's lit while its own neighborhood has a nursery, a farm and its level's wish.** That depends
  only on the city as it stands. Fitted chambers count, but not a door or anything beyond one. More
  will do too. Level 8 has no wish, so a hearth there is always cold.

  | Level | Wish | What it takes | Extra warmth |
  |-|-|-|-|
  | 7 | a square | four chambers, two by two | 1 |
  | 6 | a street | five chambers side by side | 2 |
  | 5 | a salt garden | two farms, each beside salt | 3 |
  | 4 | a tower | four chambers, one directly above another | 4 |
  | 3 | twin cradles | two nurseries in the same row | 5 |
  | 2 | a great hall | eight chambers | 6 |
  | 1 | a view | a window | 7 |

- **At each tide, the extra is given once by each grown resident who has a route to a lit hearth at
  the level that they hatched at,** up to the number that the level has food for.
- **A preview names each level that would have a lit hearth where it has none, or none where it has
  one,** from the top down, after any hunger. A loss turns it orange, and is still allowed. Cutting
  people off from a hearth gets no warning.
- A cold hearth says all that it lacks, and so does the preview of fitting one, before any hunger.
  At level 8 it only says that no hearth is ever lit there.
- The chronicle tells of each level's first lit hearth, once.
- While the player waits for a parent, for the young or for a window's price, the guide suggests a
  hearth at the highest level that's being settled, or has been, and has no lit one.
- A city with no hearth plays as it did before there were any.

Taking back the last cut, which is any use of a tool that went through:

- **It puts the cell back to what it held, and returns exactly what was paid, once.** Only that cell,
  the pressure and the warmth change, so the clock, the chronicle and the residents stay as they are.
- It takes one press, even by a finger, with no preview and nobody near. It works however long ago
  the cut was, but not during the ending. If the cell is out of sight, the view moves to it.
- There's one step, and no redo. A reload, a new city or following another tab leaves none.
- A cut that found a relic can't be taken back, and nor can the one before it.
- **It's refused while it would endanger anyone,** as the brief says of a cut: someone may have swum
  in since, or laid an egg. The line says who, and the cut can still be taken back once they're safe.
  As with a cut, hunger, a cold hearth or being shut in isn't a danger.
- The line says what came of a press for four seconds, or until the player points at another cell,
  taps one, or chooses or uses a tool. Holding Z down is one press.

Where the brief is silent:

- A door takes a cell of its own, and has the pressure of its layer.
- The sea stays at level 8, and a neighborhood can span two layers at most, so one tall room can't
  stand in for the ladder. A window goes in the top row.
- A farm feeds two who hatched at its level, or four beside salt, and the sea feeds three. Each grown
  resident who's fed gives one warmth a tide. Nobody dies: the hungry only stop giving warmth.
- Building needs a grown resident who can get beside the cell. Refreezing is free and needs nobody,
  so that a mistake can be mended wherever it is.
- Hunger isn't a danger, so a cut that causes it is allowed. But if a cut would lower a level's food,
  and leave it below the number who hatched or were laid there, the preview turns orange and adds
  "Level 7 would have food for 0 of its 2." It does so even if the city can't pay yet.
- A cut may shut people in, with no warning, since they can melt their way out.
- A farm is priced by the farms that were at its level before the cut, and not by any that the cut
  brings there.
- **The first to be in a window sees the stars,** at the next beat, if the window is still there.
  Between several, it's the one who was laid first. A saved city that has its stargazer keeps them.
- The save is in the browser's local storage. A browser that's killed may lose the last minute.

## Limits

- A change in the canvas's size puts the zoom back to its first. On a phone on its side, a change in
  the guide's words can be enough.
- At 667 by 320, the first screen shows neither the dashed line nor the first door's marker.
- At a large browser zoom there's little room for the ice, and at 400% on 1280 by 800 there's none.
- A pause during the ending still says "You can still build.", though the tools are put away.
- Holding P switches Pause on and off at each repeat.
- A refusal stays up for 2.5 seconds, even if the cut has become safe and a click would build it.
- A save that has lost its `"town"` key is taken for no save. The first city starts without a word,
  and is saved over it.

## What's proved

These hold for every city, whatever is built and in whatever order. They're about the game's rules.
Far less is proved of the page that plays by them, as "The page" says below.

**Pressure**

- The pressure always finishes settling. A neighborhood then has exactly the level of the highest
  layer that it reaches, and a door has its own layer's. The sea is at level 8, and no neighborhood
  spans three layers.

**Cuts**

- A tool is refused exactly when one of these is so, and then it leaves the city as it was:
  - It doesn't work on what's in the cell, or it's a window below the top row.
  - No grown resident can get to the cell or beside it, unless the tool is Refreeze.
  - It would let the sea into a higher layer, or make a neighborhood span three.
  - It would freeze someone in, put them at a level that they can't bear, or take the nursery from
    around their egg.
  - The city can't pay.
- A cut changes what's in one cell only, and never the sea, stone or salt. It moves nobody.
- It costs the tool's price and any melting. A farm costs more for each one that's already at its
  level. A relic pays once.

**Previews,** as they're worked out for the mouse or the keys

- A preview allows a cut exactly when it would be built. Anyone whom it points out would really be
  harmed.
- If the cut is allowed, or lacks only warmth, the preview has its real price, and lists exactly:
  - the other chambers whose level would change;
  - the levels whose food would fall and be too little, with the true figures;
  - the levels that would go from no lit hearth to some, or from some to none.
- So an allowed cut with no warning of hunger takes the food from nobody who had it.
- A tool that's been tried gets a refusal exactly when something other than warmth stops it.

That a finger's first tap gets the same preview is only tested. A refusal that's on the screen can
also be out of date, as "Limits" says.

**Taking back**

- A cut that goes through is noted, with what its cell held and what was paid. A refused one isn't.
  Noting a cut changes nothing about what it does.
- Taking it back restores the cell and the pressure, and returns exactly what was paid. Then there's
  no cut left to take back.
- Nothing else changes. Nobody is moved or lost, and everyone is still safe.
- It's refused exactly when there's no cut, the cut found a relic, or it would endanger someone. Then
  it changes nothing, the cut is kept, and the reason is a true one.

All this needs the page to keep the note of the latest cut, and to drop it when it's used or the city
is replaced or reloaded. That's only tested, and so is ignoring Z during the ending.

**Residents**

- Everyone is in open water, at a level that they can bear. That's exactly one level up and two down
  from where they hatched, and for an egg, only the level that it was laid at.
- The cell that a swimmer's drawing starts from is such a place too, whatever has just been cut.
- No cut and no beat of the clock removes anyone, or changes their parent or the level that they
  hatched at. In a beat, everyone swims one cell at most.
- An egg is only laid by a parent who's grown and rested, in a nursery with no other egg, at a level
  with food for one more, and where the parent has no route at all to a nursery in a higher row.
  The search for a nursery finds one whenever there's a route to one.
- A farm feeds two, or four beside salt. At each tide, everyone who's grown and fed gives one warmth,
  and all that's added to that is the hearths' extra.

**Hearths**

- A hearth is lit exactly when its own neighborhood has a nursery, a farm and its level's wish, as
  the table words it. None is lit at level 8.
- The extra warmth is exactly what the rules above say. A level gives it at most once for each of its
  people who's grown and fed, and a city with no hearth gets none.

**The ladder**

- Every line starts at level 8, and a child hatches at most one level above their parent's home.
- Only someone who hatched at level 2 or 1 is ever at a window, or is the first to look through one.
  So their line has someone from each level from 8 to 2.
- If a beat begins with anyone in a window, and no stargazer yet, the one of them who was laid first
  sees the stars in that beat, and stays in the window for it. No beat makes anyone else the
  stargazer, or replaces one.
- The cell that's chosen for the ending is a window if the city has one, and the stargazer's own if
  they're in one. That they're drawn there, and in view, is only tested.

**The page**

These rest on Stet's experimental model of a page. Each proves that a check comes first, and not that
the check is right.

- A tool is only used on a cell that the page has found under the pointer, or in view.
- A tool is only used once the page has found that no other cell is outlined.
- Starting over only happens after a yes to a question.
- Any other save comes after a check of what's already saved.

These rules of the page are only tested:

- A finger builds only on a second tap, after its preview has shown.
- The outline follows a resting mouse, and the check before a click goes by the outline that's drawn.
- Only starting over, or following another tab, replaces the city.
- The check before a save notices another tab's save, or one that can't be read.

### Where the proofs stop

- They don't cover what the page says or draws: its sentences, their order and their colors. Nor do
  they show that the cell that's cut is the one that was pointed at, or previewed.
- They say nothing of a call that panics, or runs out of memory. Settling the pressure, checking a
  cut for danger and the search for routes are proved to end and never to panic. The rest isn't.
- They take the tables of prices, of what each tool makes, and of which level has which wish, as
  they're written.
- They show that an egg is only laid in the right nursery. That parents do go there and lay is only
  tested.

## What's checked as it runs

A saved city is checked as it's loaded: its pressures, where everyone is, its eggs, its ladder and
its stargazer. Its warmth and its count of beats can each be a trillion (1,000,000,000,000) at most.
If it breaks one of those rules, or can't be read at all, the page says so, and leaves it as it is
until the player gives it up. The limit is only on loading, so a city that's edited to be at it plays
on past it, and then won't load again. Relics and the chronicle are taken on trust.

## What's only tested

- That routes are the shortest, that parents do arrive and lay, and that someone does get to the
  window. That's also tried in cities that are built at random.
- What a cold hearth says that it lacks, and which chambers glow.
- That a game with no hearth goes as before until someone is in a window: at that beat, the automatic
  player has the very city that the first release gave them.
- That a pen's events count as a finger's. The tests' browser has no pen, so the taps are a finger's.
- The prices themselves, the chronicle and the guide's goals.
- That the ice can be climbed: 60 fixed seeds and some drawn ones have a way to the top and to every
  relic, and a simple automatic player wins on 8 of them.
- That a city which the first release saved still loads, and that with any one number changed it's
  either refused or plays on. The same goes for a save with 2^56 as its seed, warmth, beats or best
  score, or in its relics or chronicle.
- The page: its figures and sentences, the mouse, touch and keys, saving, two tabs, a phone's screen
  and the ending. That includes Take back's line, its move of the view, and that its button leaves
  the ice as tall as it was. It also includes where the view comes to rest for an ending or a new
  city, whom Look finds, and where the news and the notice of a pause go.
- The drawing. Tests read back the numbers on neighborhoods and layers, a door and the pressure on
  each side of it, a farm's fruit, a nursery, a window, and a preview's color, price, new levels,
  sites and warning ring. They also read the colors of the water, an egg, a resident and the sky.
  They read a lit hearth, a cold one, a neighborhood's glow, and a face on the ending's line.
  Digits are read by their shapes, which are DejaVu Sans Bold's, so a machine with a very different
  system font may need others in site/src/draw/reading.tests.

The rest of the drawing was checked by eye, and nothing checks how the chimes sound.

## The code

- site/src/rules has the game, with no page in it. `shell` settles the pressure, and `neighborhood`
  says what that should come to. `reach` and `nesting` find routes and nurseries, `food` counts what
  the farms grow, and `habitat` is the only place where a resident or the ice around them can change.
  `wish` has each level's wish, and `hearth` says which hearths are lit and what they pay.
  `building` has the player's tools, `last_cut` takes a cut back, and `life` moves everything on
  a beat.
- site/src/draw paints the canvas.
- In site/src, `game` has the clock and the saved city, `hand` the tool and the cursor, and `stage`
  the canvas and its gestures. The rest are views and words.

The page uses Stet's look, icons, dialogs, toasts, tooltips, shortcuts and extra/gestures. It leaves
three parts that might have fit:

- extra/zoomable scales finished markup, while this canvas redraws only what's in view and pins its
  layer numbers to the edge.
- extra/data_table is for sorting and filtering, and the ladder is eight buttons in a fixed order.
- extra/undo puts back a whole earlier value, so it would rewind the clock and the residents along
  with a cut.
