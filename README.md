# Upward Through the Ice

Nobody in this ocean has ever seen the sky. You melt chambers up through its frozen roof, and fit
them with pressure doors, nurseries and farms. Each generation can live only a little higher than
where it hatched, so the city grows as a ladder of neighborhoods. The game ends when someone born
near the top looks through the first window.

Four words come up all the time:

- A **level** is a pressure, from 8 at the sea to 1 at the top of the ice.
- A **beat** is the half second in which a resident can swim one cell.
- A **tide** is eight beats.
- **Warmth** is what you build with. The residents give more of it at each tide.

## Starting

The game is a web page that draws on a 2D canvas, written in Stet. Run this, which needs Node 22.15
or later, and open http://127.0.0.1:8080.

    stet run --watch

Everyone's first city has the same ice. It starts with 40 warmth, and three founders in the sea.
These moves settle level 7:

1. Press P to pause. You can still build.
2. Choose Door, and point at the ring just over the dashed line. The line over the tools reads "Fit
   a pressure door at level 7, for 12 warmth." Click to build it.
3. Choose Nursery, and point at the cell above the door. The line reads "Fit a nursery at level 7,
   for 16 warmth." Click.
4. Choose Farm, and point at the cell to the right of the nursery. The line reads "Plant a farm that
   feeds 2 at level 7, for 10 warmth." Click.
5. The guide, which always has the next step, now says "A parent is coming to level 7". Press P
   again, and a founder swims up to lay an egg. Within a minute the child has grown, and the guide
   says "Open a way to level 6".

## The rules

### Ice and pressure

The ice is a grid of cells, in eight **layers** of three rows each. They're numbered as the levels
are. A **chamber** is a melted cell, whether it's empty or has a nursery, a farm, a hearth or a
window. Chambers that are joined without a door make a **neighborhood**.

- A neighborhood has one level, which is the number of the highest layer that it reaches.
- A door takes a cell of its own, and has the level of its layer.
- The sea stays at level 8, and a neighborhood can span two layers at most. So one tall room can't
  stand in for the ladder.

### Residents

- Nobody enters a level beyond their tolerance, which is one level up from where they hatched and
  two down. An egg can bear no change at all.
- Parents choose the highest nursery that they can reach. That's the one in the highest row,
  whatever its level. They wait for it, even if it's taken or has no food. Only between nurseries in
  one row do they prefer a free one.
- A parent lays once they're grown and rested, if the nursery has no egg and its level has food for
  one more.
- A farm feeds two who hatched at its level, or four beside salt, and the sea feeds three.
- Each grown resident who's fed gives one warmth a tide. Nobody dies, and the hungry only stop
  giving warmth.

### Cuts

A **cut** is any use of a tool that goes through. It changes one cell, and never the sea, stone or
salt. Melt opens ice or takes out a door, Refreeze turns a chamber or a door back to ice, and Look
changes nothing. The other tools put a fitting into ice or an empty chamber, and a window has to go
in the top row.

- A door costs 8, a nursery 12, a farm 6, a hearth 20 and a window 300. Refreezing is free.
- A cut into ice also pays for the melting, which goes from 2 in layer 8 to 60 in layer 1. If a
  relic was buried there, it gives warmth back, once.
- A farm costs 6 more for each one that was at its level before the cut. Any that the cut brings to
  that level don't count.
- Building needs a grown resident who can get to the cell or beside it. Refreezing needs nobody, so
  that a mistake can be mended wherever it is.
- A cut that would endanger anyone is refused, and so is any other change that would. The dangers
  are being frozen in, being put at a level that they can't bear, and an egg losing its nursery.
- Hunger, a cold hearth and being shut in aren't dangers. People who are shut in can melt their way
  out.

### Hearths

You can win without a hearth. One is **lit** while its own neighborhood has a nursery, a farm and
its level's **wish**, which depends only on the city as it stands. Fitted chambers count toward a
wish, but not a door or anything beyond one, and more than the wish asks for will do too. Level 8
has no wish, so a hearth there is always cold.

| Level | Wish | What it takes | Extra warmth |
|-|-|-|-|
| 7 | a square | four chambers, two by two | 1 |
| 6 | a street | five chambers side by side | 2 |
| 5 | a salt garden | two farms, each beside salt | 3 |
| 4 | a tower | four chambers, one directly above another | 4 |
| 3 | twin cradles | two nurseries in the same row | 5 |
| 2 | a great hall | eight chambers | 6 |
| 1 | a view | a window | 7 |

- At each tide, the extra is given once by each grown resident who has a route to a lit hearth at
  the level that they hatched at, up to the number that the level has food for.
- The chronicle, which is the city's history, tells of each level's first lit hearth, once.
- While you wait for a parent, for the young or for a window's price, the guide suggests a hearth.
  It names the highest level that's being settled, or has been, and has no lit one.

### Previews

The cell under the cursor is outlined, and the line over the tools says what a cut there would cost
and change, or why it's refused. That's its **preview**.

- Pointing at a cell that the tool doesn't work on only names the cell. If you use or tap the tool
  there, the line says why it doesn't work, and how to clear a fitting that's in the way.
- If a cut would lower a level's food, and leave it below the number who hatched or were laid there,
  the preview turns orange and adds a sentence such as "Level 7 would have food for 0 of its 2." It
  does so even if the city can't pay yet.
- After any hunger, it names each level that would gain its first lit hearth or lose its last, from
  the top down. A loss turns it orange too.
- It gives no warning of shutting people in, or of cutting them off from a hearth.
- A cold hearth says all that it lacks, and so does the preview of fitting one, before any hunger.
  At level 8 it only says that no hearth is ever lit there.

### Taking back a cut

Take back puts the last cut's cell back to what it held, and returns exactly what was paid. Only
that cell, the pressure and the warmth change, so the clock, the chronicle and the residents stay as
they are.

- It takes one press, even by a finger, with no preview and nobody near. Holding Z down is one
  press.
- It works however long ago the cut was, but not during the ending. If the cell is out of sight, the
  view moves to it.
- There's one step, and no redo. A reload, a new city or following another tab leaves none.
- A cut that found a relic can't be taken back, and nor can the one before it.
- It's refused while it would endanger anyone, since someone may have swum in or laid an egg. The
  line says who, and the cut can still be taken back once they're safe.
- The line says what came of a press for four seconds, or until you point at another cell, tap one,
  or choose or use a tool.

### The ending

- The first to be in a window sees the stars at the next beat, if the window is still there. Between
  several, it's the one who was laid first. They're the **stargazer**, and a saved city that has one
  keeps them.
- Every ending comes to rest on the sky, the window and the stargazer, however the view was left. It
  stays there if the phone is turned, until you move it.
- When the ending is seen again, the stargazer is drawn in the window that's nearest to them, though
  they go on from where they really are. If no window is left, the view takes in the sky and
  wherever they are.
- A new city opens on the sea and the founders.

### Controls

Drag or scroll to move the view, and pinch to zoom. With Look, pointing or tapping at the middle of
anyone who's at rest gives the line for their cell. So for Look alone, the deep water counts as the
sea's cell over it, and a dome as its window.

**A mouse** builds with one click. When the view moves under a resting mouse, the outline and the
line follow to the cell that's now under it, or are put away. A cursor that the keys or a finger
placed stays on its cell. A click never cuts one cell while another is outlined. It builds nothing,
and brings the preview to the mouse.

**On a keyboard,** 1 to 8 choose a tool, the arrows move the cursor, and Enter builds. If the cursor
is out of view, Enter only brings it back. Z or Ctrl+Z takes back the last cut, + and - zoom, P
pauses, F is fast forward, and ? opens the help.

**A finger** never builds a cut whose preview wasn't showing, and a pen counts as a finger, even one
that can hover. A first tap only shows the line, which ends "Tap again to confirm." while the cut
could be built. A second tap on that cell, however much later, uses the tool on the city as it is by
then. The next tap is a first one again after using a tool, choosing one, dragging, pinching,
pointing with the mouse or the keys, pressing Take back, or a change of city.

### News and small screens

News shows for six seconds. On screens down to 320 by 568, either way up, it leaves the top bar, the
line and the tools clear, though on a phone it covers the guide. The notice of a pause is left out
where the ice's view is under 300 pixels tall.

### Saving

The city is saved in the browser's local storage at every tide, every cut and every cut that's taken
back. If two tabs have it open, the one that didn't save last pauses and follows the other, even if
the browser had frozen it meanwhile.

A saved city is checked as it's loaded. The check covers its pressures, where everyone is, its eggs,
its ladder and its stargazer, and takes its relics and chronicle on trust. Its warmth and its count
of beats can each be a trillion (1,000,000,000,000) at most. If it breaks one of those rules, or
can't be read at all, the page says so, and leaves it as it is until you give it up.

## What's proved

`stet prove` shows that these hold for every city, whatever is built and in whatever order. They're
about the game's rules. Far less is proved of the page that plays by them, as "The page" says below.

**Pressure**

- The pressure always finishes settling. A neighborhood then has exactly the level of the highest
  layer that it reaches, and a door has its own layer's. The sea is at level 8, and no neighborhood
  spans three layers.

**Cuts**

- A tool is refused exactly when it doesn't work on the cell, has no grown resident in reach and
  needs one, would put a window below the top row, would let the sea into a higher layer, would make
  a neighborhood span three, would endanger someone, or can't be paid for. It then leaves the city
  as it was.
- A cut changes what's in one cell only, and never the sea, stone or salt. It moves nobody.
- It costs what the rules say, and a relic pays once.

**Previews**

- A preview allows a cut exactly when it would be built. Anyone whom it points out would really be
  harmed.
- If the cut is allowed, or lacks only warmth, the preview has its real price, and lists exactly the
  other chambers whose level would change, the levels that would go hungry with their true figures,
  and the levels that would gain their first lit hearth or lose their last.
- So an allowed cut with no warning of hunger takes the food from nobody who had it.
- A tool that's been tried gets a refusal exactly when something other than warmth stops it.

These are about a preview's facts. Putting them into words is only tested, and so is a finger's
first tap getting the same preview. A refusal that's on the screen can also be out of date, as
"Limits" says.

**Taking back**

- A cut that goes through is noted, with what its cell held and what was paid. A refused one isn't.
  Noting a cut changes nothing about what it does.
- Taking it back restores the cell and the pressure, and returns exactly what was paid. Then there's
  no cut left to take back.
- Nothing else changes. Nobody is moved or lost, and everyone is still safe.
- It's refused exactly when there's no cut, the cut found a relic, or it would endanger someone.
  Then it changes nothing, the cut is kept, and the reason is a true one.

All this needs the page to keep the note of the latest cut, and to drop it when it's used or the
city is replaced or reloaded. That's only tested, and so is ignoring Z during the ending.

**Residents**

- Everyone is in open water, within the tolerance that the rules give. So is the cell that a
  swimmer's drawing starts from, whatever has just been cut.
- No cut and no beat of the clock removes anyone, or changes their parent or the level that they
  hatched at. In a beat, everyone swims one cell at most.
- An egg is only laid by a parent who's grown and rested, in a nursery with no other egg, at a level
  with food for one more, and where the parent has no route at all to a nursery in a higher row. The
  search for a nursery finds one whenever there's a route to one.
- A farm feeds two, or four beside salt. At each tide, everyone who's grown and fed gives one
  warmth, and all that's added to that is the hearths' extra.

**Hearths**

- A hearth is lit exactly when the rules and their table say, and never at level 8.
- The extra warmth is exactly what the rules say. A level gives it at most once for each of its
  people who's grown and fed, and a city with no hearth gets none.

**The ladder**

- Every line of ancestors starts at level 8, and a child hatches at most one level above where their
  parent did.
- Only someone who hatched at level 2 or 1 is ever at a window, or is the first to look through one.
  So their line has someone from each level from 8 to 2.
- If a beat begins with anyone in a window, and no stargazer yet, the one of them who was laid first
  sees the stars in that beat, and stays in the window for it. No beat makes anyone else the
  stargazer, or replaces one.
- The cell that's chosen for the ending is a window if the city has one, and the stargazer's own if
  they're in one. That they're drawn there, and in view, is only tested.

**The page**

These rest on Stet's experimental model of a page. Each proves that a check comes first, and not
that the check is right.

- A tool is only used on a cell that the page has found under the pointer, or in view.
- A tool is only used once the page has found that no other cell is outlined.
- Starting over only happens after a yes to a question.
- Any other save comes after a check of what's already saved.

### Where the proofs stop

- They don't cover what the page says or draws: its sentences, their order and their colors. Nor do
  they show that the cell that's cut is the one that was pointed at, or previewed.
- They say nothing of a call that panics, or runs out of memory. Settling the pressure, checking a
  cut for danger and the search for routes are proved to end and never to panic. The rest isn't.
- They take the tables of prices, of what each tool makes, and of which level has which wish, as
  they're written.

## What's only tested

`stet test` runs the tests, some of them in Chromium. They check these things, which no proof
covers:

- Routes are the shortest, parents do arrive and lay, and someone does get to the window. That's
  also tried in cities that are built at random.
- The prices, the chronicle and the guide's goals are right, and so are what a cold hearth says that
  it lacks and which chambers glow.
- The ice can be climbed. 60 fixed seeds and some drawn ones have a way to the top and to every
  relic, and a simple automatic player wins on 8 of them. That player's first city is compared with
  a saved copy, at the beat when someone gets into the window.
- A city that the first release saved still loads, and with any one number changed it's either
  refused or plays on. The same goes for a save with 2^56 as its seed, warmth, beats or best score,
  or in its relics or chronicle.
- Only starting over, or following another tab, replaces the city. The check before a save notices
  another tab's save, or one that can't be read.
- A finger builds only on a second tap, after its preview has shown. The tests' browser has no pen,
  so they only check that a pen's events count as a finger's.
- The outline follows a resting mouse, and the check before a click goes by the outline that's
  drawn.
- The rest of the page does what the rules say, and the moves under "Starting" play as they're
  shown. That covers its figures and sentences, the controls, saving, two tabs, a phone's screen,
  the ending and where the view comes to rest. Take back's button takes no height from the ice.
- The drawing is read back from the canvas. Tests read the numbers on neighborhoods and layers, each
  kind of fitting, a neighborhood's glow, the first door's marker, and a preview's color, price, new
  levels, sites and warning ring. They also read the colors of the water, an egg, a resident and the
  sky, and a face on the ending's line of ancestors.

The rest of the drawing was checked by eye, and nothing checks how the chimes sound. The tests read
digits by their shapes in DejaVu Sans Bold, so a machine with a very different system font may need
others in site/src/draw/reading.tests.

## Limits

- Stet's pages are experimental, and this one has only been tried in Chromium.
- A change in the canvas's size puts the zoom back to its first. On a phone on its side, a change in
  the guide's words can be enough.
- At 667 by 320, the first screen shows neither the dashed line nor the first door's marker.
- At a large browser zoom there's little room for the ice, and at 400% on 1280 by 800 there's none.
- A pause during the ending still says "You can still build.", though the tools are put away.
- Holding P switches Pause on and off at each repeat.
- A refusal stays up for 2.5 seconds, even if the cut has become safe and a click would build it.
- A save that has lost its `"town"` key is taken for no save. The first city starts without a word,
  and is saved over it.
- A browser that's killed may lose the last minute of play.
- The limit of a trillion is only on loading. A city that's edited to be at it plays on past it, and
  then won't load again.

## The code

It's all in site/src. Tests sit beside what they test, in files that end in .tests.

**rules/** has the game, with no page in it.

- `grid` has the cells and layers, and `terrain` makes a new city's ice.
- `shell` settles the pressure, and `neighborhood` says what that should come to.
- `resident` is one person, and `habitat` is the only place where a resident or the ice around them
  can change. `city` adds the warmth, the clock and the chronicle.
- `reach` and `nesting` find routes and nurseries, and `food` counts what the farms grow.
- `wish` has each level's wish, and `hearth` says which hearths are lit and what they pay.
- `building` has the tools, `last_cut` takes a cut back, and `life` moves everything on a beat.
- `goal` finds the guide's next step, and `spotlight` says where the page looks at first and for the
  ending.

**The page** is in site/src itself, and starts in `app`, which also has the claims about it.

- `game` has the clock and the saved city, and says when the ending is showing.
- `stage` turns gestures on the canvas into what the player means, and `commands` does that for the
  keys. `hand` carries it out.
- `cursor` has the tool, the cell and who holds the cursor. `line` decides what the line says and
  what's outlined.
- `preview` works out what a cut would do. The sentences are in `messages` for the line, `words` for
  names and places, and `story` for the city's progress.
- `camera` has the geometry of a view, and `viewport` has the current view and its glides.
- `painter` paints each frame with the drawings in **draw/**, which `draw/scene` puts together.
- `dock`, `panels`, `help` and `ending` are the other views, and `sound` has the chimes.

**The tests share** a few files of helpers. `rules/sketch` draws ice, `rules/cities` has the cities
to start from, and `rules/player` is the automatic player. `playing` opens the page and plays it,
`draw/reading` reads the canvas, and `draw/colors` names what to look for.

The page uses Stet's look, icons, dialogs, toasts, tooltips, shortcuts and extra/gestures. It leaves
three parts that might have fit:

- extra/zoomable scales finished markup, while this canvas redraws only what's in view and pins its
  layer numbers to the edge.
- extra/data_table is for sorting and filtering, and the ladder is eight buttons in a fixed order.
- extra/undo puts back a whole earlier value, so it would rewind the clock and the residents along
  with a cut.
