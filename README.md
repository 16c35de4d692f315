# Upward Through the Ice

Nobody in this ocean has ever seen the sky. Melt chambers up through its frozen roof, and fit them
with pressure doors, nurseries and farms. Each generation can live one level higher than where it
hatched, so the city grows as a ladder of neighborhoods, until someone born near the top looks
through the first window.

It's a web page that draws on a 2D canvas, written in Stet. Stet's pages are experimental, and this
one has only been tried in Chromium.

    stet run --watch    # serves it at http://127.0.0.1:8080 (needs Node 22.15 or later)
    stet test           # runs the tests, some of them in Chromium
    stet prove          # proves the claims

## Playing

Choose a tool, and click or tap a cell. The line over the tools says what a cut would cost and
change, or why it's refused, and the guide always has the next step. Drag or scroll to move, and
pinch to zoom. On a keyboard, 1 to 7 choose a tool, the arrows move, Enter builds, P pauses and ?
opens the help.

The city is saved in the browser at every tide and every cut. If two tabs have it open, the one that
didn't save last pauses and follows the other.

## The rules

From the brief:

- **Chambers that are joined without a door have the same whole-number pressure.** It's the number
  of the highest layer that they reach, from 8 at the sea to 1 at the top.
- **Nobody enters a level beyond their tolerance,** which is one level up from where they hatched and
  two down. An egg can bear no change at all.
- **Parents choose the highest nursery that they can reach.** If it's taken, or there's no food for
  another egg, they wait. Only between nurseries in one row do they prefer a free one.
- **A cut that would endanger an occupied room is refused.** So is any other change that would.

Where the brief is silent:

- A door takes a cell of its own, and has the pressure of its layer.
- The sea stays at level 8, and a neighborhood can span two layers at most, so one tall room can't
  stand in for the ladder. A window goes in the top row.
- A farm feeds two who hatched at its level, or four beside salt. Each grown resident who's fed gives
  one warmth a tide. Nobody dies: the hungry only stop giving warmth.
- Building needs a grown resident who can get beside the cell. Refreezing is free and needs nobody,
  so that a mistake can be mended wherever it is.

## What's proved

These hold for every city, whatever is built and in whatever order.

- Chambers that share a side have the same level, which is that of their own layer or the one above.
  The sea is at level 8.
- Everyone is in open water, at most one level up or two down from the level that they hatched at.
  No cut and no beat of the clock removes anyone, or changes the level that they hatched at.
- An egg is only laid where its parent has no route at all to a nursery in a higher row. The search
  for a nursery finds one whenever there's a route to one.
- A change that the ice can take is refused on someone's behalf exactly when it would freeze them
  in, put them at a level that they can't bear, or take the nursery from around their egg. A refused
  tool leaves the city as it was, and an accepted one costs what its plan said.
- Whoever first looks through a window hatched in the top three layers.

The proofs assume that the pressure finishes settling.

## What's only tested

- That a neighborhood's level is exactly that of its highest layer, by comparison with a flood fill.
- That people move a cell at a time, that parents do set out and lay, and that someone does go to
  the window.
- Prices, food, income, where the player can build, and the guide's goals.
- That the ice can be climbed: 60 seeds have a way to the top and to every relic, and a simple
  automatic player wins on 8 of them.
- The page: its figures and sentences, the mouse, touch and keys, saving, two tabs, a phone's screen
  and the ending. Of the drawing, tests read back the colors of the water, an egg, a resident and the
  sky. The rest was checked by eye, and nothing checks how the chimes sound.

## The code

- site/src/rules has the game, with no page in it. `shell` settles the pressure, `reach` and
  `nesting` find routes and nurseries, and `habitat` is the only place where a resident or the ice
  around them can change. `building` has the player's tools, and `life` moves everything on a beat.
- site/src/draw paints the canvas.
- In site/src, `game` has the clock and the saved city, `hand` the tool and the cursor, and `stage`
  the canvas and its gestures. The rest are views and words.

The page uses Stet's look, icons, dialogs, toasts, tooltips, shortcuts and extra/gestures. It leaves
three parts that might have fit:

- extra/zoomable scales finished markup, while this canvas redraws only what's in view and pins its
  layer numbers to the edge.
- extra/data_table is for sorting and filtering, and the ladder is eight buttons in a fixed order.
- extra/undo would rewind hatchings along with a cut, so there's Refreeze instead.
