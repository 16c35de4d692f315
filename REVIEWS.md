# Reviews

## 2027-01-09, of 893acbb

Three small bugs, all in the page's view and pointer. None was found in the game's rules.

A cell is (column, row), counted from 0 at the top left.

### What was tried

All of it was in Chromium, apart from the last item.

- About 2,100 random clicks with the seven building tools, and 210 cuts taken back, some after the
  clock had run. A separate model of README.md's rules agreed on every refusal, price, pressure,
  refund and income, and on each preview's words about pressure, hunger and hearths.
- Z with Caps Lock, Ctrl and ⌘, a held Enter, a right click, a drag off the ice, a finger and an
  emulated pen. The buttons at 120 screen sizes. Two tabs that cut and take back in turn, and a new
  city after the ending.
- Full storage, and saves that are empty, cut short, or have false relics and chronicles.
- A city of 400 with farms in nearly every cell, which kept about 60 frames a second on fast forward.
- 10,000 seeds, which all had seven relics and a way up. In 60 cities of 1,440 random tries each,
  whatever the guide said to wait for came, and every save loaded.

### Bugs, worst first

**1. After a zoom by the keys, a click cuts a different cell from the one that's previewed.**

- Input: the first city, paused, at 1280 by 800. Choose Refreeze, and point the mouse at the middle
  of (9, 22). Press + twice, and click without moving the mouse.
- Right: the line and the outline are of the cell that a click would cut, or are put away.
  README.md says that under the mouse the line "says what a cut would cost and change", and a click
  has no other warning.
- Seen: the outline stays on (9, 22), and the line still reads "Solid ice, in layer 8." The click
  refreezes the founders' farm at (8, 21). The line reads the same afterwards.

**2. Look often finds nobody when it's pointed right at someone in the sea.**

- Input: the first city, paused, at 1280 by 800. Choose Look, and point at the middle of each
  founder as they drift.
- Right: "The open sea, at level 8. Tala is here, and can bear…", each time. The tool says "Point at
  a place to see what’s there, and who.", and the founders are the only people that a new player
  can try it on.
- Seen: in 12 of 24 tries the line showed only the tool's own description, as if nothing were there.
  That was whenever the founder was drawn more than about 55 px under the ice.

**3. On a phone on its side, the player's zoom is thrown away when the guide's words change.**

- Input: 844 by 390, with a door at (7, 20), a nursery at (7, 19) and a farm at (8, 19). Pinch out
  to see more of the ice, and let the clock run without touching anything.
- Right: the view stays as the player set it, as it does at 667 by 375 through the same steps.
- Seen: when the guide turns to "Level 7 is growing up", the view jumps back to its first zoom, and
  a cell goes from 12 px to 37. At 740 by 360 it happens at "Open a way to level 6".

### For the owner to decide

- **Should a refusal stay up once it's no longer true?** It's held for 2.5 seconds on purpose. With
  four who hatched at level 8, click Refreeze on the farm at (8, 21) while Tala is in it. Tala swims
  off, the line still reads "Tala would be frozen in.", and a second click freezes the farm. The
  warning that level 8 would go hungry is never shown. A finger isn't affected.
- **Should news cover the controls on a phone?** At 390 by 844, "Esho is the first to hatch…" covers
  all six buttons of the top bar for six seconds, unless it's closed. A tap on Pause does nothing,
  and on fast forward four tides go by.
- **Should a save with no city in it count as one that can't be read?** With `"town"` changed to
  `"towm"`, the page starts the first city without a word, and saves over the old one at the next
  tide. The old text is kept under another storage key, but the page doesn't offer it. It takes
  damage to that one word, or a later version that renames it.

## 2027-01-09, a second review, of e763345

Three more bugs, all in the ending. None loses a city or any warmth. The code is as it was for the
review above, so its bugs are still open.

"The window city" is the first city as the tests' plain player leaves it at the beat when it fits the
window: `player.play_until(4, …)`.

### What was tried

This looked where the review above didn't. It was in Chromium, apart from the last item.

- The ending at five screen sizes, two of them zoomed too, each of its buttons, and seeing it again.
- Keys behind the help and the question about a new city, held keys, other modifiers and layouts,
  and double clicks that open a dialog. Very short screens, a 4K one, and forced colors.
- A tab that the browser really froze, and one brought back by Back, while another tab built. Storage
  that's blocked, or cleared during a game. Saves made by builds of three earlier commits.
- 2,400 random keys, clicks, taps, pinches, resizes and reloads around the ending. Nothing panicked,
  and all eight cities loaded afterwards.
- A city of 422 with lit hearths, zoomed out and on fast forward. It kept 24 frames a second or more.
- Who gets to the window first, in the plain player's games on 200 seeds.

### Bugs, worst first

**1. If the player has zoomed out, the ending shows no stars.**

- Input: the window city, paused, at 1280 by 800. Press - five times, so that the whole city and the
  sky are in view, and let the clock run. Or load `{"town": …}` with rules/golden/first-release.json
  as the town, press - five times, and click "See the ending again".
- Right: the sky and the window are in view, as they are with no zoom. Seeing them is what the whole
  game leads to.
- Seen: the view jumps back to its first zoom, and stays on rows 2 to 15. "Zunoa sees the stars" and
  "There is no more ice" stand beside a screen full of ice, with no sky, window or Zunoa in it until
  the player drags. After four presses there's one row of sky. A pinch at 390 by 844 leaves none.
- Likewise, zoom out during the ending, and choose "Try new ice" and "Start over". The new city opens
  on rows 3 to 14, with no sea or founders in view.

**2. The first to get to the window isn't always the one who sees the stars.**

- Input: the window city. Point Look at the window at (5, 0), and let the clock run.
- Right: Ileo gets there first, and hatched at level 2, so the game ends with Ileo. SPEC.md ends it
  "when someone born near the top looks through the first window".
- Seen: the line reads "Ileo is here" for two beats, while the guide says "Someone is on their way".
  Ileo swims off, Zunoa arrives and stays just as long, and the ending and its line of ancestors are
  Zunoa's. Someone was passed over on 5 of the 200 seeds: 4, 14, 75, 99 and 105.

**3. During the ending, Pause says that you can still build.**

- Input: press Pause or P while the ending shows.
- Right: it doesn't say so, since the tools are put away until "Keep building".
- Seen: "Paused. You can still build." appears over the sky.

### For the owner to decide

- **Should a short screen open on the first step?** At 667 by 320, a phone on its side under the
  browser's bar, the guide says "Fit a door just over the dashed line". The view is mostly sea, with
  no dashed line and no "Choose Door, and fit it here", and that step doesn't say to drag.
- **Should the game be playable at a large browser zoom?** At 427 by 267, which is 1280 by 800 at
  300%, the ice is 53 px tall. At 320 by 200, which is 400%, there's no ice at all.
- **Should holding P be one press, as holding Z is?** Each repeat switches Pause on or off, so a long
  press may leave the clock running.
