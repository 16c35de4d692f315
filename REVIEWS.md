# Reviews

## 2027-01-09, of 893acbb

Three small bugs, all in the page's view and pointer. None was found in the game's rules.

A cell is (column, row), counted from 0 at the top left.

### What was tried

All of it was in Chromium, apart from the last item.

- About 2,100 random clicks with the seven building tools, and 210 cuts taken back, some after the
  clock had run. A separate model of README.md's rules agreed on every refusal, price, pressure,
  refund and income, and on each preview's words about pressure, hunger and hearths.
- Z with Caps Lock, Ctrl and ⌘, a held Enter, a right click, a drag off the ice, a finger and an
  emulated pen. The buttons at 120 screen sizes. Two tabs that cut and take back in turn, and a new
  city after the ending.
- Full storage, and saves that are empty, cut short, or have false relics and chronicles.
- A city of 400 with farms in nearly every cell, which kept about 60 frames a second on fast forward.
- 10,000 seeds, which all had seven relics and a way up. In 60 cities of 1,440 random tries each,
  whatever the guide said to wait for came, and every save loaded.

### Bugs, worst first

**1. After a zoom by the keys, a click cuts a different cell from the one that's previewed.**

- Input: the first city, paused, at 1280 by 800. Choose Refreeze, and point the mouse at the middle
  of (9, 22). Press + twice, and click without moving the mouse.
- Right: the line and the outline are of the cell that a click would cut, or are put away.
  README.md says that under the mouse the line "says what a cut would cost and change", and a click
  has no other warning.
- Seen: the outline stays on (9, 22), and the line still reads "Solid ice, in layer 8." The click
  refreezes the founders' farm at (8, 21). The line reads the same afterwards.

**2. Look often finds nobody when it's pointed right at someone in the sea.**

- Input: the first city, paused, at 1280 by 800. Choose Look, and point at the middle of each
  founder as they drift.
- Right: "The open sea, at level 8. Tala is here, and can bear…", each time. The tool says "Point at
  a place to see what’s there, and who.", and the founders are the only people that a new player
  can try it on.
- Seen: in 12 of 24 tries the line showed only the tool's own description, as if nothing were there.
  That was whenever the founder was drawn more than about 55 px under the ice.

**3. On a phone on its side, the player's zoom is thrown away when the guide's words change.**

- Input: 844 by 390, with a door at (7, 20), a nursery at (7, 19) and a farm at (8, 19). Pinch out
  to see more of the ice, and let the clock run without touching anything.
- Right: the view stays as the player set it, as it does at 667 by 375 through the same steps.
- Seen: when the guide turns to "Level 7 is growing up", the view jumps back to its first zoom, and
  a cell goes from 12 px to 37. At 740 by 360 it happens at "Open a way to level 6".

### For the owner to decide

- **Should a refusal stay up once it's no longer true?** It's held for 2.5 seconds on purpose. With
  four who hatched at level 8, click Refreeze on the farm at (8, 21) while Tala is in it. Tala swims
  off, the line still reads "Tala would be frozen in.", and a second click freezes the farm. The
  warning that level 8 would go hungry is never shown. A finger isn't affected.
- **Should news cover the controls on a phone?** At 390 by 844, "Esho is the first to hatch…" covers
  all six buttons of the top bar for six seconds, unless it's closed. A tap on Pause does nothing,
  and on fast forward four tides go by.
- **Should a save with no city in it count as one that can't be read?** With `"town"` changed to
  `"towm"`, the page starts the first city without a word, and saves over the old one at the next
  tide. The old text is kept under another storage key, but the page doesn't offer it. It takes
  damage to that one word, or a later version that renames it.
