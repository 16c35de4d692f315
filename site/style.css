@import "stet/look";

@palette { color: #ffd479; gray: cool }

:root {
  --font-heading: "Iowan Old Style", "Palatino Linotype", Palatino, Georgia, "Liberation Serif", serif;
  --deep: #050b1a;
  --panel: #0a1428;
  --raised: #13233f;
  --edge: #20355a;
  --ink: #e4eefb;
  --faint: #9db2cf;
  --gold: #ffd479;
  --good: #9dffcf;
  --bad: #ff9aa4;
  --caution: #ffa94d;
}

body { background: var(--deep) }

.game {
  display: grid;
  grid-template:
    "bar bar" auto
    "stage guide" auto
    "stage records" minmax(0, 1fr)
    "dock records" auto / minmax(0, 1fr) 20rem;
  height: 100dvh;
  overflow: hidden;
  color: var(--ink);
  background: var(--panel);
}

/* The bar along the top */

.bar {
  grid-area: bar;
  anchor-name: --bar;
  display: flex;
  align-items: center;
  gap: 1.25rem;
  padding: 0.5rem 1rem;
  border-bottom: 1px solid var(--edge);
}

.bar h1 { margin: 0 auto 0 0; font-size: 1.4rem; font-weight: 400; white-space: nowrap }

.figures { display: flex; gap: 1.5rem; margin: 0 }
.figures div, .figures dt, .figures dd { display: flex; align-items: center; gap: 0.4rem; margin: 0 }
.figures dt, .figures small { color: var(--faint); font-size: 0.85rem; font-weight: 400; white-space: nowrap }
.figures b { min-width: 2ch; font-size: 1.3rem; font-variant-numeric: tabular-nums }
.warmth b, .warmth svg { color: var(--gold) }

.controls { display: flex; gap: 0.15rem }
.controls [aria-pressed="true"] { background: var(--gold); color: var(--deep) }

/* The canvas */

.stage { grid-area: stage; position: relative; container-type: size; min-height: 0 }

.stage canvas {
  position: absolute;
  inset: 0;
  width: 100%;
  height: 100%;
  cursor: crosshair;
  touch-action: none;
}

.stage canvas:focus-visible { outline-offset: -2px }

.paused {
  position: absolute;
  top: 0.75rem;
  left: 50%;
  margin: 0;
  padding: 0.3rem 0.9rem;
  border-radius: 1rem;
  background: rgb(5 11 26 / 0.8);
  white-space: nowrap;
  pointer-events: none;
  translate: -50%;
}

/* It would hide too much of a short view, and the Pause button is lit anyway. */
@container (height < 300px) {
  .paused { display: none }
}

/* The tools */

.dock {
  --report-height: 2.7rem;
  grid-area: dock;
  position: relative;
  padding: var(--report-height) 0.75rem 0.6rem;
  border-top: 1px solid var(--edge);
}

/* A long sentence grows up over the ice, so that it can't move the ice under the pointer. It stops
   a pixel short of the buttons, which rounding would otherwise let it touch. */
.report {
  position: absolute;
  inset: auto 0 calc(100% - var(--report-height) + 1px);
  display: grid;
  place-content: center;
  min-height: calc(var(--report-height) - 1px);
  margin: 0;
  padding: 0.1rem 0.3rem;
  background: var(--panel);
  pointer-events: none;
  color: var(--faint);
  font-size: 0.95rem;
  line-height: 1.2;
  text-align: center;
}

.verdict-neutral { color: var(--ink) }
.verdict-allowed { color: var(--good) }
.verdict-costly { color: var(--gold) }
.verdict-refused { color: var(--bad) }

/* No other line is filled or has a sign, so this one doesn't rely on its hue. */
.report.caution { border-bottom: 0.2rem solid var(--panel); background: var(--caution); color: var(--deep) }
.report svg { display: inline; width: 1.1em; height: 1.1em; margin-inline-end: 0.3em; vertical-align: -0.18em }

.tools { display: flex; justify-content: center; gap: 0.4rem }

.tool, .take-back {
  display: grid;
  flex: 0 1 7.5rem;
  grid-template-columns: auto 1fr;
  align-items: center;
  gap: 0 0.45rem;
  min-width: min-content;
  padding: 0.4rem 0.5rem;
  border: 1px solid var(--edge);
  border-radius: 0.7rem;
  background: var(--raised);
  color: var(--ink);
  font-size: 0.9rem;
  line-height: 1.2;
  text-align: start;
}

.tool svg { grid-row: span 2; width: 1.4rem; height: 1.4rem }
.tool small { color: var(--gold); font-size: 0.75rem }
.tool:hover, .take-back:hover { border-color: var(--faint) }
.tool[aria-pressed="true"] { border-color: var(--gold); background: var(--gold); color: var(--deep) }
.tool[aria-pressed="true"] small { color: inherit }

/* It shares the tools' row, which is no taller for it. It's unfilled, since it's never chosen. */
.take-back { background: none; white-space: nowrap }
.take-back svg { width: 1.4rem; height: 1.4rem }

/* The goal, the ladder and the chronicle */

.guide, .records { border-inline-start: 1px solid var(--edge) }

.guide {
  grid-area: guide;
  min-height: 8.2rem;
  padding: 0.9rem 1rem;
  background: linear-gradient(#1b2a46, var(--panel));
}

.guide h2 { margin: 0 0 0.3rem; color: var(--gold); font: 1.25rem var(--font-heading) }
.guide p { margin: 0; font-size: 0.92rem; line-height: 1.4 }

.records { grid-area: records; padding: 0 1rem 1rem; overflow-y: auto }

.ladder h2, .chronicle h2 {
  margin: 0.7rem 0 0.4rem;
  color: var(--faint);
  font: 600 0.72rem var(--font-sans);
  letter-spacing: 0.12em;
  text-transform: uppercase;
}

.ladder ol, .chronicle ol { display: grid; gap: 0.2rem; margin: 0; padding: 0; list-style: none }
.ladder li, .chronicle li { margin: 0 }

.rung {
  --glow: hsl(var(--hue) 70% 78%);
  display: grid;
  grid-template: "level census hearth" "level dots hearth" "level wish hearth" / auto 1fr auto;
  align-content: center;
  align-items: center;
  gap: 0 0.45rem;
  width: 100%;
  min-height: 2.3rem;
  padding: 0.25rem 0.4rem;
  border-radius: 0.55rem;
  background: hsl(var(--hue) 55% 16%);
  font-size: 0.8rem;
  line-height: 1.2;
  text-align: start;
  white-space: normal;
}

.rung:hover { background: hsl(var(--hue) 55% 22%) }
.rung.unsettled { color: var(--faint) }
.rung.unsettled:not(:hover) { background: hsl(var(--hue) 30% 50% / 0.07) }
.rung b { grid-area: level; width: 1.2rem; color: var(--glow); font-size: 1.1rem; text-align: center }

.census { grid-area: census }

.wish { grid-area: wish; margin-top: 2px; color: var(--faint); font-size: 0.72rem }
.wish::first-letter { text-transform: uppercase }
.wish em { color: var(--glow); font-style: normal }

.hearth { grid-area: hearth; display: grid; justify-items: center; width: 1.6rem; color: var(--faint); font-size: 0.65rem }
.hearth svg { width: 1.1rem; height: 1.1rem }
.hearth.lit { color: var(--gold); filter: drop-shadow(0 0 0.3rem var(--caution)) }

.dots { grid-area: dots; display: flex; gap: 3px }
.dots i { width: 9px; height: 9px; margin-top: 2px; border: 1px solid var(--glow); border-radius: 50% }
.dots .grown { background: var(--glow) }
.dots .young { background: radial-gradient(var(--glow) 30%, transparent 40%) }

.chronicle ol { gap: 0.6rem; font-size: 0.88rem; line-height: 1.35 }
.chronicle small { display: block; color: var(--faint); font-size: 0.72rem }

/* The ending */

.ending {
  grid-area: guide / guide / records / records;
  display: grid;
  align-content: safe center;
  gap: 1.1rem;
  padding: 1.25rem;
  overflow-y: auto;
  border-inline-start: 1px solid var(--edge);
  background: linear-gradient(#191a4a, var(--panel));
  animation: dawn 2s ease-out;
}

@keyframes dawn { from { opacity: 0 } }

.ending > * { margin: 0 }
.ending h2 { outline: none; color: var(--gold); font: 2rem / 1.1 var(--font-heading) }
.ending p { font: 1.08rem / 1.45 var(--font-heading) }

.line { display: flex; flex-wrap: wrap; gap: 0.3rem; padding: 0; list-style: none }

.line li {
  margin: 0;
  padding: 0.15rem 0.6rem;
  border-radius: 1rem;
  background: hsl(var(--hue) 55% 22%);
  font-size: 0.85rem;
}

.line b { color: hsl(var(--hue) 70% 78%) }

.score { display: flex; flex-wrap: wrap; justify-content: space-between; gap: 0.5rem; white-space: nowrap }
.score dt { color: var(--faint); font-size: 0.75rem }
.score dd { margin: 0; font-size: 1.2rem }

.choices { display: grid; grid-template-columns: 1fr 1fr; gap: 0.5rem }
.choices button:not(.primary) { border: 1px solid var(--edge); background: var(--raised) }
.choices .primary { grid-column: span 2 }

/* Dialogs and toasts */

.toasts { width: min(18rem, 100vw - 2rem) }
.toast { border: 1px solid var(--gold); background: var(--raised); color: var(--ink) }

dialog { border: 1px solid var(--edge); background: var(--panel); color: var(--ink) }

.help { width: min(46rem, 100vw - 1.5rem); max-width: none }
.help h2 { outline: none; color: var(--gold); font: 1.7rem var(--font-heading) }
.help .shortcuts { display: grid; grid-template-columns: repeat(auto-fit, minmax(12rem, 1fr)); gap: 0 2rem }

.lessons { display: grid; grid-template-columns: repeat(auto-fit, minmax(16rem, 1fr)); gap: 0.7rem }
.lessons div { padding: 0.7rem 0.9rem; border-radius: 0.7rem; background: var(--raised) }
.lessons dt { color: var(--gold); font-weight: 600 }
.lessons dd { margin: 0.2rem 0 0; font-size: 0.92rem }

/* Small screens */

.when-small { display: none }

@media (width < 80rem) {
  .tool, .take-back { grid-template-columns: 1fr; justify-items: center; padding: 0.35rem 0.1rem; font-size: 0.72rem }
  .take-back { align-content: center }
  .tool svg { grid-row: auto }
  .tool small { font-size: 0.68rem }
  .tools { gap: 0.2rem }
}

@media (width < 66rem) {
  .figures dt span { position: absolute; clip-path: inset(50%) }
}

@media (width < 50rem), (height < 30rem) {
  .game { grid-template: "bar" auto "guide" auto "stage" minmax(0, 1fr) "dock" auto / minmax(0, 1fr) }
  .when-small { display: block }
  .records { display: none }

  .bar { flex-wrap: wrap; justify-content: space-between; gap: 0 0.5rem; padding: 0.3rem 0.6rem }
  .bar h1 { font-size: 1.05rem }
  .figures { gap: 0.6rem }
  .figures div, .figures dd { gap: 0.2rem }
  .figures b { font-size: 1.1rem }
  .figures small { font-size: 0.72rem }
  .controls { gap: 0 }

  .guide { height: 5rem; min-height: 0; padding: 0.4rem 0.75rem; overflow-y: auto; border: 0 }
  .guide h2 { margin: 0; font-size: 1.05rem }
  .guide p { font-size: 0.8rem; line-height: 1.3 }

  .dock { --report-height: 3.1rem; padding: var(--report-height) 0.3rem 0.4rem }
  .report { font-size: 0.8rem }

  .ending { grid-area: dock; gap: 0.6rem; max-height: 50dvh; padding: 0.75rem; border: 0 }
  .ending h2 { font-size: 1.5rem }
  .ending p { font-size: 0.95rem; line-height: 1.3 }

  /* News hangs from the bar, and is small enough for three pieces to stop short of the line. A
     browser that has no anchors allows for the bar at its tallest. */
  .toasts { --toasts-inset: 6.25rem 0.5rem auto auto; width: calc(100vw - 1rem) }
  .toast { margin-block: 0.2rem 0; padding-block: 0.15rem; font-size: 0.8rem; line-height: 1.2 }

  @supports (top: anchor(bottom)) {
    .toasts { --toasts-inset: anchor(--bar bottom) 0.5rem auto auto }
  }
}

@media (width < 36rem) {
  .figures { order: 1; width: 100%; gap: 1.25rem }
  .controls button { width: 2rem; min-width: 0 }
}

/* Eight labels don't fit across an upright phone. */
@media (width < 30rem) {
  .tools { display: grid; grid-template-columns: repeat(4, auto) 2.75rem; justify-content: stretch }
  .tool { grid-template-columns: auto 1fr; justify-items: start; gap: 0 0.2rem; padding: 0.3rem }
  .tool svg { grid-row: span 2; width: 1.1rem; height: 1.1rem }
  .take-back { grid-area: 1 / 5 / span 2; white-space: normal; text-align: center }
}

/* On the narrowest, each icon moves under its label to leave room for Take back. */
@media (width < 24rem) {
  .tool span { grid-area: 1 / 1 / auto / span 2 }
  .tool svg { grid-row: auto; width: 0.8rem; height: 0.8rem }
}

/* A phone on its side has only room for a line of each. */
@media (height < 30rem) {
  .guide { height: auto; padding-block: 0.1rem }
  .guide h2, .guide p { display: inline; margin-inline-end: 0.5rem; font-size: 0.8rem }
  .dock { --report-height: 1.6rem }
  .tool, .take-back { grid-template-columns: 1fr; justify-items: center; padding: 0.15rem 0.1rem }
  .tool svg { display: none }
  .tool span { grid-area: auto }
  .take-back svg { width: 0.8rem; height: 0.8rem }
}
