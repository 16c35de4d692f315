@import "stet/look";

@palette { color: #58b7e8; gray: cool }

:root {
  --font-heading: "Iowan Old Style", "Palatino Linotype", Palatino, Georgia, "Liberation Serif", serif;
  --deep: #050b1a;
  --panel: #0a1428;
  --raised: #13233f;
  --edge: #20355a;
  --ink: #e4eefb;
  --faint: #9db2cf;
  --gold: #ffd479;
  --good: #9dffcf;
  --bad: #ff9aa4;
}

body { background: var(--deep) }

.game {
  display: grid;
  grid-template: "bar" auto "stage" 1fr "dock" auto / minmax(0, 1fr);
  height: 100dvh;
  overflow: hidden;
  color: var(--ink);
  background: var(--panel);
}

/* The bar along the top */

.bar {
  grid-area: bar;
  display: flex;
  align-items: center;
  gap: 1.25rem;
  padding: 0.5rem 1rem;
  border-bottom: 1px solid var(--edge);
}

.bar h1 { margin: 0 auto 0 0; font-size: 1.4rem; font-weight: 400; white-space: nowrap }

.figures { display: flex; gap: 1.5rem; margin: 0 }
.figures div, .figures dt, .figures dd { display: flex; align-items: center; gap: 0.4rem; margin: 0 }
.figures dt, .figures small { color: var(--faint); font-size: 0.85rem; font-weight: 400; white-space: nowrap }
.figures b { min-width: 2ch; font-size: 1.3rem; font-variant-numeric: tabular-nums }
.warmth b, .warmth svg { color: var(--gold) }

/* The canvas */

.stage { grid-area: stage; position: relative; min-height: 0 }

.stage canvas {
  position: absolute;
  inset: 0;
  width: 100%;
  height: 100%;
  cursor: crosshair;
  touch-action: none;
}

/* The tools */

.dock { grid-area: dock; padding: 0 0.75rem 0.6rem; border-top: 1px solid var(--edge) }

/* Its height is fixed, so that a long sentence can't move the ice under the pointer. */
.report {
  display: grid;
  place-content: center;
  height: 2.7rem;
  margin: 0;
  overflow: hidden;
  color: var(--faint);
  font-size: 0.95rem;
  line-height: 1.2;
  text-align: center;
}

.verdict-neutral { color: var(--ink) }
.verdict-allowed { color: var(--good) }
.verdict-costly { color: var(--gold) }
.verdict-refused { color: var(--bad) }

.tools { display: flex; justify-content: center; gap: 0.4rem }

.tool {
  display: grid;
  flex: 0 1 7.5rem;
  grid-template-columns: auto 1fr;
  align-items: center;
  gap: 0 0.55rem;
  min-width: 0;
  padding: 0.4rem 0.65rem;
  border: 1px solid var(--edge);
  border-radius: 0.7rem;
  background: var(--raised);
  color: var(--ink);
  font-size: 0.9rem;
  line-height: 1.2;
  text-align: start;
}

.tool svg { grid-row: span 2; width: 1.4rem; height: 1.4rem }
.tool small { color: var(--gold); font-size: 0.75rem }
.tool:hover { border-color: var(--faint) }
.tool[aria-pressed="true"] { border-color: var(--gold); background: var(--gold); color: var(--deep) }
.tool[aria-pressed="true"] small { color: inherit }
