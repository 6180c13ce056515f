@import "stet/look";

@palette { color: #e8893a; gray: warm }

:root {
  --font-heading: "Iowan Old Style", "Palatino Linotype", Palatino, Georgia, "Liberation Serif", serif;
  --night: #100d0e;
  --paper: #f3e7d3;
  --faded: #b9aa96;
  --ember: #ff9a3c;
  --good: #7fdc8c;
  --bad: #ff8590;
  --panel: #1e1817;
  --edge: #43352f;
  background: var(--night);
}

body { background: var(--night); }

.game {
  max-width: none;
  padding: 0;
  background: none;
  color: var(--paper);
}

.top {
  display: flex;
  align-items: center;
  gap: 0.25rem;
  min-height: 3rem;
  padding: 0 1rem;
}

.top h1 { margin: 0 auto 0 0; font-size: 1.35rem; font-weight: 500; }

.top [aria-pressed="true"] { color: var(--ember); }

/* The kiln is as large as it can be while the orders still show below it. */
.scene { position: relative; max-width: max(46rem, (100dvh - 11.5rem) * 1280 / 600); margin: 0 auto; }

#kiln {
  display: block;
  width: 100%;
  aspect-ratio: 1280 / 600;
  cursor: crosshair;
  touch-action: none;
  user-select: none;
}

#kiln.stacking { cursor: grab; }
#kiln.stacking:active { cursor: grabbing; }
#kiln:focus-visible { outline: 1px solid #ff9a3c55; outline-offset: -1px; }

/* These two lie over the empty sky and the empty hillside. */
.tonight, .yard { position: absolute; pointer-events: none; }
.tonight { top: 1rem; left: 1.25rem; max-width: 31%; transition: opacity 1s; }
.tonight.gone { opacity: 0; }
.tonight h2 { margin: 0; font-family: var(--font-heading); font-size: 2rem; font-weight: 500; }
.tonight p { margin: 0.25rem 0 0; color: #c9cbe4; }

.yard { right: 1rem; bottom: 0.75rem; display: grid; justify-items: end; gap: 0.5rem; }
.choices { display: flex; align-items: end; gap: 0.5rem; }
.yard button { pointer-events: auto; }
.news { max-width: 23rem; margin: 0; text-align: end; text-shadow: 0 1px 4px black; }

@media (width < 68rem) or (height < 44rem) {
  .tonight p { font-size: 0.8rem; }
  .tonight h2 { font-size: 1.4rem; }
  .news { max-width: 19rem; font-size: 0.8rem; }
}

/* On a small picture there's no room for the woodpile, so it goes below. */
@media (width < 60rem) or (height < 38rem) {
  .yard { position: static; display: flex; align-items: center; justify-content: space-between; padding: 0.4rem 0.5rem 0; }
  .news { text-align: start; }
}

/* In a narrow window the news would push the woodpile off the page, so it goes below that. */
@media (width < 44rem) {
  .yard { flex-direction: column-reverse; align-items: stretch; gap: 0.3rem; }
  .choices { justify-content: end; }
}

/* A phone that's held sideways has no room below the picture either, so the woodpile goes beside it. */
@media (width >= 34rem) and (height < 30rem) {
  .scene { display: grid; grid-template: auto 1fr / minmax(0, calc((100svh - 5.5rem) * 1280 / 600)) 11.5rem; justify-content: center; align-items: start; max-width: none; }
  .tonight { position: static; max-width: none; padding: 0 0.5rem 0.2rem; font-size: 0.75rem; line-height: 1.2; }
  .tonight h2 { display: inline; margin-right: 0.4rem; font-size: 1rem; }
  .tonight p { display: inline; font-size: inherit; }
  .yard { grid-area: 1 / 2 / 3; }
  .yard, .choices { flex-direction: column-reverse; align-items: stretch; gap: 0.3rem; }
}

/* The kiln climbs up the screen. keys.stet has the same query, to turn the arrows with it. */
@media (width < 44rem) and (orientation: portrait) {
  .top { gap: 0; padding: 0 0.25rem 0 0.75rem; }
  .top h1 { font-size: 1.15rem; }
  .top button { padding-inline: 0.6rem; }

  .tonight { position: static; max-width: none; padding: 0 0.75rem 0.4rem; }
  .tonight h2 { display: inline; margin-right: 0.4rem; font-size: 1.05rem; }
  .tonight p { display: inline; }
  #kiln { width: min(100%, max(15rem, (100svh - 12.5rem) * 420 / 600)); aspect-ratio: 420 / 600; margin: auto; }
  .choices { flex-direction: row-reverse; align-items: stretch; }
  /* With two buttons beside the woodpile, each label takes two lines. */
  .choices:has(> button + button) > button { flex: 0 0 4rem; padding: 0.2rem; line-height: 1.2; white-space: normal; }
  .yard .choices.stacking > button { flex: 1; min-height: 3rem; }
  .news { max-width: none; min-height: 2lh; padding: 0 0.25rem; font-size: 0.8rem; }
}
