@import "stet/look";

@palette { color: #e8893a; gray: warm }

:root {
  --font-heading: "Iowan Old Style", "Palatino Linotype", Palatino, Georgia, "Liberation Serif", serif;
  --night: #100d0e;
  --paper: #f3e7d3;
  background: var(--night);
}

body { background: var(--night); }

.game {
  /* The kiln is as large as it can be while the orders still show below it. */
  max-width: max(56rem, (100dvh - 12.5rem) * 1280 / 600);
  margin: 0 auto;
  padding: 0;
  color: var(--paper);
}

.top {
  display: flex;
  align-items: center;
  gap: 0.25rem;
  min-height: 3rem;
  padding: 0 1rem;
}

.top h1 { margin: 0 auto 0 0; font-size: 1.35rem; font-weight: 500; }

.scene { position: relative; }

#kiln { display: block; width: 100%; aspect-ratio: 1280 / 600; }
