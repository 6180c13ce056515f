.dawn {
  display: flex;
  flex-direction: column;
  min-height: calc(100dvh - 3rem);
  padding: 1.5rem clamp(0.75rem, 3vw, 2.5rem);
  /* Two far hills, the sun, and the morning sky. */
  background:
    radial-gradient(max(60vw, 30rem) 3rem at 85% 100%, #dcc7a8 99%, transparent),
    radial-gradient(max(70vw, 30rem) 2.25rem at 15% 100%, #e6d3b8 99%, transparent),
    radial-gradient(60rem 26rem at 0 0, #ffd79a, transparent),
    linear-gradient(#f6d9c4, #faf0df 45%, #f1e3cb);
  color: #33231a;
  animation: appear 0.7s;
}

header { width: 100%; max-width: 80rem; margin: 0 auto; display: flex; flex-wrap: wrap; gap: 1rem; align-items: center; justify-content: space-between; }
p, h2, h3 { margin: 0; }
h2, h3 { font-family: var(--font-heading); font-weight: 500; }
h2 { font-size: clamp(1.5rem, 4vw, 2.3rem); outline: none; }
.eyebrow { color: #7a4a26; font-size: 0.8rem; letter-spacing: 0.1em; text-transform: uppercase; }
.restacked { color: #7a4a26; font-weight: 600; }
.takings { margin-top: 0.25rem; font-size: 1rem; }

.table {
  display: flex;
  flex-wrap: wrap;
  justify-content: center;
  gap: 0.75rem 0;
  margin: auto;
  padding: 1rem 0;
  max-width: 80rem;
  width: 100%;
  list-style: none;
}

/* Each pot brings its own piece of the plank that they all stand on. */
.table li { display: grid; flex: 0 0 max(20%, min(50%, 11.5rem)); align-content: start; justify-items: center; margin: 0; }
.table :global(canvas) { z-index: 1; width: min(100%, 12.5rem); animation: lift-out 0.7s backwards; animation-delay: inherit; }

.label {
  width: 100%;
  margin-top: -2.4rem;
  padding-top: 3.1rem;
  background: linear-gradient(#c9a074, #d8b488 2rem, #96693f 2rem, #86592f 2.55rem, #0002 2.55rem, transparent 3.1rem);
  text-align: center;
}

h3 { font-size: 1.25rem; }
.facts, .sale { color: #685244; font-size: 0.8rem; }
.sale.filled { color: #1d6630; }

@keyframes appear { from { opacity: 0; } }
@keyframes lift-out { from { opacity: 0; translate: 0 -2rem; } }

@media (prefers-reduced-motion: reduce) {
  .dawn, .table :global(canvas) { animation: none; }
}
