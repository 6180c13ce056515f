.help { width: min(54rem, 100vw - 1.5rem); max-width: none; }
h2 { outline: none; }
h3 { margin: 0.75rem 0 0.2rem; color: var(--ember); font-size: 0.95rem; }
p { margin: 0; }
p + p { margin-top: 0.5rem; }

.chart {
  display: grid;
  grid-template-columns: repeat(8, 1fr);
  gap: 0.5rem 0;
  margin: 0.75rem 0 0;
  padding: 0.5rem 0 0.6rem;
  border-radius: 0.5rem;
  background: #efe0c8;
  color: #33231a;
  list-style: none;
}

.chart li { display: grid; justify-items: center; margin: 0; font-size: 0.82rem; line-height: 1.3; }
.chart small { color: #685244; }
.chart :global(canvas) { width: min(100%, 5.5rem); }
.sections { display: grid; grid-template-columns: 3fr 2fr; gap: 2rem; }

@media (width < 48rem) {
  .chart { grid-template-columns: repeat(4, 1fr); }
  .sections { display: block; }
}
