.woodpile { display: flex; gap: 0.5rem; }

.wood {
  display: grid;
  grid-template-columns: 1fr;
  gap: 0.25rem;
  min-width: 9.5rem;
  padding: 0.5rem 0.7rem;
  border: 1px solid var(--edge);
  border-radius: 0.6rem;
  background: var(--panel);
  color: var(--paper);
  text-align: start;
  --bark: #e6b872;
}

.wood.oak { --bark: #b0a496; }
.wood[aria-pressed="true"]:enabled { border-color: var(--ember); box-shadow: 0 0 0 1px var(--ember); }
.wood:disabled { opacity: 0.55; }
.wood strong { display: flex; justify-content: space-between; }
.wood small { color: var(--faded); }

.sticks { display: flex; gap: 3px; }
.sticks i { width: 5px; height: 1.25rem; border-radius: 2px; background: var(--bark); rotate: 10deg; }
.sticks i.spent { opacity: 0.15; }

@media (width < 68rem) or (height < 44rem) {
  .wood { padding: 0.3rem 0.6rem; }
  .wood small { display: none; }
  .sticks i { height: 0.9rem; }
}

@media (width < 44rem) {
  .woodpile, .wood { flex: 1; min-width: 0; }
  .wood { grid-template-columns: minmax(0, 1fr); padding-inline: min(0.6rem, 2vw); }
  .sticks { gap: 2px; }
  .sticks i { flex: 0 1 5px; }
}

/* Beside the picture, one wood is above the other. */
@media (width >= 34rem) and (height < 30rem) {
  .woodpile { flex-direction: column; gap: 0.3rem; }
  .wood { grid-template-columns: minmax(0, 1fr); gap: 0; padding-block: 0.1rem 0.25rem; }
}
