.nights { display: grid; gap: 0.4rem; margin: 0; padding: 0; list-style: none; }
.nights li { margin: 0; }

.nights button {
  display: grid;
  grid-template-columns: 1fr auto;
  gap: 0 0.5rem;
  align-items: center;
  width: 100%;
  padding: 0.55rem 0.8rem;
  border: 1px solid var(--edge);
  border-radius: 0.5rem;
  font-size: 1.3rem;
  text-align: start;
}

.nights button:hover { background: #ffffff0d; }
.nights button[aria-current="true"] { border-color: var(--ember); }
.nights strong { display: block; font-family: var(--font-heading); font-size: 1.15rem; font-weight: 500; }
.nights small { display: block; color: var(--faded); font-size: 0.8rem; }
.restacked { display: flex; grid-column: 1 / -1; align-items: center; justify-content: end; gap: 0.5rem; }
