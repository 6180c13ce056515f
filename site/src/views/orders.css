.orders {
  display: grid;
  grid-template-columns: repeat(auto-fit, minmax(7.3rem, 1fr));
  gap: 0.35rem;
  margin: 0;
  padding: 0.5rem;
  list-style: none;
}

.order {
  display: grid;
  align-content: space-between;
  gap: 0.2rem;
  margin: 0;
  padding: 0.25rem 0.45rem 0.3rem;
  border: 1px solid var(--edge);
  border-radius: 0.5rem;
  background: var(--panel);
  font-size: 0.72rem;
  line-height: 1.25;
  font-variant-numeric: tabular-nums;
}

.order.ready { border-color: var(--good); }
.order.lost { border-color: #8a3640; }

.heading { display: flex; align-items: center; gap: 0.1rem; }
.heading :global(canvas) { flex: none; width: 2rem; margin-left: -0.35rem; }
.heading small { display: block; color: var(--faded); font-size: inherit; }
.heading b { color: var(--paper); }
.heading strong { font-size: 0.76rem; }

.gauge { display: grid; grid-template-columns: 1fr auto; gap: 2px 0; color: var(--faded); white-space: nowrap; }
.gauge.heat { --fill: #ff8a34; }
.gauge.ash { --fill: #a9dccb; }
.gauge b { color: var(--paper); }
.gain { color: var(--fill); }
.over .gain { color: var(--bad); }

.track { position: relative; grid-column: 1 / -1; height: 6px; margin-bottom: 2px; background: #0c0909; }
.track i { position: absolute; inset: 0 auto 0 0; }
.now { background: var(--fill); transition: width 0.6s; }
.next { background: var(--fill); opacity: 0.4; }
.over .next { background: var(--bad); opacity: 0.8; }
.track .band { top: -2px; bottom: -2px; border: 1px solid var(--paper); border-radius: 2px; }

.progress { margin: 0; color: var(--faded); }
.ready .progress { color: var(--good); font-weight: 600; }
.lost .progress, .chip-note { color: var(--bad); }
.behind { color: #a9bcff; font-weight: 600; }
