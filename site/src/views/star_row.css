.stars { display: inline-flex; gap: 0.1em; vertical-align: -0.05em; color: #8d7b6a; }
.stars span { display: flex; }
.stars :global(svg) { width: 0.85em; height: 0.85em; stroke-width: 1.5; }
.earned { color: #b8640a; }
.earned :global(svg) { fill: #ffb52e; }
