.transport { display: flex; flex: none; align-items: center; gap: 2px; }
.play { width: 6rem; margin-inline-end: 6px; }
.clock { margin: 0 0 0 8px; white-space: nowrap; font-variant-numeric: tabular-nums; }
.clock b { display: inline-block; min-width: 3.8rem; }
