.gpx-report { display: flex; flex: none; align-items: center; gap: 8px; }
.lines { flex: 1; overflow: auto; max-height: 4.6lh; overflow-wrap: anywhere; }
p { margin: 0; }
button { flex: none; }
