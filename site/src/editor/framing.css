.framing { width: min(60rem, 100vw - 2rem); }

/* The route stays still in the frame, and the picture is dragged beneath it. */
.under-route { position: relative; }
.route { position: absolute; inset: 0 0 auto; width: 100%; pointer-events: none; }
.route polyline { fill: none; stroke: #e4432d; stroke-width: 4; stroke-linecap: round; stroke-linejoin: round; }
.route .edge { stroke: white; stroke-width: 8; }
.route circle { fill: #22272b; stroke: white; stroke-width: 2.5; }
