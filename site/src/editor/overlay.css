.overlay { position: absolute; inset: 0 0 auto; width: 100%; border-radius: 8px 8px 0 0; touch-action: none; user-select: none; }
.overlay:focus:not(:focus-visible) { outline: none; }
.overlay.draw { cursor: crosshair; }
.overlay.playing > * { display: none; }

polyline { fill: none; stroke: #22272b; stroke-linecap: round; stroke-linejoin: round; pointer-events: none; }
.stroke { stroke-width: 4; }
.guide { stroke-width: 2; stroke-dasharray: 6 8; opacity: 0.7; }
.aim { fill: white; stroke: #22272b; stroke-width: 2.5; pointer-events: none; }

/* The handles stay out of the picture until they're wanted. */
.handles { opacity: 0; cursor: grab; transition: opacity 0.15s; }
.overlay:hover .handles, .overlay:focus-visible .handles { opacity: 1; }
.stop { fill: transparent; stroke: #22272b80; stroke-width: 1.5; }
.bend { fill: white; stroke: #22272b; stroke-width: 2; }
.gap { fill: #ffffffc0; stroke: #22272b90; stroke-width: 1.2; }
.handles circle:hover { stroke: #22272b; stroke-width: 3; }
@media (hover: none) { .overlay:focus .handles { opacity: 1; } }

.selected { fill: none; stroke: white; stroke-width: 3; filter: drop-shadow(0 0 2px #000); pointer-events: none; }
.crowded { fill: #f2b01e50; stroke: #8a4b00; stroke-width: 2.5; stroke-dasharray: 4 3; pointer-events: none; }

.invitation {
  position: absolute;
  inset: 40% auto auto 50%;
  display: grid;
  gap: 2px;
  width: max-content;
  max-width: 90%;
  margin: 0;
  padding: 14px 22px;
  border-radius: 10px;
  background: #1b2126e0;
  text-align: center;
  translate: -50% -50%;
  pointer-events: none;
}
.invitation b { font-size: 17px; }
