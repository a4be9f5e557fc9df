.track { position: relative; min-width: 900px; user-select: none; }

.ruler {
  position: relative;
  height: 26px;
  background: linear-gradient(to right, var(--border) 1px, transparent 1px) 0 100% / 2.5% 7px repeat-x;
}
.ruler span {
  position: absolute;
  inset-block: 4px 0;
  padding-inline-start: 5px;
  border-inline-start: 1px solid var(--input);
  color: var(--muted-foreground);
  font-size: 11px;
}

/* The slider takes the pointer and the keys, and the playhead shows its value. */
.ruler input { position: absolute; inset: 0; width: 100%; height: 100%; margin: 0; opacity: 0; appearance: none; cursor: pointer; }
.ruler input::-webkit-slider-thumb { appearance: none; width: 1px; height: 26px; border: 0; }
.ruler input::-moz-range-thumb { width: 1px; border: 0; }
.ruler:has(:focus-visible) { outline: 2px solid var(--ring); }

.playhead { position: absolute; inset-block: 6px -4px; width: 2px; margin-left: -1px; background: white; pointer-events: none; }
.playhead::before {
  content: "";
  position: absolute;
  inset: -2px -5px auto;
  height: 14px;
  background: white;
  clip-path: polygon(0 0, 100% 0, 100% 55%, 50% 100%, 0 55%);
}

.days { display: flex; margin: 4px 0; padding: 0; list-style: none; }
.days li {
  flex: none;
  overflow: hidden;
  height: 22px;
  margin: 0;
  box-shadow: inset 0 -2px var(--day), inset 1px 0 var(--border);
  font-size: 12px;
  line-height: 20px;
  text-indent: 5px;
}
.days b { white-space: nowrap; }
.days span { white-space: nowrap; color: var(--muted-foreground); font-variant-numeric: tabular-nums; }

/* A second is too narrow for one line, so a rest day has two small ones. */
.days .rest { container-type: inline-size; line-height: 10px; text-indent: 0; text-align: center; }
.days .rest b, .days .rest span { display: block; font-size: min(10px, 28cqw); letter-spacing: -0.03em; }

.clips { display: flex; height: 50px; }
.clip { position: relative; flex: none; container-type: inline-size; }
.clip button {
  position: absolute;
  inset: 0 1px 0 0;
  display: flex;
  flex-direction: column;
  align-items: start;
  justify-content: space-between;
  gap: 0;
  overflow: hidden;
  width: auto;
  min-width: 0;
  padding: 5px 0;
  border-radius: 4px;
  background: color-mix(in oklab, var(--day) 62%, #14181c);
  color: white;
  font-size: 11px;
}
.clip.pause button {
  justify-content: end;
  background: repeating-linear-gradient(135deg, #0003 0 3px, #0000 3px 6px), color-mix(in oklab, var(--day) 30%, #1f252b);
}
.clip button span { overflow: hidden; max-width: 100%; padding-inline: 5px 2px; text-overflow: ellipsis; white-space: nowrap; }
.clip button :global(svg) { width: 13px; height: 13px; margin-inline-start: 4px; }
.clip button:hover { filter: brightness(1.2); }
.clip button[aria-pressed="true"] { box-shadow: inset 0 0 0 2px white; }
@container (width < 30px) { .clip button span { visibility: hidden; } }

.grip { position: absolute; inset: 0 1px 0 auto; width: min(10px, 50%); cursor: ew-resize; }
.grip.leading { inset: 0 auto 0 0; }
.grip::after { content: ""; position: absolute; inset: 17px calc(50% - 1px); border-radius: 1px; background: #fff5; }
.clip:hover .grip::after, .grip:focus-visible::after, .grip.dragging::after { inset-block: 9px; background: white; }

.no-clips { display: grid; place-items: center; height: 76px; margin: 4px 0 0; border: 1px dashed var(--border); border-radius: 6px; color: var(--muted-foreground); }
