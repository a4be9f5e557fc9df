@import "stet/look";

@palette { color: #f2762e; gray: cool }

:root { --spacing: 3.5px; --font-size: 14px; --radius: 7px; }

.editor {
  display: grid;
  grid-template: "top top" auto "map side" minmax(0, 1fr) "time time" auto / minmax(0, 1fr) 360px;
  height: 100dvh;
  min-height: 560px;
}
.editor > header { grid-area: top; border-bottom: 1px solid var(--border); background: var(--card); }
.editor > main { grid-area: map; display: flex; flex-direction: column; gap: 8px; padding: 8px 16px 12px; }
.editor > aside { grid-area: side; display: flex; flex-direction: column; border-inline-start: 1px solid var(--border); background: var(--card); }

/* The stage is as large as fits, and keeps the film's shape. */
.stage-room { flex: 1; display: grid; place-items: center; container-type: size; }
.stage { position: relative; width: min(100cqw, 100cqh * 16 / 9); }
.stage canvas { display: block; width: 100%; border-radius: 8px; box-shadow: 0 0 0 1px var(--border), 0 8px 30px #0008; }

.timeline { grid-area: time; min-width: 0; border-top: 1px solid var(--border); background: var(--card); }
.timeline-bar { display: flex; align-items: center; justify-content: space-between; gap: 4px 16px; min-height: 46px; padding: 8px 16px 4px; }
.track-room { display: grid; overflow-x: auto; padding: 0 16px 14px; }

.toasts { --toasts-inset: auto auto 11rem 1rem; }

@media (width < 900px) {
  .editor { grid-template: "top" "map" "time" "side" / minmax(0, 1fr); height: auto; }
  .editor > main { padding-inline: 8px; }
  .editor > aside { border-inline-start: 0; border-top: 1px solid var(--border); }
  .timeline-bar { flex-direction: column; align-items: stretch; }
  .stage-room { container-type: normal; }
  .stage { width: 100%; }
  .toasts { --toasts-inset: auto 1rem 1rem; }
}
