.stop-table { flex: 1; min-height: 0; overflow: auto; border: 0; border-radius: 0; margin: 0; padding: 0; background: none; }
.stop-table :global(th) { padding-inline: 10px; background: var(--card); white-space: nowrap; }
.stop-table :global(th:first-child) { padding-inline-start: 41px; }
.stop-table :global(td) { height: 32px; padding: 1px 4px; }
.stop-table :global(td:first-child) { padding-inline-start: 14px; }
.stop-table :global(tr:has(.selected)) { --row-background: var(--accent); }

.cell { display: flex; align-items: center; justify-content: end; gap: 4px; }
.cell :global(svg) { flex: none; color: var(--day); }
.cell input { width: 100%; min-width: 0; height: 28px; min-height: 0; padding: 0 6px; border-color: transparent; background: none; box-shadow: none; }
.cell input:hover, .cell input:focus { border-color: var(--input); }
.cell input:invalid { border-color: var(--destructive); }
.cell .height { width: 4.2rem; text-align: end; }
.cell .day { width: 3rem; text-align: end; }

.stop-form { display: grid; grid-template-columns: 1fr 1fr auto; align-items: end; gap: 8px; padding: 10px 14px 12px; border-top: 1px solid var(--border); }
.stop-form label { color: var(--muted-foreground); font-size: 12px; }

@media (width < 900px) { .stop-table { flex: none; max-height: 60dvh; } }
