header { display: flex; flex-wrap: wrap; align-items: center; gap: 6px; padding: 8px 16px; }
h1 { display: flex; align-items: center; gap: 8px; margin: 0 14px 0 0; font-size: 15px; }
h1 :global(svg) { width: 22px; height: 22px; color: var(--primary-text); }
.undo { margin-inline-start: auto; }
