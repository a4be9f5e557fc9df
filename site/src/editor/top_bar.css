header { display: flex; align-items: center; gap: 6px; padding: 8px 16px; }
h1 { display: flex; align-items: center; gap: 8px; margin: 0 14px 0 0; font-size: 15px; white-space: nowrap; }
h1 :global(svg) { width: 22px; height: 22px; color: var(--primary-text); }
.undo { margin-inline-start: auto; }

@media (width < 900px) {
  header { gap: 2px; padding-inline: 8px; }
  h1 { position: absolute; overflow: hidden; clip-path: inset(50%); pointer-events: none; }
}
