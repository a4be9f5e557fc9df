aside :global([role="tablist"]) { flex: none; margin: 0; padding: 4px 14px 0; }
.panel { display: flex; flex: 1; flex-direction: column; min-height: 0; margin: 0; padding: 0; }
p { margin: 14px; }
