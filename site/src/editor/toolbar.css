/* The bar keeps its height, so that the map never shifts under a drag. */
.tools { display: flex; flex: none; align-items: center; gap: 6px; height: 36px; overflow: auto hidden; white-space: nowrap; scrollbar-width: none; }
.tools > button, .segmented { flex: none; }
p { overflow: hidden; margin: 0 6px; color: var(--muted-foreground); text-overflow: ellipsis; }
.crowding { flex: none; margin-inline-start: auto; }
.crowding button { border: 1px solid #f2b01e; color: #f7c95c; }
.crowding span { overflow: hidden; max-width: 15rem; text-overflow: ellipsis; }

@media (width < 600px) { p { display: none; } }
