.tools { display: flex; align-items: center; gap: 6px; min-height: 34px; }
.crowding { margin-inline-start: auto; }
.crowding button { border-color: #f2b01e; color: #f7c95c; }
