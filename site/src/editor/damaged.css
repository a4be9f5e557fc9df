.damaged { display: flex; flex-wrap: wrap; align-items: center; gap: 4px 8px; }
.damaged p { flex: 1 1 18rem; margin: 0; }
